import ./design_helpers { design_for }
import ./paper { Paper }

test "every panel can be drawn, from the largest letters to the smallest" {
  text = each("I", "GOOD NIGHT EARTH", "THANK YOU FOR LISTENING")
  design = design_for(text, each(Paper.letter, :tabloid))
  for which in Panel.all {
    drawing = panel(design, which).into_text()
    expect not drawing.contains("NaN") and not drawing.contains("Infinity")
    letters = if which is :sky { design.plan.slots.size } else { 0 }
    expect drawing.count("class='letter'") == letters
    expect drawing.count("class='star'") >= letters
  }
}

test "the face is dyed indigo, ochre and orange, and each message cracks its own way" {
  drawing = panel(design_for("SO LONG"), :face).into_text()
  expect [indigo, ochre, orange].all(dye => drawing.contains(dye))
  expect drawing != panel(design_for("GO LONG"), :face).into_text()
}

test "the stand's floor is night sky, its brims are cloth, and only its base has words" {
  design = design_for(each("I", "THANK YOU FOR LISTENING"), each(Paper.letter, :tabloid))
  for which in Part.all {
    drawing = stand_part(design, which).into_text()
    expect not drawing.contains("NaN") and not drawing.contains("Infinity")
    expect drawing.contains("class='letter'") == (which is :base)
    dyes: List<Str> = match which {
      :floor | :back_riser | :front_riser => [night]
      :back_brim | :front_brim => [indigo, ochre, orange]
      :base => [indigo, cream]
    }

    expect dyes.all(dye => drawing.contains(dye))
  }
}
