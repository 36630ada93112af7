import ./design_helpers { design_for }

test "the stages show the message being lost from its end" {
  picture = stages(design_for("good night earth"))
  captions = picture.split_text("</text>").map(part => part.cut_last('>').1 else "")
  expect captions[..6] == [
    "Flat: GOOD NIGHT EARTH",
    "Opening: GOOD NIGHT E",
    "Opening: GOOD N",
    "Opening: G",
    "Open",
    "Open, from above, on its stand",
  ]
}

test "a message of one letter has its stages too" {
  expect stages(design_for("x")).contains("Opening: X")
}

test "in the animation, the sky slides by the box's depth, and the probe by two thirds of it" {
  design = design_for("bye")
  expect design.plan.shape.depth == 590
  picture = animation(design)
  expect picture.contains("scale(590 1)") and picture.contains("scale(394 1)")
}

test "a message of one or two letters has six different pictures too" {
  picture = stages(design_for(each("x", "hi")))
  frames = picture.split_text("<g transform='translate(").list().last_items(6)
  drawn = frames.map(frame => copy (frame.cut('>').1 else "").cut_text("</text>").0)
  expect Set.of(drawn).size == 6
}

test "only the last of the stages has the stand, and the animation has none" {
  design = design_for("bye")
  frames = stages(design).split_text("</text>").list()
  expect frames[..6].map(frame => frame.count("href='#stand")) == [0, 0, 0, 0, 0, 3]
  expect not animation(design).contains("stand")
}

test "an everyday message's captions are all full size" {
  expect stages(design_for(each("x", "Good luck in Australia, Sam"))).count(`font-size="100"`) == 6
}

// If this fails, undo the change to what's drawn, and leave the text here alone. `mark` says why.
test "both pictures begin with the mark that users' older pictures have" {
  older_mark = `<defs><g id='panel5'><clipPath id="sky-edge">`
  expect mark == older_mark

  // The second has a long title, which comes before the mark.
  design = design_for(each("x", "&&&&&&&&&&&&&&& ".repeat(3)), :a3)
  for picture in [stages(design), animation(design)] {
    has_the_mark = picture.first_bytes(mark_within).contains(older_mark)
    expect has_the_mark
  }
}
