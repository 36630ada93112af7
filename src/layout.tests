fn design_for(text: Str, paper: Paper = :a4) -> Design { arrange(message.parse(text), paper) }
fn lines_of(design: Design) -> List<Text> { design.rings.map(ring => message.spell(ring.words)) }

// Reads the flat box as a person would: down each ring, with a space wherever there's a wider gap.
fn read_flat(design: Design) -> Text {
  (x, y) = plan.beacon(design.plan.shape)
  var lines = List<Text>()
  for ring in design.rings {
    on_ring = design.plan.slots.filter(slot => {
      seen = slot.ink.moved(design.plan.shape.depth)
      across = F64(seen.left + seen.right) / 2.0 - F64(x)
      down = F64(seen.top + seen.bottom) / 2.0 - F64(y)
      (across.hypot(down) - F64(ring.radius)).abs() < 2.0
    })

    var line = "", bottom: Int? = none
    for slot in on_ring.sorted_by(slot => slot.window.top) {
      if bottom is some(edge) and slot.window.top - edge > slot.window.height() / 2 { line += " " }
      line += slot.glyph.text
      bottom = slot.window.bottom
    }

    lines.push(line)
  }

  lines.join(" ")
}

test "a few short words get a ring each" {
  expect lines_of(design_for("good night earth")) == ["GOOD", "NIGHT", "EARTH"]
  expect lines_of(design_for("bye")) == ["BYE"]
}

test "real farewells fit on every paper" {
  text = each(
    "X",
    "!",
    "I ♥ U",
    "GOODBYE",
    "UNFORGETTABLE",
    "AUF WIEDERSEHEN",
    "À BIENTÔT, MON AMI",
    "IT'S GETTING DARK",
    "THANK YOU FOR LISTENING",
    "DON'T WAIT UP FOR ME",
  )

  expect read_flat(design_for(text, each(Paper.all))) == text
}

test "a message that's too long is refused, and fits on larger paper" {
  text = each("MY BATTERY IS LOW AND IT'S GETTING DARK", "INCOMPREHENSIBLY")
  expect design_for(text) fails TooLong {}
  expect read_flat(design_for(text, :a3)) == text
  expect design_for("BYE ".repeat(10_000), :a3) fails TooLong {}
}

// These are as wide, and as narrow, as letters get.
table Letter | text: Str {
  wide       | "W"
  odd        | "E"
  narrow     | "!"
  dot        | "."
}

type WordSize = Int where 1 <= it <= 13

test "a message is spelled exactly or refused, and a short one is never refused" (
  first: WordSize,
  others: List<WordSize>,
  letters: [Letter; 7],
  paper: Paper,
) {
  var words = List<Text>(), count = 0
  for size in [first] + others {
    words.push(List.filled_by(size, i => letters[(count + i) % 7].text).join(""))
    count += size
  }

  text = words.join(" ")
  design = design_for(text, paper) catch TooLong(_) {
    expect count > 20 or words.any(word => word.size > 8)
    return
  }

  expect read_flat(design) == text
  expect design.plan.slots.map(slot => slot.glyph.text).join("") == words.join("")
}
