// Every character that the font has, found by asking for each one.
fn every_glyph() -> List<Glyph> {
  var glyphs = List<Glyph>()
  for code in 0..0x2800 {
    letter = Char.of(u32(code)) else continue
    if outline(letter) is none { continue }
    glyphs.push(glyph("{letter}") else panic("it has an outline"))
    for mark in 0x300..0x370 {
      accent = Char.of(u32(mark)) else continue
      if glyph("{letter}{accent}") is some(accented) { glyphs.push(accented) }
    }
  }

  glyphs
}

// A curve stays between its ends and its control point.
fn stays_inside(steps: [Step], pen: F64, width: Int) -> Bool {
  steps.all(step => {
    control = if step is :curve(point, _) { point } else { step.end() }
    [control, step.end()].all(point => {
      pen / 2.0 <= point.x <= F64(width) - pen / 2.0
        and pen / 2.0 <= point.y <= F64(ink_height) - pen / 2.0
    })
  })
}

test "each letter's ink stays in its box, and touches both its sides" {
  glyphs = every_glyph()
  expect glyphs.size == 49 + 27 * 10  // Two of the eight accents have a second code.
  for letter in glyphs {
    expect letter.width <= max_ink_width
    expect stays_inside(letter.strokes, F64(pen_width), letter.width)
    expect stays_inside(letter.accent, accent_pen_width, letter.width)
    expect letter.strokes.any(step => step.end().x == 1.0)
    expect letter.strokes.any(step => step.end().x == F64(letter.width) - 1.0)
  }
}

test "what the font lacks has no glyph" {
  expect glyph(each("", "@", "Ж", "1\u{301}", "Ệ", "AB")) is none
}

fn heights(steps: [Step]) -> List<F64> { steps.map(step => step.end().y).sorted_by(y => y) }

test "an accent leaves its letter the same shape, and stands clear above it or hangs below" {
  for letter in every_glyph().filter(letter => not letter.accent.is_empty()) {
    chars = unicode.nfd(letter.text).char_list()
    plain = glyph("{chars[0]}") else panic("it has an outline")
    expect letter.strokes.map(step => step.end().x) == plain.strokes.map(step => step.end().x)

    (body, accent) = (heights(letter.strokes), heights(letter.accent))
    if chars[1] == '\u{327}' {
      expect accent[0] > body[body.size - 1]
    } else {
      expect accent[accent.size - 1] + accent_pen_width / 2.0 < body[0] - F64(pen_width) / 2.0
    }
  }
}
