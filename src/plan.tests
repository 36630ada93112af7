const shape = Shape { width: 2200, height: 1860, depth: 400 }

// A letter that's 5 mm by 7, whose window is `length` long and ends at `right`.
fn slot(right: Int, top: Int, length: Int) -> Slot {
  Slot {
    glyph: font.glyph("O") else panic("the font has an O"),
    window: Rect.at(right - length, top, length, 100),
    ink: Rect.at(right - 65 - shape.depth, top + 15, 50, 70),
    star: Rect.at(right - length + 15, top + 15, 70, 70),
  }
}

fn is_approved(first: Slot, second: Slot) -> Bool {
  Plan.approve(message.parse("OO"), shape, [first, second]) is not none
}

test "a plan at the very limits is approved, and one just past any of them isn't" {
  first = slot(1500, 100, 385)
  second = slot(1500, 230, 375)
  expect is_approved(first, second)
  expect not is_approved(slot(1500, 99, 385), second)   // It's too near the edge.
  expect not is_approved(slot(1500, 100, 386), second)  // It's still there in a box that leans.
  expect not is_approved(first, slot(1500, 229, 375))   // The bridge is too thin.
  expect not is_approved(first, slot(1500, 230, 376))   // They leave too close together.
  expect not is_approved(first, Slot { ..second, ink: second.ink.moved(1) })
  expect is_approved(first, slot(1500, 230, 100))
  expect not is_approved(first, slot(1500, 230, 99))
}

test "a letter may not slide into its neighbour's window, or the probe's" {
  expect is_approved(slot(1500, 100, 385), slot(1995, 100, 100))
  expect not is_approved(slot(1500, 100, 385), slot(1994, 100, 100))

  right = porthole(shape).right + 495
  expect is_approved(slot(1500, 100, 385), slot(right, 900, 100))
  expect not is_approved(slot(1500, 100, 385), slot(right - 1, 900, 100))
}

test "a star may not show in the flat box" {
  first = slot(1500, 100, 385)
  second = slot(1995, 100, 375)
  expect is_approved(first, second)
  expect not is_approved(Slot { ..first, star: first.star.moved(100) }, second)
}

test "a plan has to hold the whole message, in order, and nothing else" {
  first = Slot { ..slot(1500, 100, 385), glyph: message.parse("N")[0][0] }
  both = [first, slot(1500, 230, 375)]
  expect Plan.approve(message.parse(each("NO", "N O")), shape, both) is not none
  expect Plan.approve(message.parse(each("N", "ON", "GO", "NÓ", "NOW", "NO O")), shape, both)
    is none
  expect Plan.approve(message.parse("NO"), shape, [first]) is none
  expect Plan.approve(message.parse("NO"), shape, []) is none
}

test "a letter's rectangle has to be its own shape, and large enough to read" {
  first = slot(1500, 100, 385)
  second = slot(1500, 230, 375)
  narrow = Rect { ..second.ink, left: second.ink.left + 1 }
  short = Rect { ..second.ink, left: second.ink.right - 45, bottom: second.ink.top + 63 }
  expect not is_approved(first, Slot { ..second, ink: each(narrow, short) })
}

test "a star has to be square, and as tall as the smallest letter" {
  first = slot(1500, 100, 385)
  second = slot(1500, 230, 375)
  (width, height) = each((69, 69), (1, 1), (71, 70), (70, 1))
  star = Rect.at(second.star.left, second.star.top, width, height)
  expect not is_approved(first, Slot { ..second, star })
}
