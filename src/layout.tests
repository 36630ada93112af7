import ./design_helpers { design_for }

fn lines_of(design: Design) -> List<Text> { design.rings.map(ring => message.spell(ring.words)) }

// Reads the flat box as a person would: down each ring, with a space wherever there's a wider gap.
fn read_flat(design: Design) -> Text {
  (x, y) = plan.beacon(design.plan.shape)
  var lines = List<Text>()
  for ring in design.rings {
    on_ring = design.plan.slots.filter(slot => {
      seen = slot.ink.moved(design.plan.shape.depth)
      across = F64(seen.left + seen.right) / 2.0 - F64(x)
      down = F64(seen.top + seen.bottom) / 2.0 - F64(y)
      (across.hypot(down) - F64(ring.radius)).abs() < 2.0
    })

    var line = "", bottom: Int? = none
    for slot in on_ring.sorted_by(slot => slot.window.top) {
      if bottom is some(edge) and slot.window.top - edge > slot.window.height() / 2 { line += " " }
      line += slot.glyph.text
      bottom = slot.window.bottom
    }

    lines.push(line)
  }

  lines.join(" ")
}

test "a few short words get a ring each" {
  expect lines_of(design_for("good night earth")) == ["GOOD", "NIGHT", "EARTH"]
  expect lines_of(design_for("bye")) == ["BYE"]
}

test "real farewells fit on every paper" {
  text = each(
    "X",
    "!",
    "I ♥ U",
    "GOODBYE",
    "UNFORGETTABLE",
    "AUF WIEDERSEHEN",
    "À BIENTÔT, MON AMI",
    "IT'S GETTING DARK",
    "THANK YOU FOR LISTENING",
    "DON'T WAIT UP FOR ME",
    "I ♥ GRANDMA ALWAYS X O X O X",
  )

  expect read_flat(design_for(text, each(Paper.all))) == text
}

test "a message that's too long is refused, and fits on larger paper" {
  text = each("MY BATTERY IS LOW AND IT'S GETTING DARK", "INCOMPREHENSIBLY")
  expect design_for(text) fails TooLong {}
  expect read_flat(design_for(text, :a3)) == text
  expect design_for("BYE ".repeat(10_000), :a3) fails TooLong {}
}

// These are as wide, and as narrow, as letters get.
table Letter | text: Str {
  wide       | "W"
  odd        | "E"
  narrow     | "!"
  dot        | "."
}

type WordSize = Int where 1 <= it <= 13

test "a message is spelled exactly or refused, and a short one is never refused" (
  first: WordSize,
  others: List<WordSize>,
  letters: [Letter; 7],
  paper: Paper,
) {
  var words = List<Text>(), count = 0
  for size in [first] + others {
    words.push(List.filled_by(size, i => letters[(count + i) % 7].text).join(""))
    count += size
  }

  text = words.join(" ")
  design = design_for(text, paper) catch TooLong(_) {
    expect count > 20 or words.any(word => word.size > 8)
    return
  }

  expect read_flat(design) == text
  expect design.plan.slots.map(slot => slot.glyph.text).join("") == words.join("")
}

// The tightest messages have many spaces, and a few long words that can't be wrapped.
// slow/every_short_message.sh raises this, to try every split.
const most_long_words = 2

// The sizes of the words, in each way to split up to 20 letters into words of up to 8.
fn short_splits() -> List<List<Int>> {
  var by_total: List<List<List<Int>>> = [[[]]]
  for total in 1..=20 {
    var splits = List<List<Int>>()
    for last in 1..=min(total, 8) {
      for start in by_total[total - last] { splits.push(start + [last]) }
    }

    by_total.push(splits.filter(sizes => sizes.count(size => size > 1) <= most_long_words))
  }

  by_total[1..].flat_map(splits => splits)
}

// A layout only looks at a letter's width, and one with no strokes is quick to copy.
fn blank_word(size: Int, width: Int) -> Word {
  List.filled(size, font.Glyph { text: "", width, strokes: [], accent: [] })
}

fn plan_with_width(width: Int, rings: [Ring], shape: Shape) -> Plan? {
  blank_rings = rings.map(ring => {
    Ring { ..ring, words: ring.words.map(word => blank_word(word.size, width)) }
  })

  slots = try place_stars(shape, place_letters(blank_rings, smallest_unit, shape), smallest_unit)
  Plan.approve(blank_rings.flat_map(ring => ring.words), shape, slots)
}

// A narrower letter has less ink and a longer window, and nothing else differs. So the worst mix is
// a wide letter among narrow ones: it has to miss their windows, and keep the star that they push
// left.
fn suits_any_letters(rings: [Ring], shape: Shape) -> Bool {
  wide = plan_with_width(font.max_ink_width, rings, shape) else return false
  narrow = plan_with_width(font.pen_width, rings, shape) else return false
  for i, slot in wide.slots {
    if narrow.slots[i].star.left < slot.window.left + margin * smallest_unit { return false }
    track = Rect {
      ..slot.ink,
      left: slot.ink.left - plan.slack,
      right: slot.ink.right + shape.depth,
    }

    for j, other in narrow.slots {
      if i != j and track.overlaps(other.window) { return false }
    }
  }

  true
}

// Whether one of the layouts that `arrange` tries will be approved, whichever letters the words
// have.
fn always_fits(words: Message, curve: Curve, paper: Paper) -> Bool {
  for lines in ways_to_wrap(words).reversed() {
    for depth in fold.min_depth..=paper.max_depth() by 10 {
      shape = paper.shape(depth)
      if step(shape, smallest_unit, letter_count(words)) < plan.min_step { continue }
      rings = space_rings(lines, smallest_unit, curve, shape) else continue
      if suits_any_letters(rings, shape) { return true }
    }
  }

  false
}

test "every short message fits on every paper, whichever letters it has" {
  set_time_limit(10m)
  paper = each(Paper.all)
  refused = short_splits().filter(sizes => {
    words: Message = sizes.map(size => blank_word(size, font.max_ink_width))
    not curves_for(words).any(curve => always_fits(words, curve, paper))
  })

  expect refused == []
}
