// Sets a message on the radio rings. This only proposes, and `Plan.approve` decides.
//
// The words run down the rings, from the innermost outward. That gives each letter a lane of its
// own to slide along, where letters in a row would slide into each other's windows.
import ./fold { Shape }
import ./font
import ./message { Message, Word }
import ./paper { Paper }
import ./plan { Plan, Slot }
import ./rect { Rect }

// The length of one unit of the font's grid, which makes letters from 7 mm to 25 mm tall.
const smallest_unit = 5
const largest_unit = 18

// These are in the font's units.
const margin = 3
const window_height = font.ink_height + 2 * margin
const half_letter = font.max_ink_width / 2

// A message within both of these limits is short, and README.md promises that it fits on any paper.
const short_message_letters = 20
const short_word_letters = 8

// A ring's least radius, in tenths of how far its words reach above and below the middle. A word
// that went far round its ring would be hard to read, so a tight curve is the last resort.
table Curve | least_radius: Int {
  gentle    | 13
  tight     | 12
}

pub data Ring { radius: Int, words: List<Word> }

pub type Design {
  pub readonly paper: Paper,
  pub readonly plan: Plan,
  pub readonly rings: List<Ring>,
  pub readonly unit: Int,
}
  claim @paper.has_room_for(@plan.shape)
  claim @plan.shape == @paper.shape(@plan.shape.depth)

pub type TooLong {}

pub fn Design.text(self) -> Text { message.spell(@plan.words) }

pub spec fn is_for(design: Design, words: Message, paper: Paper) -> Bool {
  identical(design.plan.words, words) and design.paper == paper
}

pub fn arrange(words: Message, paper: Paper) -> Design {
  claim if succeeds { is_for(result, words, paper) }

  // Each letter needs its own moment to leave. This spares a very long message the search.
  if letter_count(words) * plan.min_step > paper.max_depth() { fail TooLong {} }

  for curve in curves_for(words) {
    if best_design(words, curve, paper) is some(design) { return design }
  }

  fail TooLong {}
}

// A short message has to fit on every paper, even if that takes a tight curve.
fn curves_for(words: Message) -> List<Curve> {
  is_short = letter_count(words) <= short_message_letters
    and words.all(word => word.size <= short_word_letters)
  if is_short { [:gentle, :tight] } else { [:gentle] }
}

fn best_design(words: Message, curve: Curve, paper: Paper) -> Design? {
  claim if result is some(design) { is_for(design, words, paper) }

  var designs = List<Design>()
  for lines in ways_to_wrap(words) {
    invariant every design in designs { is_for(design, words, paper) }

    for unit in smallest_unit..=largest_unit {
      if deepest_design(words, lines, unit, curve, paper) is some(design) { designs.push(design) }
    }
  }

  designs.max_by(design => merit(design))
}

// Large letters, a clear pause between their exits and a ring for each word all compete for width.
// Their weights are a matter of taste, and were found by looking at previews. No rule rests on
// them, but other weights would give many messages another box.
fn merit(design: Design) -> F64 {
  size_weight = 0.9   // Letters twice as tall are worth a little less than a pause twice as long.
  rings_weight = 1.7  // Twice the rings are worth a pause over three times as long.
  long_pause = 40     // Beyond 4 mm, a longer pause counts for nothing.
  pause = min(step(design.plan.shape, design.unit, design.plan.slots.size), long_pause)
  F64(design.unit).pow(size_weight) * F64(pause) * F64(design.rings.size).pow(rings_weight)
}

fn letter_count(words: [Word]) -> Int { words.sum(word => word.size) }

// Counts half lanes, since a letter takes a lane and a space takes half of one.
fn half_lanes(line: [Word]) -> Int { 2 * letter_count(line) + line.size - 1 }

// Wraps the words at every length. It fills the outer rings first, as they have the most room.
fn ways_to_wrap(words: Message) -> List<List<List<Word>>> {
  var ways = List<List<List<Word>>>()
  for limit in 1..=half_lanes(words) {
    var lines = List<List<Word>>(), end = words.size
    for start in reverse 0..words.size {
      if start == 0 or half_lanes(words[start - 1..end]) > limit {
        lines.insert(0, copy words[start..end])
        end = start
      }
    }

    ways.push_unique(lines)
  }

  ways
}

fn deepest_design(
  words: Message,
  lines: [List<Word>],
  unit: Int,
  curve: Curve,
  paper: Paper,
) -> Design? {
  claim if result is some(design) { is_for(design, words, paper) }

  for millimetres in reverse fold.min_depth / 10..paper.max_depth() / 10 + 1 {
    shape = paper.shape(millimetres * 10)
    rings = space_rings(lines, unit, curve, shape) else continue
    slots = place_stars(shape, place_letters(rings, unit, shape), unit) else continue
    if Plan.approve(words, shape, slots) is some(approved) {
      return Design { paper, plan: approved, rings, unit }
    }
  }

  none
}

fn lane_height(unit: Int) -> Int { window_height * unit + max(plan.min_bridge, 4 * unit) }

// How far the middles of a line's first and last letters are from the middle of the face.
fn reach(line: [Word], unit: Int) -> Int { (half_lanes(line) - 2) * lane_height(unit) / 4 }

// Spreads the rings over the face, far enough apart that an open box hides the letters between
// them. Returns none if there isn't room.
fn space_rings(lines: [List<Word>], unit: Int, curve: Curve, shape: Shape) -> List<Ring>? {
  (x, y) = plan.beacon(shape)
  if lines.any(line => reach(line, unit) + window_height / 2 * unit > y - plan.frame) {
    return none
  }

  hiding_room = shape.depth + plan.slack + half_letter * unit
  beside = plan.porthole_radius + hiding_room
  above = plan.porthole_radius + font.ink_height / 2 * unit
  clear_of_porthole = (beside * beside + above * above).isqrt() + 1

  var radii = List<Int>(), least = clear_of_porthole
  for line in lines {
    radius = max(least, reach(line, unit) * curve.least_radius / 10)
    radii.push(radius)
    least = radius + hiding_room + (half_letter + margin + 1) * unit
  }

  spare = shape.width - plan.frame - (half_letter + margin) * unit - x - (try radii.last())
  if spare < 0 { return none }
  List.filled_by(lines.size, i => {
    Ring { radius: radii[i] + spare * (2 * i + 1) / (2 * lines.size), words: lines[i] }
  })
}

// How far the sky slides before the first letter to leave has gone. Its window is about square.
fn first_exit(unit: Int) -> Int { (window_height - margin) * unit }

// How far it slides from each exit to the next.
fn step(shape: Shape, unit: Int, letters: Int) -> Int {
  (shape.depth - plan.slack - first_exit(unit)) / max(letters - 1, 1)
}

// Each star starts out where its letter is seen in the flat box.
fn place_letters(rings: [Ring], unit: Int, shape: Shape) -> List<Slot> {
  (beacon_x, beacon_y) = plan.beacon(shape)
  letters = rings.sum(ring => letter_count(ring.words))
  height = font.ink_height * unit
  var slots = List<Slot>()
  for ring in rings {
    var down = -reach(ring.words, unit)
    for word in ring.words {
      for glyph in word {
        x = beacon_x + (ring.radius * ring.radius - down * down).isqrt()
        top = beacon_y + down - height / 2
        seen = Rect.at(x - glyph.width * unit / 2, top, glyph.width * unit, height)
        exit = first_exit(unit) + (letters - 1 - slots.size) * step(shape, unit, letters)
        star = Rect.at(x + half_letter * unit - height, top, height, height)
        window = Rect { ..star.grown(margin * unit), left: seen.right - exit }
        slots.push(Slot { glyph, window, ink: seen.moved(-shape.depth), star })
        down += lane_height(unit)
      }

      down += lane_height(unit) / 2
    }
  }

  slots
}

// Moves each star along its window, no further than it must to be hidden in the flat box.
fn place_stars(shape: Shape, take slots: List<Slot>, unit: Int) -> List<Slot>? {
  for i in 0..slots.size {
    while not plan.is_covered_when_flat(shape, slots, slots[i].star) {
      room = slots[i].star.left - slots[i].window.left - margin * unit
      if room <= 0 { return none }
      slots[i].star = slots[i].star.moved(-min(room, 10))
    }
  }

  slots
}
