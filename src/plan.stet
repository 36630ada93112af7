// Where the windows, letters and stars go, and the rules that they have to keep.
//
// Letters and stars are printed on the sky, which is the back of the box. Seen straight on, the sky
// has an *offset* to the right of the face: the box's whole depth when it's flat, and 0 when it's
// open. So as the box opens, every letter slides left at the same speed, and the length of its
// window decides how long it lingers. All lengths are in tenths of a millimetre.
import ./fold { Panel, Shape }
import ./font { Glyph }
import ./message { Message, Word }
import ./rect { Rect }

pub const min_window = 100  // A window's shortest side.
pub const min_letter = 70  // A letter's height, and its star's.
pub const min_bridge = 30  // The card between two windows.
pub const frame = 100  // The card between a window and the face's edge, which hides the tabs.
pub const min_margin = 15  // Around a letter or a star in its window.
pub const min_step = 10  // How far the sky slides between one letter's leaving and the next's.
pub const slack = 30  // How far from square the open box may be, either way, and still be silent.
pub const star_cover = 5  // How far a star is from every window while the box is flat.
pub const porthole_radius = 210

// One letter's part. The window is on the face, and the ink and the star are on the sky.
pub data Slot { glyph: Glyph, window: Rect, ink: Rect, star: Rect }

// The slots are in reading order, and the last one's letter leaves first. Only `Plan.approve` can
// make one of these.
pub type Plan {
  pub readonly words: Message,
  pub readonly shape: Shape,
  pub readonly slots: List<Slot>,
}
  claim is_sound(@shape, @slots)
  claim spells(@slots, @words)

pub fn Plan.approve(words: Message, shape: Shape, take slots: List<Slot>) -> Plan? {
  claim if result is some(plan) { identical(plan.words, words) and plan.shape == shape }

  if is_sound(shape, slots) and spells(slots, words) { Plan { words, shape, slots } } else { none }
}

// The middle of the probe, as it's seen in the flat box. The radio rings spread from here.
pub fn beacon(shape: Shape) -> (Int, Int) {
  start = shape.stance(:probe).start
  (start.across + start.deep + fold.probe_size / 2, shape.height / 2)
}

// The bounds of the window that the probe drifts along.
pub fn porthole(shape: Shape) -> Rect {
  (x, y) = beacon(shape)
  Rect {
    left: frame,
    top: y - porthole_radius,
    right: x + porthole_radius,
    bottom: y + porthole_radius,
  }
}

// Whether this part of the sky is behind the card of the face while the box is flat.
pub fn is_covered_when_flat(shape: Shape, slots: [Slot], star: Rect) -> Bool {
  seen = star.moved(shape.depth).grown(star_cover)
  not seen.overlaps(porthole(shape)) and slots.all(slot => not seen.overlaps(slot.window))
}

fn spells(slots: [Slot], words: [Word]) -> Bool {
  slots.map(slot => slot.glyph) == words.flat_map(word => word)
}

fn is_sound(shape: Shape, slots: [Slot]) -> Bool {
  slots.all(slot => is_sound_alone(shape, slot) and is_covered_when_flat(shape, slots, slot.star))
    and every i in 0..slots.size {
      every j in 0..i { are_sound_together(shape, slots[j], slots[i]) }
    }
}

fn is_sound_alone(shape: Shape, slot: Slot) -> Bool {
  face = Rect.at(0, 0, shape.width, shape.height)
  clear_sky = Rect { ..face, left: fold.strut_reach, right: shape.width - fold.tab_width }
  slot.window.width() >= min_window
    and slot.window.height() >= min_window
    and face.contains(slot.window.grown(frame))
    and not slot.window.grown(min_bridge).overlaps(porthole(shape))
    and slot.ink.width() > 0
    and slot.ink.height() >= min_letter
    and slot.ink.width() * font.ink_height == slot.ink.height() * slot.glyph.width
    and slot.star.width() == slot.star.height()
    and slot.star.height() >= min_letter
    and clear_sky.contains(slot.ink)
    and clear_sky.contains(slot.star)
    and slot.window.contains(slot.ink.moved(shape.depth).grown(min_margin))
    and slot.window.contains(slot.star.grown(min_margin))
    and last_glimpse(slot) >= slack
    and not track(shape, slot).overlaps(porthole(shape))
}

fn are_sound_together(shape: Shape, earlier: Slot, later: Slot) -> Bool {
  last_glimpse(earlier) + min_step <= last_glimpse(later)
    and not earlier.window.grown(min_bridge).overlaps(later.window)
    and not track(shape, earlier).overlaps(later.window)
    and not track(shape, later).overlaps(earlier.window)
}

// The offset at which the last of a letter leaves its window.
pub fn last_glimpse(slot: Slot) -> Int { slot.window.left - slot.ink.right }

// All of the face that a letter ever passes behind.
fn track(shape: Shape, slot: Slot) -> Rect {
  Rect { ..slot.ink, left: slot.ink.left - slack, right: slot.ink.right + shape.depth }
}

// The rest of this file says what someone who holds the box sees, and proves it of every Plan. It
// shares none of the tests above, and states its own lengths.

pub spec fn shows_some(window: Rect, print: Rect, offset: Int) -> Bool {
  max(window.left, print.left + offset) < min(window.right, print.right + offset)
    and max(window.top, print.top) < min(window.bottom, print.bottom)
}

spec fn shows_all(window: Rect, print: Rect, offset: Int) -> Bool {
  window.left + 15 <= print.left + offset < print.right + offset <= window.right - 15
    and window.top + 15 <= print.top < print.bottom <= window.bottom - 15
    and fold.strut_reach <= print.left
}

spec fn gap(a: Rect, b: Rect) -> Int {
  max(max(a.left - b.right, b.left - a.right), max(a.top - b.bottom, b.top - a.bottom))
}

// No letter is missing, added or out of turn.
pub proof fn the_slots_are_the_message(plan: Plan, i: Size) {
  spec letters = plan.words.flat_map(word => word)
  claim plan.slots.size == letters.size > 0
  claim if i < letters.size { plan.slots[i].glyph == letters[i] }
}

// A letter is at least 7 mm tall. Drawn to that height, it's just as wide as the rectangle that the
// proofs below follow.
pub proof fn letters_fill_their_rectangles(plan: Plan, slot: Slot) {
  require plan.slots.has(slot)

  spec height = slot.ink.bottom - slot.ink.top
  claim height >= 70
  claim (slot.ink.right - slot.ink.left) * 14 == slot.glyph.width * height
}

// A star is drawn to fill a square, and is large enough to take a letter's place.
pub proof fn stars_are_more_than_specks(plan: Plan, slot: Slot) {
  require plan.slots.has(slot)
  claim slot.star.right - slot.star.left == slot.star.bottom - slot.star.top >= 70
}

pub proof fn flat_shows_every_letter(plan: Plan, slot: Slot, other: Slot) {
  require plan.slots.has(slot), plan.slots.has(other)
  claim shows_all(slot.window, slot.ink, plan.shape.depth)
  claim not shows_some(other.window, slot.star, plan.shape.depth)
}

// This holds even if the box is 3 mm out of square.
pub proof fn open_shows_only_stars(plan: Plan, i: Size, j: Size, offset: Int) {
  require i < plan.slots.size, j < plan.slots.size, -30 <= offset <= 30
  claim not shows_some(plan.slots[j].window, plan.slots[i].ink, offset)
  claim not shows_some(porthole(plan.shape), plan.slots[i].ink, offset)
  claim shows_all(plan.slots[i].window, plan.slots[i].star, 0)
}

pub proof fn no_letter_strays(plan: Plan, i: Size, j: Size, offset: Int) {
  require i < plan.slots.size, j < plan.slots.size, 0 <= offset <= plan.shape.depth
  claim i == j or not shows_some(plan.slots[j].window, plan.slots[i].ink, offset)
  claim not shows_some(porthole(plan.shape), plan.slots[i].ink, offset)
}

// While any of a letter shows, it has shown ever since the box was flat. The letters before it
// show too, and will for at least another millimetre.
pub proof fn letters_leave_in_turn(
  plan: Plan,
  earlier: Size,
  later: Size,
  offset: Int,
  before: Int,
) {
  require earlier <= later < plan.slots.size, offset <= before <= plan.shape.depth
  require shows_some(plan.slots[later].window, plan.slots[later].ink, offset)
  claim shows_some(plan.slots[earlier].window, plan.slots[earlier].ink, before)
  claim earlier == later
    or shows_some(plan.slots[earlier].window, plan.slots[earlier].ink, offset - 10)
}

// Seen straight on, no wall, tab or part of the strut is ever between a window and its letter or
// its star. A point slides by its share of the box's depth, so these lengths are multiplied by the
// depth.
pub proof fn nothing_gets_in_the_way(
  plan: Plan,
  slot: Slot,
  panel: Panel,
  distance: Int,
  offset: Int,
) {
  require plan.slots.has(slot), panel is not :face | :sky
  require 0 <= distance <= plan.shape.width_of(panel), 0 <= offset <= plan.shape.depth

  spec depth = plan.shape.depth
  spec point = fold.spot(plan.shape, panel, distance)
  spec x = point.across * depth + point.deep * offset
  claim not ((slot.ink.left + offset) * depth
    < x
    < min(slot.ink.right + offset, slot.window.right) * depth)
  claim not ((slot.star.left + offset) * depth
    < x
    < min(slot.star.right + offset, slot.window.right) * depth)
}

// The probe's window is as easy to cut as a letter's.
pub proof fn the_porthole_can_be_cut(plan: Plan) {
  spec window = porthole(plan.shape)
  claim 100 <= window.left and window.left + 100 <= window.right <= plan.shape.width - 100
  claim 100 <= window.top and window.top + 100 <= window.bottom <= plan.shape.height - 100

  the_slots_are_the_message(plan, 0)
}

// Each window is at least 10 mm each way, 10 mm from the edge and 3 mm from any other.
pub proof fn windows_can_be_cut(plan: Plan, i: Size, j: Size) {
  require i < plan.slots.size, j < plan.slots.size

  spec window = plan.slots[i].window
  claim 100 <= window.left and window.left + 100 <= window.right <= plan.shape.width - 100
  claim 100 <= window.top and window.top + 100 <= window.bottom <= plan.shape.height - 100
  claim i == j or gap(window, plan.slots[j].window) >= 30
  claim gap(window, porthole(plan.shape)) >= 30
}
