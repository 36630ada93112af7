// The stand that holds the open box square. All lengths are in tenths of a millimetre.
//
// It's one strip of card, glued into a low step that folds flat. The box is lowered over the step,
// and rests on its two brims. Each then holds the other square: the floor is a rectangle that
// nearly fills the box, so the box can't lean, and the step can't fold over between the face and
// the sky. The floor's ends are cut edges, so no crease comes between it and the walls that push on
// it.
//
//            face |                   | sky          Seen from the right.
//                 | +---- floor ----+ |
//                 | | risers        | |
//       brim H =====+---------------+===== brim G
//                     base, words down
import ./fold { Fold, Panel, Shape }
import ./layout { Design }
import ./plan

const brim_width = 80
const step_height = 80

// The floor is this much smaller than the box. Any less, and one that's made 0.5 mm too large would
// jam in the thickest card. Much more, and one that's made too small would let the box lean.
const length_allowance = 17  // Two walls and tab A.
const width_allowance = 21   // The face, the sky, tab B and half of each riser.

// These are in their order down the sheet. The back of a part that has a letter is glued to the
// back of the base.
pub table Part | letter: Str {
  base         | ""
  back_brim    | "G"
  back_riser   | ""
  floor        | ""
  front_riser  | ""
  front_brim   | "H"
}

// Every part is this long, from the box's left wall to its right.
pub fn length(shape: Shape) -> Int { shape.width - length_allowance }

// How far it is from one of a part's long edges to the other.
pub fn width_of(shape: Shape, part: Part) -> Int {
  floor = shape.depth - width_allowance
  match part {
    :base => floor + 2 * brim_width
    :back_brim | :front_brim => brim_width
    :back_riser | :front_riser => step_height
    :floor => floor
  }
}

// The crease along a part's bottom edge as it's printed, and the part beyond it.
pub table crease_after(part: Part) -> (Fold, Part)? {
  :base        => (:mountain, :back_brim)
  :back_brim   => (:valley, :back_riser)
  :back_riser  => (:mountain, :floor)
  :floor       => (:mountain, :front_riser)
  :front_riser => (:valley, :front_brim)
  :front_brim  => none
}

pub table Heading | deep: Int | high: Int {
  back            | 1         | 0
  up              | 0         | 1
  front           | -1        | 0
  down            | 0         | -1
}

// Where a part's printed top edge is, from the foot of the front riser, and the way that it runs.
// As in the box, `high` is measured along a riser, so this holds however far the step is raised.
pub data Stance { deep: Int, high: Int, heading: Heading }

pub fn stance(shape: Shape, part: Part) -> Stance {
  floor = width_of(shape, :floor)
  (deep, high, heading): (Int, Int, Heading) = match part {
    :base => (-brim_width, 0, :back)
    :back_brim => (floor + brim_width, 0, :front)
    :back_riser => (floor, 0, :up)
    :floor => (floor, step_height, :front)
    :front_riser => (0, step_height, :down)
    :front_brim => (0, 0, :front)
  }

  Stance { deep, high, heading }
}

// The rest of this file says what it takes to be a stand, and proves that this is one. It states
// its own lengths.

spec data Spot { deep: Int, high: Int }

// The point that's `distance` from a part's printed top edge.
spec fn spot(shape: Shape, part: Part, distance: Int) -> Spot {
  start = stance(shape, part)
  Spot {
    deep: start.deep + start.heading.deep * distance,
    high: start.high + start.heading.high * distance,
  }
}

spec fn far_edge(shape: Shape, part: Part) -> Spot { spot(shape, part, width_of(shape, part)) }

// The way that a part's printed side looks.
spec fn looks(shape: Shape, part: Part) -> Heading {
  match stance(shape, part).heading {
    :front => :up
    :up => :back
    :back => :down
    :down => :front
  }
}

// The card isn't torn or stretched at a crease, and it bends the way that the crease is marked. The
// base is folded right under, print outward.
pub proof fn creases_hold(shape: Shape, part: Part) {
  claim if crease_after(part) is some((fold, next)) {
    far_edge(shape, part) == spot(shape, next, 0) and match fold {
      :valley => looks(shape, part) == stance(shape, next).heading
      :mountain if part is :base => looks(shape, part) is :down and looks(shape, next) is :up
      :mountain => looks(shape, next) == stance(shape, part).heading
    }
  }
}

// Each brim lies back to back on the base, flush with one of its edges. So the box has the same two
// layers of card under its face as under its sky, and stands level.
pub proof fn brims_meet_the_base(shape: Shape, part: Part, distance: Int) {
  require not part.letter.is_empty(), 0 <= distance <= width_of(shape, part)

  spec (front, back) = (spot(shape, :base, 0), far_edge(shape, :base))
  claim looks(shape, part) is :up and looks(shape, :base) is :down
  claim spot(shape, part, distance).high == front.high == back.high
  claim front.deep <= spot(shape, part, distance).deep <= back.deep
  claim far_edge(shape, :front_brim) == front and spot(shape, :back_brim, 0) == back
}

// Two parts meet only at an edge of one of them, unless they're a brim and the base. Every corner
// is on a whole number, so half steps reach any crossing or overlap.
pub proof fn no_part_passes_through_another(shape: Shape, one: Part, other: Part, i: Int, j: Int) {
  require Int(one) < Int(other),
    0 < i < 2 * width_of(shape, one),
    0 < j < 2 * width_of(shape, other)
  claim half_spot(shape, one, i) != half_spot(shape, other, j)
    or (one is :base and not other.letter.is_empty())
}

spec fn half_spot(shape: Shape, part: Part, halves: Int) -> Spot {
  (start, end) = (spot(shape, part, 0), spot(shape, part, halves))
  Spot { deep: start.deep + end.deep, high: start.high + end.high }
}

// Folded flat, to the front or the back, it's no larger than its base, which the flat box covers.
pub proof fn it_packs_within_the_flat_box(design: Design, part: Part, distance: Int) {
  require 0 <= distance <= width_of(design.plan.shape, part)

  spec shape = design.plan.shape
  spec point = spot(shape, part, distance)
  claim spot(shape, :base, 0).deep <= point.deep - point.high <= point.deep + point.high
  claim point.deep + point.high <= far_edge(shape, :base).deep
  claim 0 < length(shape) <= shape.width + shape.depth
  claim width_of(shape, :base) <= shape.height
}

// A stand as someone has made it. `height` is that of the floor above the brims.
pub spec data Made { thickness: Int, length: Int, width: Int, height: Int }

pub spec fn Made.is_for(self, shape: Shape) -> Bool {
  2 <= @thickness <= 4
    and -5 <= @length - length(shape) <= 5
    and -5 <= @width - width_of(shape, :floor) <= 5
    and -5 <= @height - stance(shape, :floor).high <= 5
}

// How far a panel's card may reach into the box from its line. Wherever the creases put a wall,
// that's no more than its thickness, and tabs A and B each lie inside a wall. The jacket is outside
// one.
spec fn reach(panel: Panel, thickness: Int) -> Int {
  if panel is :left_tab | :right_tab { 2 * thickness } else { thickness }
}

spec fn bottom_edge(shape: Shape, panel: Panel) -> Int {
  (shape.height - shape.height_of(panel)) / 2
}

// Seen from above, the step has a place where it's clear of every wall, tab and the jacket, so the
// box can be lowered straight over it. Each riser's card is centred on its crease.
pub proof fn it_goes_in_without_forcing(shape: Shape, made: Made, panel: Panel, distance: Int) {
  require made.is_for(shape), 0 <= distance <= shape.width_of(panel)
  require panel is not :wall_foot | :deck | :riser | :sky_foot | :probe

  spec point = fold.spot(shape, panel, distance)
  spec card = reach(panel, made.thickness)
  spec (left, front) = (2 * made.thickness, made.thickness)
  claim point.across + card <= left
    or point.across - card >= left + made.length
    or point.deep + card <= front
    or point.deep - card >= front + made.width + made.thickness
}

// The box comes down only as far as the brims, so no part of the stand is ever higher in it than
// this.
spec fn Made.top(self) -> Int { @height + @thickness }

pub proof fn it_stays_below_the_strut_and_the_probe(shape: Shape, made: Made, panel: Panel) {
  require made.is_for(shape), panel is :wall_foot | :deck | :riser | :sky_foot | :probe
  claim made.top() + 200 < bottom_edge(shape, panel)
}

pub proof fn it_stays_below_every_window(design: Design, made: Made, i: Size) {
  require made.is_for(design.plan.shape), i < design.plan.slots.size

  spec shape = design.plan.shape
  claim made.top() < 100
  claim made.top() < shape.height - design.plan.slots[i].window.bottom
  claim made.top() < shape.height - plan.porthole(shape).bottom
}

// With limp creases the step tips, and its floor moves `sway` to the front or the back. But it has
// to stay between the face and the sky, so the floor is still 7 mm up inside the box, and neither
// of those can slip off its brim.
pub proof fn the_box_holds_it_up(shape: Shape, made: Made, sway: Int) {
  require made.is_for(shape), made.width + sway.abs() <= shape.depth
  claim made.height * made.height - sway * sway >= 70 * 70
  claim every brim in [Part.front_brim, :back_brim] {
    shape.depth - made.width + 2 * made.thickness < width_of(shape, brim) - 5
  }
}

// How the box and the floor lie, seen from above with the face's left end at the origin. Lengths
// here are in steps of 1 / `fine` of the usual unit, and so can be as exact as you like. The sky is
// `lean` to the right of the face and `gap` behind it. The floor's front left corner is at (x, z),
// and it may be twisted by any angle, whose cosine and sine are `cos` / `fine` and `sin` / `fine`.
pub spec data Pose { fine: Int, lean: Int, gap: Int, x: Int, z: Int, cos: Int, sin: Int }

// Whether this point of the floor is inside the box. Card only takes up play, so this gives it no
// thickness, and no friction or stiffness either.
spec fn Pose.encloses(self, shape: Shape, along: Int, back: Int) -> Bool {
  x = @x + along * @cos - back * @sin
  z = @z + along * @sin + back * @cos
  0 <= z <= @gap and 0 <= x * @gap - z * @lean <= shape.width * @fine * @gap
}

// The floor is the same turned end for end, so no twist is over a quarter turn.
pub spec fn Pose.is_on(self, shape: Shape, made: Made) -> Bool {
  @fine > 0
    and 0 < @gap <= shape.depth * @fine
    and @cos >= 0
    and @cos * @cos + @sin * @sin == @fine * @fine
    and @encloses(shape, 0, 0)
    and @encloses(shape, made.length, 0)
    and @encloses(shape, 0, made.width)
    and @encloses(shape, made.length, made.width)
}

// Without this, the claims below would be true of a stand that no box could go on.
pub proof fn a_square_box_can_be_on_it(shape: Shape, made: Made) {
  require made.is_for(shape)
  claim Pose { fine: 1, lean: 0, gap: shape.depth, x: 0, z: 0, cos: 1, sin: 0 }.is_on(shape, made)
}

pub proof fn it_holds_the_box_square(design: Design, made: Made, pose: Pose) {
  require made.is_for(design.plan.shape), pose.is_on(design.plan.shape, made)
  claim -30 * pose.fine < pose.lean < 30 * pose.fine

  // A lean to the left is a lean to the right in a mirror.
  spec mirrored = Pose { ..pose, lean: -pose.lean, sin: -pose.sin }
  a_diagonal_stops_the_lean(design.plan.shape, made, if pose.lean >= 0 { pose } else { mirrored })
}

// As the box leans right, its walls close on the floor's back left and front right corners.
// Twisting the floor lets it lean further, but in a long box the face and the sky soon stop that.
proof fn a_diagonal_stops_the_lean(shape: Shape, made: Made, pose: Pose) {
  spec (fine, cos, sin) = (pose.fine, pose.cos, pose.sin)
  spec span = made.width * cos - made.length * sin  // How far one corner is behind the other.
  spec play = shape.width * fine - made.length * cos - made.width * sin

  require made.is_for(shape), shape.width >= 1900, 7 * shape.depth <= 2 * shape.width
  require fine > 0,
    cos >= 0,
    cos * cos + sin * sin == fine * fine,
    0 < pose.gap <= shape.depth * fine
  require made.length * sin.abs() + made.width * cos <= pose.gap,
    span * pose.lean <= play * pose.gap

  claim pose.lean < 30 * fine

  spec twist = sin.abs()
  prove cos <= fine
  prove fine <= cos + twist

  // The floor has only 2.6 mm to twist in, so the angle is small and its cosine is nearly 1.
  prove (made.length - made.width) * twist <= 26 * fine
  prove 50 * twist <= fine
  prove 99 * (fine - cos) <= twist
  prove 7 * made.width * twist <= 2 * made.length * twist
  prove 10 * made.length * twist <= 261 * fine
  prove 99 * made.length * (fine - cos) <= made.length * twist
  prove 100 * (shape.width * fine - made.length * cos) <= 2227 * fine
  prove 10 * made.width * (fine - cos) <= fine
  prove 10 * made.width * cos >= (10 * shape.depth - 261) * fine

  // The lean is the play, scaled from the corners' span to the box's depth, and that's under 3 mm.
  prove shape.depth * play < 30 * span by { cases sin >= 0 }
  ratios_chain(pose.lean, pose.gap, play, span, shape.depth, fine)
}

proof fn ratios_chain(lean: Int, gap: Int, play: Int, span: Int, depth: Int, fine: Int) {
  require span > 0, fine > 0, 0 < gap <= depth * fine
  require span * lean <= play * gap, depth * play < 30 * span
  claim lean < 30 * fine
}

// Whichever way the lean is rounded to the layout's unit, no letter shows in any window.
pub proof fn on_its_stand_the_box_is_silent(
  design: Design,
  made: Made,
  pose: Pose,
  offset: Int,
  i: Size,
  j: Size,
) {
  require made.is_for(design.plan.shape), pose.is_on(design.plan.shape, made)
  require (offset - 1) * pose.fine < pose.lean < (offset + 1) * pose.fine
  require i < design.plan.slots.size, j < design.plan.slots.size

  spec ink = design.plan.slots[i].ink
  claim not plan.shows_some(design.plan.slots[j].window, ink, offset)
  claim not plan.shows_some(plan.porthole(design.plan.shape), ink, offset)

  it_holds_the_box_square(design, made, pose)
  plan.open_shows_only_stars(design.plan, i, j, offset)
}
