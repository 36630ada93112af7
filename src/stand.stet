// The stand that holds the open box square. All lengths are in tenths of a millimetre.
//
// It's one strip of card, glued into a low step that folds flat. The box is lowered over the step,
// and rests on its two brims. Each then holds the other square: the floor is a rectangle that
// nearly fills the box, so the box can't lean, and the step can't fold over between the face and
// the sky. The floor's ends are cut edges, so no crease comes between it and the walls that push on
// it.
//
//            face |                   | sky          Seen from the right.
//                 | +---- floor ----+ |
//                 | | risers        | |
//       brim H =====+---------------+===== brim G
//                     base, words down
import ./fold { Fold, Shape }
import ./layout { Design }

const brim_width = 80
pub const step_height = 80

// The floor is this much smaller than the box. Any less, and one that's made 0.5 mm too large would
// jam in the thickest card. Much more, and one that's made too small would let the box lean.
const length_allowance = 17  // Two walls and tab A.
const width_allowance = 21   // The face, the sky, tab B and half of each riser.

// These are in their order down the sheet. The back of a part that has a letter is glued to the
// back of the base.
pub table Part | letter: Str {
  base         | ""
  back_brim    | "G"
  back_riser   | ""
  floor        | ""
  front_riser  | ""
  front_brim   | "H"
}

// Every part is this long, from the box's left wall to its right.
pub fn length(shape: Shape) -> Int { shape.width - length_allowance }

// How far it is from one of a part's long edges to the other.
pub fn width_of(shape: Shape, part: Part) -> Int {
  floor = shape.depth - width_allowance
  match part {
    :base => floor + 2 * brim_width
    :back_brim | :front_brim => brim_width
    :back_riser | :front_riser => step_height
    :floor => floor
  }
}

// The crease along a part's bottom edge as it's printed, and the part beyond it.
pub table crease_after(part: Part) -> (Fold, Part)? {
  :base        => (:mountain, :back_brim)
  :back_brim   => (:valley, :back_riser)
  :back_riser  => (:mountain, :floor)
  :floor       => (:mountain, :front_riser)
  :front_riser => (:valley, :front_brim)
  :front_brim  => none
}

pub table Heading | deep: Int | high: Int {
  back            | 1         | 0
  up              | 0         | 1
  front           | -1        | 0
  down            | 0         | -1
}

// Where a part's printed top edge is, from the foot of the front riser, and the way that it runs.
// As in the box, `high` is measured along a riser, so this holds however far the step is raised.
pub data Stance { deep: Int, high: Int, heading: Heading }

pub fn stance(shape: Shape, part: Part) -> Stance {
  floor = width_of(shape, :floor)
  (deep, high, heading): (Int, Int, Heading) = match part {
    :base => (-brim_width, 0, :back)
    :back_brim => (floor + brim_width, 0, :front)
    :back_riser => (floor, 0, :up)
    :floor => (floor, step_height, :front)
    :front_riser => (0, step_height, :down)
    :front_brim => (0, 0, :front)
  }

  Stance { deep, high, heading }
}

// The rest of this file says what it takes to be a stand, and proves that this is one. It states
// its own lengths.

spec data Spot { deep: Int, high: Int }

// The point that's `distance` from a part's printed top edge.
spec fn spot(shape: Shape, part: Part, distance: Int) -> Spot {
  start = stance(shape, part)
  Spot {
    deep: start.deep + start.heading.deep * distance,
    high: start.high + start.heading.high * distance,
  }
}

spec fn far_edge(shape: Shape, part: Part) -> Spot { spot(shape, part, width_of(shape, part)) }

// The way that a part's printed side looks.
spec fn looks(shape: Shape, part: Part) -> Heading {
  match stance(shape, part).heading {
    :front => :up
    :up => :back
    :back => :down
    :down => :front
  }
}

// The card isn't torn or stretched at a crease, and it bends the way that the crease is marked. The
// base is folded right under, print outward.
pub proof fn creases_hold(shape: Shape, part: Part) {
  claim if crease_after(part) is some((fold, next)) {
    far_edge(shape, part) == spot(shape, next, 0) and match fold {
      :valley => looks(shape, part) == stance(shape, next).heading
      :mountain if part is :base => looks(shape, part) is :down and looks(shape, next) is :up
      :mountain => looks(shape, next) == stance(shape, part).heading
    }
  }
}

// Each brim lies back to back on the base, flush with one of its edges. So the box has the same two
// layers of card under its face as under its sky, and stands level.
pub proof fn brims_meet_the_base(shape: Shape, part: Part, distance: Int) {
  require not part.letter.is_empty(), 0 <= distance <= width_of(shape, part)

  spec (front, back) = (spot(shape, :base, 0), far_edge(shape, :base))
  claim looks(shape, part) is :up and looks(shape, :base) is :down
  claim spot(shape, part, distance).high == front.high == back.high
  claim front.deep <= spot(shape, part, distance).deep <= back.deep
  claim far_edge(shape, :front_brim) == front and spot(shape, :back_brim, 0) == back
}

// Two parts meet only at an edge of one of them, unless they're a brim and the base. Every corner
// is on a whole number, so half steps reach any crossing or overlap.
pub proof fn no_part_passes_through_another(shape: Shape, one: Part, other: Part, i: Int, j: Int) {
  require Int(one) < Int(other),
    0 < i < 2 * width_of(shape, one),
    0 < j < 2 * width_of(shape, other)
  claim half_spot(shape, one, i) != half_spot(shape, other, j)
    or (one is :base and not other.letter.is_empty())
}

spec fn half_spot(shape: Shape, part: Part, halves: Int) -> Spot {
  (start, end) = (spot(shape, part, 0), spot(shape, part, halves))
  Spot { deep: start.deep + end.deep, high: start.high + end.high }
}

// Folded flat, to the front or the back, it's no larger than its base, which the flat box covers.
pub proof fn it_packs_within_the_flat_box(design: Design, part: Part, distance: Int) {
  require 0 <= distance <= width_of(design.plan.shape, part)

  spec shape = design.plan.shape
  spec point = spot(shape, part, distance)
  claim spot(shape, :base, 0).deep <= point.deep - point.high <= point.deep + point.high
  claim point.deep + point.high <= far_edge(shape, :base).deep
  claim 0 < length(shape) <= shape.width + shape.depth
  claim width_of(shape, :base) <= shape.height
}
