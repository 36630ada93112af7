// How the pieces of card fold into a box. All lengths are in tenths of a millimetre.
//
// Seen from above, the box is a parallelogram, and every panel stays parallel either to the face or
// to the walls. So a place is given by how far it is across the face, and how deep along a wall.
// Opening the box changes the angle between those two directions and nothing else, so what's proved
// here holds at every angle. In the flat box the two run the same way, and the panels lie on each
// other, so the order of those layers has proofs of its own at the end.
//
//       left wall +--+------ sky -----------+
//                 |  | riser                |
//                 +--+ deck, with the probe | right wall
//                 +--------- face ----------+

pub const tab_width = 80
pub const probe_size = 280
pub const strut_height = 120
pub const min_depth = 300
const deck_width = 400
pub const strut_reach = deck_width + tab_width
const jacket_inset = 15  // This keeps the jacket out of the wall's two hinges.

pub type Span = Int where 1000 <= it <= 10_000
pub type Depth = Int where min_depth <= it <= 1000
pub data Shape { width: Span, height: Span, depth: Depth }

// How far the probe floats in front of the sky.
fn Shape.hover(self) -> Int { @depth / 3 }

// The letter names the place where a panel is glued.
//
// Add any new panel at the end, and leave the sky its name. Its number and name are in
// `preview.mark`, by which a run tells its own pictures from the user's.
pub table Panel | letter: Str {
  left_tab      | "A"
  face          | ""
  right_wall    | ""
  right_tab     | "B"
  left_wall     | ""
  sky           | ""
  wall_foot     | "C"
  deck          | ""
  riser         | ""
  sky_foot      | "D"
  probe         | "E"
  jacket        | "F"
}

pub fn Shape.width_of(self, panel: Panel) -> Int {
  match panel {
    :left_tab | :right_tab | :wall_foot | :sky_foot => tab_width
    :face | :sky => @width
    :left_wall | :right_wall => @depth
    :deck => deck_width
    :riser => @hover()
    :probe => probe_size
    :jacket => @depth - 2 * jacket_inset
  }
}

// Every panel is centred on the same level, half way up the box.
pub fn Shape.height_of(self, panel: Panel) -> Int {
  match panel {
    :left_tab | :face | :right_wall | :right_tab | :left_wall | :sky => @height
    :wall_foot | :deck | :riser | :sky_foot => strut_height
    :probe => probe_size
    :jacket => @height - 2 * jacket_inset
  }
}

// A mountain fold bends the card away from its printed side, and a valley fold toward it.
pub type Fold = mountain | valley

// The crease down a panel's right edge as it's printed, and the panel beyond it.
pub table crease_after(panel: Panel) -> (Fold, Panel)? {
  :left_tab   => (:mountain, :face)
  :face       => (:mountain, :right_wall)
  :right_wall => (:mountain, :right_tab)
  :left_wall  => (:valley, :sky)
  :wall_foot  => (:valley, :deck)
  :deck       => (:mountain, :riser)
  :riser      => (:valley, :sky_foot)
  else        => none
}

pub type Side = printed | blank

// A panel's `side` is glued to its partner's `partner_side`. It covers the partner from `at`, which
// is measured from the partner's left edge as it's printed.
pub data Joint { side: Side, partner: Panel, partner_side: Side, at: Int }

pub fn Shape.joint(self, panel: Panel) -> Joint? {
  (side, partner, partner_side, at): (Side, Panel, Side, Int) = match panel {
    :left_tab => (:printed, :left_wall, :printed, 0)
    :right_tab => (:printed, :sky, :printed, @width - tab_width)
    :wall_foot => (:blank, :left_wall, :printed, @depth - @hover() - tab_width)
    :sky_foot => (:blank, :sky, :printed, deck_width)
    :probe => (:blank, :deck, :printed, deck_width - probe_size)
    :jacket => (:blank, :left_wall, :blank, jacket_inset)
    :face | :right_wall | :left_wall | :sky | :deck | :riser => return none
  }

  Joint { side, partner, partner_side, at }
}

pub table Heading | across: Int | deep: Int {
  right           | 1           | 0
  back            | 0           | 1
  left            | -1          | 0
  front           | 0           | -1
}

pub data Place { across: Int, deep: Int }

// Where a panel stands in the box: the place of its printed left edge, and the way that it runs.
pub data Stance { start: Place, heading: Heading }

pub fn Shape.stance(self, panel: Panel) -> Stance {
  deck_depth = @depth - @hover()
  (across, deep, heading): (Int, Int, Heading) = match panel {
    :left_tab => (0, tab_width, :front)
    :face => (0, 0, :right)
    :right_wall => (@width, 0, :back)
    :right_tab => (@width, @depth, :left)
    :left_wall => (0, 0, :back)
    :sky => (0, @depth, :right)
    :wall_foot => (0, deck_depth - tab_width, :back)
    :deck => (0, deck_depth, :right)
    :riser => (deck_width, deck_depth, :back)
    :sky_foot => (deck_width, @depth, :right)
    :probe => (deck_width - probe_size, deck_depth, :right)
    :jacket => (0, @depth - jacket_inset, :front)
  }

  Stance { start: Place { across, deep }, heading }
}

// The rest of this file says what it takes to be a real box, and proves that this is one.

pub spec data Spot { across: Int, deep: Int }

// The point that's `distance` from a panel's printed left edge.
pub spec fn spot(shape: Shape, panel: Panel, distance: Int) -> Spot {
  stance = shape.stance(panel)
  Spot {
    across: stance.start.across + stance.heading.across * distance,
    deep: stance.start.deep + stance.heading.deep * distance,
  }
}

// A quarter turn toward the printed side. It's also the way that the printed side looks.
spec fn toward_print(heading: Heading) -> Heading {
  match heading {
    :right => :front
    :back => :right
    :left => :back
    :front => :left
  }
}

spec fn looks(shape: Shape, panel: Panel, side: Side) -> Heading {
  printed = toward_print(shape.stance(panel).heading)
  if side is :printed { printed } else { toward_print(toward_print(printed)) }
}

// The card isn't torn or stretched at a crease, and it bends the way that the crease is marked.
pub proof fn creases_hold(shape: Shape, panel: Panel) {
  claim if crease_after(panel) is some((fold, next)) {
    spot(shape, panel, shape.width_of(panel)) == spot(shape, next, 0) and match fold {
      :valley => toward_print(shape.stance(panel).heading) == shape.stance(next).heading
      :mountain => toward_print(shape.stance(next).heading) == shape.stance(panel).heading
    }
  }
}

// Every tab lies wholly on its partner, at the place that's marked, with their glued sides facing.
pub proof fn tabs_meet(shape: Shape, panel: Panel) {
  claim (shape.joint(panel) is none) == panel.letter.is_empty()
  claim if shape.joint(panel) is some(joint) {
    // The probe's wings stand out above and below the deck.
    panel is :probe or shape.height_of(panel) <= shape.height_of(joint.partner)
  }

  claim if shape.joint(panel) is some(joint) {
    width = shape.width_of(panel)
    ends = (spot(shape, panel, 0), spot(shape, panel, width))
    near = spot(shape, joint.partner, joint.at)
    far = spot(shape, joint.partner, joint.at + width)
    0 <= joint.at < joint.at + width <= shape.width_of(joint.partner)
      and (ends == (near, far) or ends == (far, near))
      and toward_print(toward_print(looks(shape, panel, joint.side)))
        == looks(shape, joint.partner, joint.partner_side)
  }
}

spec fn is_glued_to(shape: Shape, panel: Panel, other: Panel) -> Bool {
  shape.joint(panel) is some(joint) and joint.partner == other
}

spec fn are_either_side_of_a_panel(shape: Shape, one: Panel, other: Panel) -> Bool {
  shape.joint(one) is some(a)
    and shape.joint(other) is some(b)
    and a.partner == b.partner
    and a.partner_side != b.partner_side
}

// Two panels meet only at an edge of one of them, unless they're layers of a glued joint. Every
// corner is on a whole number, so half steps reach any crossing or overlap.
pub proof fn nothing_passes_through(shape: Shape, one: Panel, other: Panel, i: Int, j: Int) {
  require one != other, 0 < i < 2 * shape.width_of(one), 0 < j < 2 * shape.width_of(other)
  claim half_spot(shape, one, i) != half_spot(shape, other, j)
    or is_glued_to(shape, one, other)
    or is_glued_to(shape, other, one)
    or are_either_side_of_a_panel(shape, one, other)
}

// Like `spot`, with the distance and the answer counted in halves.
spec fn half_spot(shape: Shape, panel: Panel, halves: Int) -> Spot {
  start = spot(shape, panel, 0)
  end = spot(shape, panel, halves)
  Spot { across: start.across + end.across, deep: start.deep + end.deep }
}

// Nothing gets out through a wall at a crease either, since no part is ever outside the box.
pub proof fn nothing_sticks_out(shape: Shape, panel: Panel, distance: Int) {
  require 0 <= distance <= shape.width_of(panel)
  claim 0 <= spot(shape, panel, distance).across <= shape.width
  claim 0 <= spot(shape, panel, distance).deep <= shape.depth
  claim 0 < shape.height_of(panel) <= shape.height
}

// In the open box, seen straight on, only the face is in front of the sky between the strut and the
// right tab. `plan.nothing_gets_in_the_way` is only about the letters and their own stars. This
// adds the rest of that stretch, where `art.sky` scatters smaller stars and trusts that it's all
// clear.
pub proof fn the_sky_is_clear(shape: Shape, panel: Panel, distance: Int) {
  require 0 <= distance <= shape.width_of(panel), panel is not :face | :sky
  claim spot(shape, panel, distance).across <= strut_reach
    or spot(shape, panel, distance).across == shape.width
    or (spot(shape, panel, distance).across >= shape.width - tab_width
      and spot(shape, panel, distance).deep == shape.depth)
}

// The flat box is a stack of card, and this is its order from the front. The proofs below show that
// card can lie in this order, and that the box arrives at it just by being pressed shut.
pub spec fn layer(panel: Panel) -> Int {
  match panel {
    :face | :right_wall => 0
    :left_tab | :right_tab => 1
    :probe => 2
    :wall_foot | :deck | :riser | :sky_foot => 3
    :left_wall | :sky => 4
    :jacket => 5
  }
}

// How far a point is from the left edge of the flat box.
spec fn flat_x(shape: Shape, panel: Panel, distance: Int) -> Int {
  spot(shape, panel, distance).across + spot(shape, panel, distance).deep
}

spec fn flat_left(shape: Shape, panel: Panel) -> Int {
  min(flat_x(shape, panel, 0), flat_x(shape, panel, shape.width_of(panel)))
}

spec fn flat_right(shape: Shape, panel: Panel) -> Int {
  max(flat_x(shape, panel, 0), flat_x(shape, panel, shape.width_of(panel)))
}

spec fn overlap_when_flat(shape: Shape, one: Panel, other: Panel) -> Bool {
  flat_left(shape, one) < flat_right(shape, other)
    and flat_left(shape, other) < flat_right(shape, one)
}

// A panel that runs to the right in the flat box has its printed side to the front.
spec fn looks_forward_when_flat(shape: Shape, panel: Panel, side: Side) -> Bool {
  (flat_x(shape, panel, 0) < flat_x(shape, panel, 1)) == (side is :printed)
}

spec fn lies_on_side(shape: Shape, panel: Panel, side: Side, other: Panel) -> Bool {
  if looks_forward_when_flat(shape, panel, side) {
    layer(other) < layer(panel)
  } else {
    layer(other) > layer(panel)
  }
}

spec fn lies_between(panel: Panel, one: Panel, other: Panel) -> Bool {
  min(layer(one), layer(other)) < layer(panel) < max(layer(one), layer(other))
}

pub proof fn flat_panels_never_share_a_place(shape: Shape, one: Panel, other: Panel) {
  require one != other, overlap_when_flat(shape, one, other)
  claim layer(one) != layer(other)
}

// At a crease the card either runs straight on in its layer, or doubles back the way that it's
// marked. No layer lies inside such a fold, so none can pass through it.
pub proof fn flat_creases_hold(shape: Shape, panel: Panel, other: Panel) {
  claim if crease_after(panel) is some((fold, next)) {
    if looks_forward_when_flat(shape, panel, :printed)
        == looks_forward_when_flat(shape, next, :printed) {
      layer(panel) == layer(next)
    } else {
      lies_on_side(shape, panel, if fold is :valley { :printed } else { :blank }, next)
    }
  }

  claim if crease_after(panel) is some((_, next)) { not lies_between(other, panel, next) }
}

// A tab and its partner have their glued sides toward each other, with no card in between.
pub proof fn flat_tabs_meet(shape: Shape, tab: Panel, other: Panel) {
  claim if shape.joint(tab) is some(joint) {
    lies_on_side(shape, tab, joint.side, joint.partner)
      and lies_on_side(shape, joint.partner, joint.partner_side, tab)
      and not (lies_between(other, tab, joint.partner) and overlap_when_flat(shape, other, tab))
  }
}

// No two panels have to change places as the box shuts. A point that's deeper than another slides
// further right, by up to the difference in their depths. If that ever takes it behind the other,
// its layer is behind the other's too.
pub proof fn shutting_keeps_the_order(shape: Shape, near: Panel, far: Panel, i: Int, j: Int) {
  require 0 < i < 2 * shape.width_of(near), 0 < j < 2 * shape.width_of(far)

  spec a = half_spot(shape, near, i)
  spec b = half_spot(shape, far, j)
  claim if b.across < a.across and a.across + a.deep <= b.across + b.deep {
    layer(near) < layer(far)
  }
}
