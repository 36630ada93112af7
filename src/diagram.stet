// The two small diagrams in the instructions. Each shows the card edge on, as lines.
import markup
import ./card { pencil }
import ./cloth
import ./fold { Panel, Shape }
import ./stand { Part }
import ./svg

// The box half open, at half size, with the left end of its face at the origin.
pub fn box_from_above(shape: Shape) -> Html {
  var parts = List<Html>()
  for panel in Panel.all {
    stance = shape.stance(panel)
    ends = [0, shape.width_of(panel)].map(
      along => half_open(
        stance.start.across + stance.heading.across * along,
        stance.start.deep + stance.heading.deep * along,
      )
    )

    is_glued = not panel.letter.is_empty() and panel is not :jacket
    parts.push(edge(ends, is_glued))
    if not is_glued { continue }
    (dx, dy) = match panel {
      :left_tab | :wall_foot => (-40, 0)
      :probe => (0, 46)
      else => (0, -18)
    }

    (x, y) = ((ends[0].0 + ends[1].0) / 2, (ends[0].1 + ends[1].1) / 2)
    parts.push(label(x + dx, y + dy, panel.letter))
  }

  parts.push(label(shape.width / 4, 56, "the face, with the box half open and seen from above"))
  Html.join(parts)
}

// Where a place in the box is drawn. The walls slant like the long side of a 3-4-5 triangle, which
// keeps their length with whole numbers: 5 along a wall is 3 to the right and 4 up the page.
fn half_open(across: Int, deep: Int) -> (Int, Int) {
  (right, up) = (deep * 3 / 5, deep * 4 / 5)
  (across / 2 + right / 2, -up / 2)
}

// The stand and the bottom of the box, with the foot of the step at the origin. It's drawn for a
// box of the least depth, and a little smaller than life.
pub fn stand_from_the_right(shape: Shape) -> Html {
  model = Shape { ..shape, depth: fold.min_depth }
  var parts = List<Html>()
  for part in Part.all {
    stance = stand.stance(model, part)
    layer = if part is :base { 8 } else { 0 }  // This sets the base off from the brims on it.
    ends = [0, stand.width_of(model, part)].map(along => {
      deep = stance.deep + stance.heading.deep * along
      high = stance.high + stance.heading.high * along
      (shrunk(deep), layer - shrunk(high))
    })

    is_glued = not part.letter.is_empty()
    parts.push(edge(ends, is_glued))
    if is_glued {
      x = (ends[0].0 + ends[1].0) / 2
      parts.push(label(x + 10 * x.sign(), -18, part.letter))
    }
  }

  floor = shrunk(stand.width_of(model, :floor))
  for (x, name) in [(-12, "face"), (floor + 12, "sky")] {
    parts.push(svg.stroke("M{x} -8 V-190", cloth.orange, 5.0))
    parts.push(label(x, -208, name))
  }

  parts.push(label(floor / 2, -86, "floor"))
  parts.push(label(floor / 2, 46, "base"))
  parts.push(label(floor / 2, 96, "in place, seen from the right", size: 30))
  Html.join(parts)
}

fn shrunk(length: Int) -> Int { length * 9 / 10 }

// What's glued is drawn thick.
fn edge(ends: [(Int, Int)], is_glued: Bool) -> Html {
  svg.stroke("M{svg.points(ends)}", pencil, if is_glued { 11.0 } else { 3.0 })
}

fn label(x: Int, y: Int, words: Str, size: Int = 36) -> Html {
  svg.text(x, y, size, pencil, words, :middle)
}
