// These fold the card by real angles, and so don't rely on the slanted coordinates of the proofs.
import math { pi }

// A panel seen from above: where its printed left edge is, and the angle that it runs at.
data Line { x: F64, z: F64, angle: F64 }

fn Line.after(self, distance: Int) -> Line {
  length = F64(distance)
  Line { x: @x + length * @angle.cos(), z: @z + length * @angle.sin(), angle: @angle }
}

fn Line.turned(self, angle: F64) -> Line { Line { ..self, angle: @angle + angle } }
fn Line.is_at(self, other: Line) -> Bool { (@x - other.x).hypot(@z - other.z) < 1e-6 }

fn joint_of(shape: Shape, panel: Panel) -> Joint { shape.joint(panel) else panic("it's a tab") }

// Builds the box as a person would, from the face, using only the widths, the creases and the
// marks.
fn fold_by_hand(shape: Shape, opening: F64) -> Map<Panel, Line> {
  var lines = Map<Panel, Line>()
  face = Line { x: 0.0, z: 0.0, angle: 0.0 }
  lines[:face] = face
  lines[:left_tab] = face.turned(opening - pi).after(-shape.width_of(:left_tab))
  wall = face.turned(opening).after(-joint_of(shape, :left_tab).at)
  lines[:left_wall] = wall
  lines[:wall_foot] = wall.after(joint_of(shape, :wall_foot).at)
  for panel in [Panel.face, :right_wall, :left_wall, :wall_foot, :deck, :riser] {
    (fold, next) = crease_after(panel) else panic("it has a crease")
    bend = if next is :right_tab { pi - opening } else { opening }
    edge = lines[panel].after(shape.width_of(panel))
    lines[next] = edge.turned(if fold is :mountain { bend } else { -bend })
  }

  lines[:probe] = lines[:deck].after(joint_of(shape, :probe).at)
  lines[:jacket] = wall.after(joint_of(shape, :jacket).at + shape.width_of(:jacket)).turned(pi)
  lines
}

type Degrees = Int where 0 <= it <= 90

test "folded by hand to any angle, the last tabs land on their marks" (
  shape: Shape,
  degrees: Degrees,
) {
  lines = fold_by_hand(shape, F64(degrees).to_radians())
  mark_b = lines[:sky].after(joint_of(shape, :right_tab).at)
  expect lines[:right_tab].after(tab_width).is_at(mark_b)
  expect lines[:right_tab].is_at(mark_b.after(tab_width))

  mark_d = lines[:sky].after(joint_of(shape, :sky_foot).at)
  expect lines[:sky_foot].is_at(mark_d)
  expect lines[:sky_foot].after(tab_width).is_at(mark_d.after(tab_width))
}

test "folded by hand, every panel stands where the proofs put it" (shape: Shape, degrees: Degrees) {
  opening = F64(degrees).to_radians()
  lines = fold_by_hand(shape, opening)
  for panel in Panel.all {
    stance = shape.stance(panel)
    for distance in [0, shape.width_of(panel)] {
      across = F64(stance.start.across + stance.heading.across * distance)
      deep = F64(stance.start.deep + stance.heading.deep * distance)
      expected = Line { x: across + deep * opening.cos(), z: deep * opening.sin(), angle: 0.0 }
      expect lines[panel].after(distance).is_at(expected)
    }
  }
}
