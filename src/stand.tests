import math { pi }

type Degrees = Int where 0 <= it <= 180

// This folds the strip by real angles, using only its widths and creases.
test "folded by hand to any angle, each part is where the proofs put it, and H meets the base's edge" (
  shape: Shape,
  degrees: Degrees,
) {
  raised = F64(degrees).to_radians()
  front_edge = F64(stance(shape, :base).deep)
  var deep = front_edge, up = 0.0, heading = 0.0
  for part in Part.all {
    start = stance(shape, part)
    expect (F64(start.deep) + F64(start.high) * raised.cos() - deep).abs() < 1e-6
    expect (F64(start.high) * raised.sin() - up).abs() < 1e-6

    deep += F64(width_of(shape, part)) * heading.cos()
    up += F64(width_of(shape, part)) * heading.sin()
    (fold, _) = crease_after(part) else break
    bend = match part {
      :base => pi
      :back_brim | :back_riser => pi - raised
      else => raised
    }

    heading += if fold is :mountain { bend } else { -bend }
  }

  expect (deep - front_edge).hypot(up) < 1e-6
}
