import math { pi }
import ./paper { Paper }

type Degrees = Int where 0 <= it <= 180

// This folds the strip by real angles, using only its widths and creases.
test "folded by hand to any angle, each part is where the proofs put it, and H meets the base's edge" (
  shape: Shape,
  degrees: Degrees,
) {
  raised = F64(degrees).to_radians()
  front_edge = F64(stance(shape, :base).deep)
  var deep = front_edge, up = 0.0, heading = 0.0
  for part in Part.all {
    start = stance(shape, part)
    expect (F64(start.deep) + F64(start.high) * raised.cos() - deep).abs() < 1e-6
    expect (F64(start.high) * raised.sin() - up).abs() < 1e-6

    deep += F64(width_of(shape, part)) * heading.cos()
    up += F64(width_of(shape, part)) * heading.sin()
    (fold, _) = crease_after(part) else break
    bend = match part {
      :base => pi
      :back_brim | :back_riser => pi - raised
      else => raised
    }

    heading += if fold is :mountain { bend } else { -bend }
  }

  expect (deep - front_edge).hypot(up) < 1e-6
}

// Whether a floor can lie in a box whose sky is `lean` to the right. This tries every twist up to 2
// degrees, in steps of a hundredth, and measures the corners square to the face and to the walls.
fn can_lean(shape: Shape, long: Int, wide: Int, lean: Int) -> Bool {
  tilt = (F64(lean) / F64(shape.depth)).asin()
  for hundredths in -200..=200 {
    twist = (F64(hundredths) / 100.0).to_radians()
    deep = F64(long) * twist.sin().abs() + F64(wide) * twist.cos()
    across = F64(long) * (twist + tilt).cos() + F64(wide) * (twist + tilt).sin().abs()
    if deep <= F64(shape.depth) * tilt.cos() and across <= F64(shape.width) * tilt.cos() {
      return true
    }
  }

  false
}

test "by real angles, no box can lean 3 mm on a stand that's made 0.5 mm too large or small" {
  size = each(Paper.all)
  for depth in fold.min_depth..=size.max_depth() by 10 {
    shape = size.shape(depth)
    for (longer, wider) in [(-5, -5), (-5, 5), (5, -5), (5, 5)] {
      (long, wide) = (length(shape) + longer, width_of(shape, :floor) + wider)
      expect can_lean(shape, long, wide, 10) and can_lean(shape, long, wide, -10)
      expect not can_lean(shape, long, wide, 30) and not can_lean(shape, long, wide, -30)
    }
  }
}
