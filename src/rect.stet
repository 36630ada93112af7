// A rectangle on a panel, in tenths of a millimetre from the panel's top left corner.
pub data Rect { left: Int, top: Int, right: Int, bottom: Int }

pub fn Rect.at(left: Int, top: Int, width: Int, height: Int) -> Rect {
  Rect { left, top, right: left + width, bottom: top + height }
}

pub fn Rect.width(self) -> Int { @right - @left }
pub fn Rect.height(self) -> Int { @bottom - @top }
pub fn Rect.moved(self, dx: Int) -> Rect { Rect { ..self, left: @left + dx, right: @right + dx } }

pub fn Rect.grown(self, margin: Int) -> Rect {
  Rect {
    left: @left - margin,
    top: @top - margin,
    right: @right + margin,
    bottom: @bottom + margin,
  }
}

pub fn Rect.corners(self) -> List<(Int, Int)> {
  [(@left, @top), (@right, @top), (@right, @bottom), (@left, @bottom)]
}

pub fn Rect.overlaps(self, other: Rect) -> Bool {
  @left < other.right and other.left < @right and @top < other.bottom and other.top < @bottom
}

pub fn Rect.contains(self, other: Rect) -> Bool {
  @left <= other.left and other.right <= @right and @top <= other.top and other.bottom <= @bottom
}

expect Rect.at(0, 0, 2, 2).overlaps(Rect.at(1, 1, 2, 2))
expect not Rect.at(0, 0, 2, 2).overlaps(Rect.at(2, 0, 2, 2))
expect Rect.at(0, 0, 4, 4).contains(Rect.at(1, 1, 2, 2).grown(1))
expect not Rect.at(0, 0, 4, 4).contains(Rect.at(1, 1, 2, 2).moved(2))
