// The sizes of card, turned sideways. All lengths are in tenths of a millimetre.
import ./fold { Depth, Shape }

pub const margin = 70  // Home printers can't reach the edge.
const caption_height = 100

pub table Paper | title: Str | width: Int | height: Int {
  a4            | "A4"       | 2970       | 2100
  letter        | "Letter"   | 2794       | 2159
  a3            | "A3"       | 4200       | 2970
  tabloid       | "Tabloid"  | 4318       | 2794
}

// Any deeper, and the walls would take too much of the sheet from the face.
pub fn Paper.max_depth(self) -> Depth { @width / 50 * 10 }

pub spec fn Paper.has_room_for(self, shape: Shape) -> Bool {
  shape.depth <= @max_depth()
    and shape.width + shape.depth + 2 * fold.tab_width <= @width - 2 * margin
    and shape.height <= @height - 2 * margin - caption_height
}

// The largest box of this depth whose face, right wall and two tabs fit on one sheet.
pub fn Paper.shape(self, depth: Depth) -> Shape {
  claim if depth <= @max_depth() { @has_room_for(result) }

  Shape {
    width: @width - 2 * margin - 2 * fold.tab_width - depth,
    height: (@height - 2 * margin - caption_height) / 20 * 20,
    depth,
  }
}
