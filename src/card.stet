// A piece of card as it's printed: its art, with the cuts, creases and glue marks over that.
import markup
import ./art
import ./cloth
import ./fold { Fold, Panel, Shape }
import ./layout { Design }
import ./outline { Window }
import ./rect { Rect }
import ./stand { Part }
import ./svg

pub const pencil = "#222222"
const glue_color = "#ece7dc"

// One of the box's five pieces: its first panel, and where its top left corner is on its sheet.
pub data Piece { first: Panel, left: Int, top: Int }

// The panels of one piece, from left to right.
fn panels_from(first: Panel) -> List<Panel> {
  var panels: List<Panel> = [first]
  while fold.crease_after(panels[panels.size - 1]) is some((_, next)) { panels.push(next) }
  panels
}

pub fn Piece.width(self, shape: Shape) -> Int {
  panels_from(@first).sum(panel => shape.width_of(panel))
}

// The outline, measured from the piece's own corner.
pub fn Piece.corners(self, shape: Shape) -> List<(Int, Int)> {
  outline.corners(shape, panels_from(@first))
}

// Where one of its panels begins on the sheet.
pub fn Piece.left_of(self, shape: Shape, panel: Panel) -> Int {
  panels = panels_from(@first)
  position = panels.find(panel) else panic("the piece has this panel")
  @left + panels[..position].sum(earlier => shape.width_of(earlier))
}

pub fn box_piece(design: Design, piece: Piece) -> Html {
  // Every piece is 7 mm from the paper's edges, and leaves 10 mm more for the caption below it.
  proved require piece.left >= 70 and piece.top >= 70
  proved require piece.left + piece.width(design.plan.shape) <= design.paper.width - 70
  proved require piece.top + design.plan.shape.height_of(piece.first) <= design.paper.height - 170

  shape = design.plan.shape
  sections = panels_from(piece.first).map(panel => Section {
    name: panel.name,
    breadth: shape.width_of(panel),
    printed: printed_side(design, panel),
    crease: fold.crease_after(panel)?.0,
  })

  content = strip(sections, :across, shape.height_of(piece.first))
  cut_out(piece.left, piece.top, content, piece.corners(shape))
}

// The stand's parts run down the sheet, as they're too long to stand side by side.
pub fn stand_piece(design: Design, left: Int, top: Int) -> Html {
  // It keeps the other pieces' margins, and leaves 24 mm more below it and 47 mm beside it.
  proved require left >= 70 and top >= 70
  proved require left + stand.length(design.plan.shape) <= design.paper.width - 540
  proved require top + Part.all.sum(part => stand.width_of(design.plan.shape, part))
    <= design.paper.height - 410

  shape = design.plan.shape
  sections = Part.all.map(part => Section {
    name: part.name,
    breadth: stand.width_of(shape, part),
    printed: art.stand_part(design, part),
    crease: stand.crease_after(part)?.0,
  })

  // Without a dark ground, the paper shows between two parts as a hairline, which hides the dashes.
  whole = Rect.at(0, 0, stand.length(shape), sections.sum(section => section.breadth))
  content = [svg.fill(whole, cloth.night)] + strip(sections, :down, whole.width())
  cut_out(left, top, content, whole.corners())
}

// A panel of the box or a part of the stand, with the crease between it and the next.
data Section { name: Literal, breadth: Int, printed: Html, crease: Fold? }

// The way that a piece's sections follow each other on the sheet.
type Direction = across | down

fn Direction.point(self, along: Int, aside: Int) -> (Int, Int) {
  match self {
    :across => (along, aside)
    :down => (aside, along)
  }
}

// Prints the sections edge to edge, and then their creases over them.
fn strip(sections: [Section], direction: Direction, crease_length: Int) -> List<Html> {
  var printed = List<Html>(), creases = List<Html>(), along = 0
  for section in sections {
    (x, y) = direction.point(along, 0)
    printed.push("""
      <g id="{section.name}" transform="translate({x} {y})">{section.printed}</g>
      """)
    along += section.breadth
    if section.crease is some(kind) { creases.push(crease(kind, direction, along, crease_length)) }
  }

  printed + creases
}

fn cut_out(left: Int, top: Int, content: [Html], corners: [(Int, Int)]) -> Html {
  """
    <g class="piece" transform="translate({left} {top})">{content}
    <polygon class="cut" points="{svg.points(corners)}" fill="none" stroke="{pencil}" stroke-width="2"/></g>
    """
}

fn printed_side(design: Design, panel: Panel) -> Html {
  shape = design.plan.shape
  if shape.joint(panel) is some(joint) and joint.side is :printed {
    return glue_patch(shape, panel, outline.corners(shape, [panel]))
  }

  var parts: List<Html> = [art.panel(design, panel)]
  for other in Panel.all {
    joint = shape.joint(other) else continue
    if joint.partner == panel and joint.partner_side is :printed {
      down = (shape.height_of(panel) - shape.height_of(other)) / 2
      parts.push(svg.moved(joint.at, down, glue_mark(shape, other)))
    }
  }

  if panel is :face {
    parts += outline.windows(design.plan).all().map(hole => crossed_out(hole))
  }

  Html.join(parts)
}

// The mark is a little smaller than the tab that covers it, so that none of it shows afterward.
fn glue_mark(shape: Shape, tab: Panel) -> Html {
  inset = 6
  (width, height) = (shape.width_of(tab), shape.height_of(tab))
  top = match tab {
    :left_tab | :right_tab => outline.tab_taper
    :probe => (height - fold.strut_height) / 2 + inset
    else => inset
  }

  (right, bottom) = (width - inset, height - top)
  glue_patch(shape, tab, [(inset, top), (right, top), (right, bottom), (inset, bottom)])
}

fn glue_patch(shape: Shape, tab: Panel, corners: [(Int, Int)]) -> Html {
  (x, y) = (shape.width_of(tab) / 2, shape.height_of(tab) / 2 + 16)
  """
    <g class="glue"><polygon points="{svg.points(corners)}" fill="{glue_color}"/>{svg.text(x, y, 46, pencil, tab.letter, :middle)}</g>
    """
}

// The line is faint, as it stays on the finished box. The tick beyond its end is cut away.
fn crease(kind: Fold, direction: Direction, along: Int, length: Int) -> Html {
  (start, end) = (direction.point(along, 0), direction.point(along, length))
  tick = match direction {
    :across => "M{along} {length + 6} v24"
    :down => "M{length + 6} {along} h24"
  }

  dashes = match kind {
    :mountain => "30 12 2 12"
    :valley => "16 14"
  }

  """
    <line class="{kind.name}" x1="{start.0}" y1="{start.1}" x2="{end.0}" y2="{end.1}" stroke="#7f8cc0" stroke-width="2" stroke-dasharray="{dashes}"/>
    {svg.stroke(tick, pencil, 2.0)}
    """
}

fn crossed_out(window: Window) -> Html {
  bounds = window.bounds
  (x, y) = (bounds.left + bounds.width() / 2, bounds.top + bounds.height() / 2)
  """
    <path class="window" d="{window.path}" fill="#ffffff" stroke="{pencil}" stroke-width="2"/>
    {svg.stroke("M{x - 20} {y - 20} l40 40 m0 -40 l-40 40", "#999999", 2.0)}
    """
}
