// The four sheets to print, with their cuts, creases and glue marks, and sheet 1's cuts alone.
import markup
import ./art
import ./cloth
import ./fold { Fold, Panel, Shape }
import ./layout { Design }
import ./outline { Window }
import ./paper { Paper }
import ./rect { Rect }
import ./stand { Part }
import ./svg

const pencil = "#222222"
const glue_color = "#ece7dc"

// Sheet 1 has just this piece. The machine's cuts are measured from it too.
const face_piece = Piece { first: :left_tab, left: paper.margin, top: paper.margin }

pub fn face(design: Design) -> Text {
  sheet(design, 1, "the face", [box_piece(design, face_piece)])
}

// A closed line, measured from a place on the sheet.
pub data Cut { left: Int, top: Int, path: Text }

// What's cut on sheet 1. The outline is last, so that the card is held while the windows are cut.
pub fn face_cuts(design: Design) -> List<Cut> {
  shape = design.plan.shape
  windows = outline.windows(design.plan)
  face_left = face_piece.left_of(shape, :face)
  holes = (windows.letters + [windows.porthole]).map(hole => {
    Cut { left: face_left, top: face_piece.top, path: hole.path }
  })

  edge = svg.polygon(face_piece.corners(shape))
  holes + [Cut { left: face_piece.left, top: face_piece.top, path: edge }]
}

// A cutting machine follows every line that it's given, so this page has no caption or rule.
pub fn for_a_machine(design: Design) -> Text {
  lines = face_cuts(design).map(cut => {
    svg.moved(cut.left, cut.top, svg.stroke(cut.path, "#000000", 1.0))
  })

  svg.document("{design.text()} (the face's cuts)", design.paper.width, design.paper.height, lines)
}

pub fn sky(design: Design) -> Text {
  piece = Piece { first: :left_wall, left: paper.margin + fold.tab_width, top: paper.margin }
  sheet(design, 2, "the sky", [box_piece(design, piece)])
}

pub fn probe(design: Design) -> Text {
  shape = design.plan.shape
  left = paper.margin + shape.depth + 100
  strut = Piece { first: :wall_foot, left, top: 260 }
  strut_end = left + strut.width(shape)
  probe_left = strut_end + 200
  sheet(design, 3, "the probe", [
    box_piece(design, Piece { first: :jacket, left: paper.margin, top: paper.margin }),
    svg.text(left - 100, paper.margin + 40, 36, pencil, "F: the jacket"),
    box_piece(design, strut),
    svg.text(left + fold.tab_width / 2, 245, 36, pencil, Panel.wall_foot.letter, :middle),
    svg.text(strut_end - fold.tab_width / 2, 245, 36, pencil, Panel.sky_foot.letter, :middle),
    svg.text((left + strut_end) / 2, 450, 36, pencil, "the strut", :middle),
    box_piece(design, Piece { first: :probe, left: probe_left, top: 180 }),
    svg.text(probe_left + fold.probe_size + 40, 330, 36, pencil, "E: the probe"),
    svg.moved(left, 620, instructions()),
    svg.moved(left + 140, 1800, from_above(shape)),
  ])
}

const steps: List<Text> = [
  "1. Print all four sheets on card at 100%, and check the 50 mm rule on each.",
  "2. Score the creases, each marked by a tick. Cut out the box's five pieces, and every crossed window.",
  "3. Bend each crease both ways. Leave dash-dot creases as mountains, and dashed as valleys.",
  "4. Lay the sky flat. Glue only the backs of the strut's ends to marks C and D, with its E upright.",
  "5. Glue the probe to mark E, with its dish to the right.",
  "6. Glue the jacket to the blank back of the sky's narrow wall, clear of the crease.",
  "7. Fold tabs A and B right under the face, and glue their printed sides.",
  "8. Lay the face on the sky, edge to edge, with A on A and B on B. Your message shows.",
  "9. When it's dry, ease the left and right edges together until the box stands square.",
  "The first time, reach in and lift the strut, so that it pops forward like a step.",
  "10. Make the stand, as sheet 4 says. It holds the open box square on a shelf.",
]

fn instructions() -> Html {
  var lines: List<Html> = [svg.text(0, 0, 56, pencil, "Last Message in Paper")]
  for i, step in steps { lines.push(svg.text(0, 90 + 62 * i, 38, pencil, step)) }
  Html.join(lines)
}

// The box half open, at half size, with the left end of its face at the origin.
fn from_above(shape: Shape) -> Html {
  var parts = List<Html>()
  for panel in Panel.all {
    stance = shape.stance(panel)
    width = shape.width_of(panel)
    ends = [0, width].map(along => {
      across = stance.start.across + stance.heading.across * along
      deep = stance.start.deep + stance.heading.deep * along
      (across / 2 + deep * 3 / 10, -deep * 4 / 10)
    })

    is_glued = not panel.letter.is_empty() and panel is not :jacket
    parts.push(svg.stroke("M{svg.points(ends)}", pencil, if is_glued { 11.0 } else { 3.0 }))
    if not is_glued { continue }
    (dx, dy) = match panel {
      :left_tab | :wall_foot => (-40, 0)
      :probe => (0, 46)
      else => (0, -18)
    }

    (x, y) = ((ends[0].0 + ends[1].0) / 2, (ends[0].1 + ends[1].1) / 2)
    parts.push(svg.text(x + dx, y + dy, 36, pencil, panel.letter, :middle))
  }

  parts.push(
    svg.text(
      shape.width / 4,
      56,
      36,
      pencil,
      "the face, with the box half open and seen from above",
      :middle,
    )
  )
  Html.join(parts)
}

// A deep box's stand takes most of the sheet's height, and a shallow one's most of its width.
// Either leaves room for five lines below it, and for the diagram beside its base.
pub fn the_stand(design: Design) -> Text {
  shape = design.plan.shape
  right = paper.margin + stand.length(shape)
  var parts: List<Html> = [stand_piece(design, paper.margin, paper.margin)], top = paper.margin
  for part in Part.all {
    top += stand.width_of(shape, part)
    if not part.letter.is_empty() {
      parts.push(svg.text(right + 40, top - 27, 36, pencil, part.letter))
    }
  }

  for i, step in stand_steps {
    parts.push(svg.text(paper.margin, top + 62 + 49 * i, 36, pencil, step))
  }

  parts.push(svg.moved(right + 130, paper.margin + 260, on_its_stand(shape)))
  sheet(design, 4, "the stand", parts)
}

const stand_steps: List<Text> = [
  "1. Make the box first, as sheet 3 says. Then score the stand's five creases, each marked by a tick, and cut it out in one piece.",
  "2. Bend each crease both ways. Leave dash-dot creases as mountains, and dashed as valleys.",
  "3. Fold the base, which has the words, right under. Glue the back of G, the orange brim next to it, to the back of the base.",
  "4. Glue the back of H, the other brim, to the back of the base, exactly flush with its free edge. The floor rises like a step.",
  "5. When it's dry, lower the open box over the step, until it rests on both brims. To post it, lift the box off and fold the step flat.",
]

// The stand and the bottom of the box, seen from the right, with the foot of the step at the
// origin. It's drawn for a box of the least depth, and a little smaller than life.
fn on_its_stand(shape: Shape) -> Html {
  model = Shape { ..shape, depth: fold.min_depth }
  var parts = List<Html>()
  for part in Part.all {
    stance = stand.stance(model, part)
    layer = if part is :base { 8 } else { 0 }
    ends = [0, stand.width_of(model, part)].map(along => {
      deep = stance.deep + stance.heading.deep * along
      high = stance.high + stance.heading.high * along
      (deep * 9 / 10, layer - high * 9 / 10)
    })

    is_glued = not part.letter.is_empty()
    parts.push(svg.stroke("M{svg.points(ends)}", pencil, if is_glued { 11.0 } else { 3.0 }))
    if is_glued {
      x = (ends[0].0 + ends[1].0) / 2
      parts.push(svg.text(x + 10 * x.sign(), -18, 36, pencil, part.letter, :middle))
    }
  }

  floor = stand.width_of(model, :floor) * 9 / 10
  for (x, name) in [(-12, "face"), (floor + 12, "sky")] {
    parts.push(svg.stroke("M{x} -8 V-190", cloth.orange, 5.0))
    parts.push(svg.text(x, -208, 36, pencil, name, :middle))
  }

  for (y, size, label) in [
    (-86, 36, "floor"),
    (46, 36, "base"),
    (96, 30, "in place, seen from the right"),
  ] {
    parts.push(svg.text(floor / 2, y, size, pencil, label, :middle))
  }

  Html.join(parts)
}

fn sheet(design: Design, number: Int, subject: Str, content: [Html]) -> Text {
  name = "{number} of 4: {subject}"
  baseline = design.paper.height - paper.margin - 10
  right = design.paper.width - paper.margin - 10
  var caption = "Sheet {name}. Print on {design.paper.title} card at 100%."
  if number < 4 { caption += " The box's stand is on sheet 4." }
  footer = [
    svg.text(paper.margin, baseline, 30, pencil, caption),
    svg.stroke("M{right - 500} {baseline - 20} v20 h500 v-20", pencil, 2.0),
    svg.text(right - 520, baseline, 30, pencil, "50 mm", :end),
  ]

  parts = [page_style(design.paper), Html.join(content), Html.join(footer)]
  svg.document("{design.text()} (sheet {name})", design.paper.width, design.paper.height, parts)
}

// Without this, a browser adds margins of its own and shrinks the sheet to fit them.
table page_style(size: Paper) -> Html {
  :a4      => "<style>@page \{ margin: 0; size: 297mm 210mm }</style>"
  :letter  => "<style>@page \{ margin: 0; size: 11in 8.5in }</style>"
  :a3      => "<style>@page \{ margin: 0; size: 420mm 297mm }</style>"
  :tabloid => "<style>@page \{ margin: 0; size: 17in 11in }</style>"
}

// One of the box's five pieces: its first panel, and where its top left corner is on its sheet.
data Piece { first: Panel, left: Int, top: Int }

// These run from left to right.
fn Piece.panels(self) -> List<Panel> {
  var panels: List<Panel> = [@first]
  while fold.crease_after(panels[panels.size - 1]) is some((_, next)) { panels.push(next) }
  panels
}

fn Piece.width(self, shape: Shape) -> Int { @panels().sum(panel => shape.width_of(panel)) }

// The outline, measured from the piece's own corner.
fn Piece.corners(self, shape: Shape) -> List<(Int, Int)> { outline.corners(shape, @panels()) }

// Where one of its panels begins on the sheet.
fn Piece.left_of(self, shape: Shape, panel: Panel) -> Int {
  panels = @panels()
  position = panels.find(panel) else panic("the piece has this panel")
  @left + panels[..position].sum(earlier => shape.width_of(earlier))
}

fn box_piece(design: Design, piece: Piece) -> Html {
  // Every piece is 7 mm from the paper's edges, and leaves 10 mm more for the caption below it.
  proved require piece.left >= 70 and piece.top >= 70
  proved require piece.left + piece.width(design.plan.shape) <= design.paper.width - 70
  proved require piece.top + design.plan.shape.height_of(piece.first) <= design.paper.height - 170

  shape = design.plan.shape
  sections = piece.panels().map(panel => Section {
    name: panel.name,
    breadth: shape.width_of(panel),
    printed: printed_side(design, panel),
    crease: fold.crease_after(panel)?.0,
  })

  content = strip(sections, :across, shape.height_of(piece.first))
  cut_out(piece.left, piece.top, content, piece.corners(shape))
}

// The stand's parts run down the sheet, as they're too long to stand side by side.
fn stand_piece(design: Design, left: Int, top: Int) -> Html {
  // It keeps the other pieces' margins, and leaves 24 mm more below it and 47 mm beside it.
  proved require left >= 70 and top >= 70
  proved require left + stand.length(design.plan.shape) <= design.paper.width - 540
  proved require top + Part.all.sum(part => stand.width_of(design.plan.shape, part))
    <= design.paper.height - 410

  shape = design.plan.shape
  sections = Part.all.map(part => Section {
    name: part.name,
    breadth: stand.width_of(shape, part),
    printed: art.stand_part(design, part),
    crease: stand.crease_after(part)?.0,
  })

  // Without a dark ground, the paper shows between two parts as a hairline, which hides the dashes.
  whole = Rect.at(0, 0, stand.length(shape), sections.sum(section => section.breadth))
  content = [svg.fill(whole, cloth.night)] + strip(sections, :down, whole.width())
  cut_out(left, top, content, whole.corners())
}

// A panel of the box or a part of the stand, with the crease between it and the next.
data Section { name: Literal, breadth: Int, printed: Html, crease: Fold? }

// The way that a piece's sections follow each other on the sheet.
type Direction = across | down

fn Direction.point(self, along: Int, aside: Int) -> (Int, Int) {
  match self {
    :across => (along, aside)
    :down => (aside, along)
  }
}

// Prints the sections edge to edge, and then their creases over them.
fn strip(sections: [Section], direction: Direction, crease_length: Int) -> List<Html> {
  var printed = List<Html>(), creases = List<Html>(), along = 0
  for section in sections {
    (x, y) = direction.point(along, 0)
    printed.push("""
      <g id="{section.name}" transform="translate({x} {y})">{section.printed}</g>
      """)
    along += section.breadth
    if section.crease is some(kind) { creases.push(crease(kind, direction, along, crease_length)) }
  }

  printed + creases
}

fn cut_out(left: Int, top: Int, content: [Html], corners: [(Int, Int)]) -> Html {
  """
    <g class="piece" transform="translate({left} {top})">{content}
    <polygon class="cut" points="{svg.points(corners)}" fill="none" stroke="{pencil}" stroke-width="2"/></g>
    """
}

fn printed_side(design: Design, panel: Panel) -> Html {
  shape = design.plan.shape
  if shape.joint(panel) is some(joint) and joint.side is :printed {
    return glue_patch(shape, panel, outline.corners(shape, [panel]))
  }

  var parts: List<Html> = [art.panel(design, panel)]
  for other in Panel.all {
    joint = shape.joint(other) else continue
    if joint.partner == panel and joint.partner_side is :printed {
      down = (shape.height_of(panel) - shape.height_of(other)) / 2
      parts.push(svg.moved(joint.at, down, glue_mark(shape, other)))
    }
  }

  if panel is :face {
    parts += outline.windows(design.plan).all().map(hole => crossed_out(hole))
  }

  Html.join(parts)
}

// The mark is a little smaller than the tab that covers it, so that none of it shows afterward.
fn glue_mark(shape: Shape, tab: Panel) -> Html {
  inset = 6
  (width, height) = (shape.width_of(tab), shape.height_of(tab))
  top = match tab {
    :left_tab | :right_tab => outline.tab_taper
    :probe => (height - fold.strut_height) / 2 + inset
    else => inset
  }

  (right, bottom) = (width - inset, height - top)
  glue_patch(shape, tab, [(inset, top), (right, top), (right, bottom), (inset, bottom)])
}

fn glue_patch(shape: Shape, tab: Panel, corners: [(Int, Int)]) -> Html {
  (x, y) = (shape.width_of(tab) / 2, shape.height_of(tab) / 2 + 16)
  """
    <g class="glue"><polygon points="{svg.points(corners)}" fill="{glue_color}"/>{svg.text(x, y, 46, pencil, tab.letter, :middle)}</g>
    """
}

// The line is faint, as it stays on the finished box. The tick beyond its end is cut away.
fn crease(kind: Fold, direction: Direction, along: Int, length: Int) -> Html {
  (start, end) = (direction.point(along, 0), direction.point(along, length))
  tick = match direction {
    :across => "M{along} {length + 6} v24"
    :down => "M{length + 6} {along} h24"
  }

  dashes = match kind {
    :mountain => "30 12 2 12"
    :valley => "16 14"
  }

  """
    <line class="{kind.name}" x1="{start.0}" y1="{start.1}" x2="{end.0}" y2="{end.1}" stroke="#7f8cc0" stroke-width="2" stroke-dasharray="{dashes}"/>
    {svg.stroke(tick, pencil, 2.0)}
    """
}

fn crossed_out(window: Window) -> Html {
  bounds = window.bounds
  (x, y) = (bounds.left + bounds.width() / 2, bounds.top + bounds.height() / 2)
  """
    <path class="window" d="{window.path}" fill="#ffffff" stroke="{pencil}" stroke-width="2"/>
    {svg.stroke("M{x - 20} {y - 20} l40 40 m0 -40 l-40 40", "#999999", 2.0)}
    """
}
