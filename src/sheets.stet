// The pages to print or cut: where each piece of card goes, and the words round it.
import markup
import ./card { Piece, box_piece, pencil, stand_piece }
import ./diagram
import ./fold { Panel }
import ./layout { Design }
import ./outline
import ./paper { Paper }
import ./stand { Part }
import ./svg

// Sheet 1 has just this piece. The machine's cuts are measured from it too.
const face_piece = Piece { first: :left_tab, left: paper.margin, top: paper.margin }

pub fn face_sheet(design: Design) -> Text {
  sheet(design, 1, "the face", [box_piece(design, face_piece)])
}

pub fn sky_sheet(design: Design) -> Text {
  piece = Piece { first: :left_wall, left: paper.margin + fold.tab_width, top: paper.margin }
  sheet(design, 2, "the sky", [box_piece(design, piece)])
}

pub fn probe_sheet(design: Design) -> Text {
  shape = design.plan.shape
  left = paper.margin + shape.depth + 100
  strut = Piece { first: :wall_foot, left, top: 260 }
  strut_end = left + strut.width(shape)
  probe_left = strut_end + 200
  sheet(design, 3, "the probe", [
    box_piece(design, Piece { first: :jacket, left: paper.margin, top: paper.margin }),
    svg.text(left - 100, paper.margin + 40, 36, pencil, "F: the jacket"),
    box_piece(design, strut),
    svg.text(left + fold.tab_width / 2, 245, 36, pencil, Panel.wall_foot.letter, :middle),
    svg.text(strut_end - fold.tab_width / 2, 245, 36, pencil, Panel.sky_foot.letter, :middle),
    svg.text((left + strut_end) / 2, 450, 36, pencil, "the strut", :middle),
    box_piece(design, Piece { first: :probe, left: probe_left, top: 180 }),
    svg.text(probe_left + fold.probe_size + 40, 330, 36, pencil, "E: the probe"),
    svg.moved(left, 620, box_instructions()),
    svg.moved(left + 140, 1800, diagram.box_from_above(shape)),
  ])
}

const box_steps: List<Text> = [
  "1. Print all four sheets on card at 100%, and check the 50 mm rule on each.",
  "2. Score the creases, each marked by a tick. Cut out the box's five pieces, and every crossed window.",
  "3. Bend each crease both ways. Leave dash-dot creases as mountains, and dashed as valleys.",
  "4. Lay the sky flat. Glue only the backs of the strut's ends to marks C and D, with its E upright.",
  "5. Glue the probe to mark E, with its dish to the right.",
  "6. Glue the jacket to the blank back of the sky's narrow wall, clear of the crease.",
  "7. Fold tabs A and B right under the face, and glue their printed sides.",
  "8. Lay the face on the sky, edge to edge, with A on A and B on B. Your message shows.",
  "9. When it's dry, ease the left and right edges together until the box stands square.",
  "The first time, reach in and lift the strut, so that it pops forward like a step.",
  "10. Make the stand, as sheet 4 says. It holds the open box square on a shelf.",
]

fn box_instructions() -> Html {
  var lines: List<Html> = [svg.text(0, 0, 56, pencil, "Last Message in Paper")]
  for i, step in box_steps { lines.push(svg.text(0, 90 + 62 * i, 38, pencil, step)) }
  Html.join(lines)
}

// A deep box's stand takes most of the sheet's height, and a shallow one's most of its width.
// Either leaves room for five lines below it, and for the diagram beside its base.
pub fn stand_sheet(design: Design) -> Text {
  shape = design.plan.shape
  right = paper.margin + stand.length(shape)
  var parts: List<Html> = [stand_piece(design, paper.margin, paper.margin)], top = paper.margin
  for part in Part.all {
    top += stand.width_of(shape, part)
    if not part.letter.is_empty() {
      parts.push(svg.text(right + 40, top - 27, 36, pencil, part.letter))
    }
  }

  for i, step in stand_steps {
    parts.push(svg.text(paper.margin, top + 62 + 49 * i, 36, pencil, step))
  }

  parts.push(svg.moved(right + 130, paper.margin + 260, diagram.stand_from_the_right(shape)))
  sheet(design, 4, "the stand", parts)
}

const stand_steps: List<Text> = [
  "1. Make the box first, as sheet 3 says. Then score the stand's five creases, each marked by a tick, and cut it out in one piece.",
  "2. Bend each crease both ways. Leave dash-dot creases as mountains, and dashed as valleys.",
  "3. Fold the base, which has the words, right under. Glue the back of G, the orange brim next to it, to the back of the base.",
  "4. Glue the back of H, the other brim, to the back of the base, exactly flush with its free edge. The floor rises like a step.",
  "5. When it's dry, lower the open box over the step, until it rests on both brims. To post it, lift the box off and fold the step flat.",
]

fn sheet(design: Design, number: Int, subject: Str, content: [Html]) -> Text {
  name = "{number} of 4: {subject}"
  baseline = design.paper.height - paper.margin - 10
  right = design.paper.width - paper.margin - 10
  var caption = "Sheet {name}. Print on {design.paper.title} card at 100%."
  if number < 4 { caption += " The box's stand is on sheet 4." }
  footer = [
    svg.text(paper.margin, baseline, 30, pencil, caption),
    svg.stroke("M{right - 500} {baseline - 20} v20 h500 v-20", pencil, 2.0),
    svg.text(right - 520, baseline, 30, pencil, "50 mm", :end),
  ]

  parts = [page_style(design.paper), Html.join(content), Html.join(footer)]
  svg.document("{design.text()} (sheet {name})", design.paper.width, design.paper.height, parts)
}

// Without this, a browser adds margins of its own and shrinks the sheet to fit them.
table page_style(size: Paper) -> Html {
  :a4      => "<style>@page \{ margin: 0; size: 297mm 210mm }</style>"
  :letter  => "<style>@page \{ margin: 0; size: 11in 8.5in }</style>"
  :a3      => "<style>@page \{ margin: 0; size: 420mm 297mm }</style>"
  :tabloid => "<style>@page \{ margin: 0; size: 17in 11in }</style>"
}

// A closed line, measured from a place on the sheet.
pub data Cut { left: Int, top: Int, path: Text }

// What's cut on sheet 1. The outline is last, so that the card is held while the windows are cut.
pub fn face_cuts(design: Design) -> List<Cut> {
  shape = design.plan.shape
  windows = outline.windows(design.plan)
  face_left = face_piece.left_of(shape, :face)
  holes = (windows.letters + [windows.porthole]).map(hole => {
    Cut { left: face_left, top: face_piece.top, path: hole.path }
  })

  edge = svg.polygon(face_piece.corners(shape))
  holes + [Cut { left: face_piece.left, top: face_piece.top, path: edge }]
}

// A cutting machine follows every line that it's given, so this page has no caption or rule.
pub fn cuts_page(design: Design) -> Text {
  lines = face_cuts(design).map(cut => {
    svg.moved(cut.left, cut.top, svg.stroke(cut.path, "#000000", 1.0))
  })

  svg.document("{design.text()} (the face's cuts)", design.paper.width, design.paper.height, lines)
}
