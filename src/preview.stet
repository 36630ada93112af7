// Pictures of the finished box, folded from the same panels that the sheets print.
import markup
import unicode
import ./art
import ./fold { Panel, Shape }
import ./layout { Design }
import ./outline
import ./plan
import ./rect { Rect }
import ./stand { Part }
import ./svg

const wall_color = "#efe6d4"
const caption_color = "#1c2a6b"
const border = 120

// A run tells its own pictures from the user's by this text in their first bytes. Every version has
// written it, and users still have those pictures, so the mark can't change to suit the code.
//
// Nothing writes it on purpose. It's just how the definition of the first panel comes out:
//   <defs><g id='panel5'>     from `panels`, since `far_to_near` begins with the sky, which is
//                             number 5 in `fold.Panel`
//   <clipPath id="sky-edge">  from `svg.clipped`, which `art.panel` calls with the panel's name
// A change to any of those, even to a quote mark, would make a run take its own new pictures for
// the user's, and refuse their folder. So would putting much more before the definitions.
pub const mark = `<defs><g id='panel5'><clipPath id="sky-edge">`
pub const mark_within = 4096

// What can be seen from the front or the right, in the order that it's painted. The sky has to be
// first, to make `mark`.
const far_to_near: List<Panel> = [
  :sky,
  :left_wall,
  :sky_foot,
  :wall_foot,
  :riser,
  :deck,
  :probe,
  :right_wall,
  :face,
]

// The pictures stack the panels as the card does. All that they leave out is the two tabs and the
// jacket, which are hidden from the front.
pub proof fn panels_are_painted_in_order(i: Size, j: Size, panel: Panel) {
  require i < j < far_to_near.size
  claim fold.layer(far_to_near[i]) >= fold.layer(far_to_near[j])
  claim far_to_near.has(panel) or panel is :left_tab | :right_tab | :jacket
}

// What can be seen of the stand from above. The box hides the rest.
const stand_far_to_near: List<Part> = [:floor, :front_riser, :front_brim]

// The sky's offset, and how far to the right and above the eye is, in radians.
data View { offset: Int, yaw: F64 = 0.0, pitch: F64 = 0.0, has_stand: Bool = false }

// Five moments of the opening, seen straight on, and then the open box on its stand, from above.
pub fn stages(design: Design) -> Text {
  shape = design.plan.shape
  var frames: List<(View, Text)> = [(View { offset: shape.depth }, "Flat: {design.text()}")]
  for offset in offsets_on_the_way(design) {
    frames.push((View { offset }, "Opening: {still_heard(design, offset)}"))
  }

  frames.push((View { offset: 0 }, "Open"))
  frames.push(
    (View { offset: 0, yaw: 0.09, pitch: 0.5, has_stand: true }, "Open, from above, on its stand")
  )

  (width, height) = (shape.width + shape.depth + border, shape.height + 3 * border)
  page = Rect.at(0, 0, 3 * width + border, 2 * height + border)
  var parts: List<Html> = [svg.fill(page, wall_color), panels(design, stand_far_to_near)]
  for i, (view, caption) in frames {
    baseline = shape.height + (if view.has_stand { 260 } else { 210 })  // This clears the brim.
    size = caption_size(caption, shape.width + view.offset)
    label = svg.text(0, baseline, size, caption_color, caption)
    parts.push(
      svg.moved(border + i % 3 * width, border + i / 3 * height, "{box(shape, view)}{label}")
    )
  }

  svg.picture(design.text(), page.width(), page.height(), parts)
}

// A caption is made smaller if it could otherwise be wider than its picture.
fn caption_size(caption: Str, room: Int) -> Int {
  width = unicode.nfd(caption).char_list().sum(character => most_width(character))
  if width <= room { 100 } else { 100 * room / width }
}

// The viewer chooses the font. At a size of 100, no common one has a character wider than this.
table most_width(character: Char) -> Int {
  '\u{300}'..='\u{36f}'    => 0  // An accent.
  ' '                      => 36
  'M' or 'W' or 'm' or 'w' => 100
  'a'..='z'                => 65
  '♥' or '❤'               => 130  // It may be drawn as an emoji.
  else                     => 80
}

// Three moments between flat and open, with some of the message still showing in each.
fn offsets_on_the_way(design: Design) -> List<Int> {
  slots = design.plan.slots
  silence = plan.last_glimpse(slots[0])
  if slots.size < 3 {
    return [3, 2, 1].map(quarters => silence + (design.plan.shape.depth - silence) * quarters / 4)
  }

  pause = plan.last_glimpse(slots[1]) - silence
  [2, 1, 0].map(thirds => {
    // The letter after this one has just gone.
    last = slots[slots.size * thirds / 3]
    plan.last_glimpse(last) + min(last.ink.width() / 2, pause)
  })
}

// The part of the message that's still in its windows.
fn still_heard(design: Design, offset: Int) -> Text {
  var heard = "", at = 0
  for word in design.plan.words {
    for glyph in word {
      if offset > plan.last_glimpse(design.plan.slots[at]) { heard += glyph.text }
      at += 1
    }

    heard += " "
  }

  heard.trim()
}

// The box seen straight on, opening and shutting for ever.
pub fn animation(design: Design) -> Text {
  shape = design.plan.shape
  page = Rect.at(0, 0, shape.width + shape.depth + 2 * border, shape.height + 2 * border)
  var moving = List<Html>()
  for panel in far_to_near {
    stance = shape.stance(panel)
    var drawn: Html = "<use href='#panel{Int(panel)}'/>"
    if stance.heading is :back { drawn = turning(drawn) }
    if stance.start.deep > 0 { drawn = sliding(stance.start.deep, drawn) }
    moving.push(svg.moved(stance.start.across, top_of(shape, panel), drawn))
  }

  parts = [
    svg.fill(page, wall_color),
    panels(design, []),
    svg.moved(border, border, Html.join(moving)),
  ]
  svg.picture(design.text(), page.width(), page.height(), parts)
}

fn turning(content: Html) -> Html {
  motion: Html = """
    <animateTransform attributeName="transform" type="scale" values="1 1;1 1;0 1;0 1;1 1" keyTimes="0;.12;.7;.86;1" dur="16s" repeatCount="indefinite"/>
    """
  "<g>{motion}{content}</g>"
}

// Html takes no data in an animation's values, so this slides by 1 in a space stretched to suit.
fn sliding(distance: Int, content: Html) -> Html {
  motion: Html = """
    <animateTransform attributeName="transform" type="translate" values="1 0;1 0;0 0;0 0;1 0" keyTimes="0;.12;.7;.86;1" dur="16s" repeatCount="indefinite"/>
    """
  shrink = "{1.0 / F64(distance)}"
  shrunk: Html = "<g transform='scale({shrink} 1)'>{content}</g>"
  "<g transform='scale({distance} 1)'><g transform='translate(1 0)'>{motion}{shrunk}</g></g>"
}

// Defines each panel as it is once it's been cut out, and these parts of the stand. The start of
// this is `mark`, so keep the tags exactly as they are, single quotes and all.
fn panels(design: Design, stand_parts: [Part]) -> Html {
  var defined = List<Html>()
  for panel in far_to_near {
    printed = art.panel(design, panel)
    cut = if panel is :face {
      svg.clipped("windows", pierced_face(design), printed)
    } else {
      printed
    }

    defined.push("<g id='panel{Int(panel)}'>{cut}</g>")
  }

  for part in stand_parts {
    defined.push("<g id='stand{Int(part)}'>{art.stand_part(design, part)}</g>")
  }

  "<defs>{defined}</defs>"
}

fn pierced_face(design: Design) -> Text {
  edge = svg.polygon(outline.corners(design.plan.shape, [:face]))
  "{edge} {outline.joined(outline.windows(design.plan).all())}"
}

fn top_of(shape: Shape, panel: Panel) -> Int { (shape.height - shape.height_of(panel)) / 2 }

// Where a step across the face and along a wall takes the eye, to the right and down.
fn View.project(self, shape: Shape, across: Int, deep: Int) -> (F64, F64) {
  lean = F64(@offset) / F64(shape.depth)
  x = F64(across) + F64(deep) * lean
  z = F64(deep) * (1.0 - lean * lean).sqrt()
  (x * @yaw.cos() + z * @yaw.sin(), (x * @yaw.sin() - z * @yaw.cos()) * @pitch.sin())
}

// Leaves room above the face for what's behind it.
fn View.headroom(self, shape: Shape) -> F64 { F64(shape.depth - border) * @pitch.sin() }

fn matrix(numbers: [F64]) -> Text { numbers.map(number => "{number.round_to(5)}").join(" ") }

fn box(shape: Shape, view: View) -> Html {
  headroom = view.headroom(shape)
  var placed = List<Html>()
  for panel in far_to_near {
    stance = shape.stance(panel)
    (x, y) = view.project(shape, stance.start.across, stance.start.deep)
    (run, fall) = view.project(shape, stance.heading.across, stance.heading.deep)
    if run < 0.001 { continue }  // It's seen edge on.
    upright = view.pitch.cos()
    numbers = [run, fall, 0.0, upright, x, y + F64(top_of(shape, panel)) * upright + headroom]
    placed.push("<use href='#panel{Int(panel)}' transform='matrix({matrix(numbers)})'/>")

    // The stand hides the foot of the sky and the left wall, and is behind or below all the rest.
    if view.has_stand and panel is :left_wall { placed.push(stand_in_place(shape, view)) }
  }

  Html.join(placed)
}

// The floor is in the middle of the box, and the brims are level with its bottom edge.
fn stand_in_place(shape: Shape, view: View) -> Html {
  left = (shape.width - stand.length(shape)) / 2
  front = (shape.depth - stand.width_of(shape, :floor)) / 2
  upright = view.pitch.cos()
  (run, fall) = view.project(shape, 1, 0)
  var placed = List<Html>()
  for part in stand_far_to_near {
    stance = stand.stance(shape, part)
    (x, y) = view.project(shape, left, front + stance.deep)
    (drift, drop) = view.project(shape, 0, stance.heading.deep)
    down = y + F64(shape.height - stance.high) * upright + view.headroom(shape)
    numbers = [run, fall, drift, drop - F64(stance.heading.high) * upright, x, down]
    placed.push("<use href='#stand{Int(part)}' transform='matrix({matrix(numbers)})'/>")
  }

  Html.join(placed)
}
