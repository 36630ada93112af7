// What's printed on each panel, and each part of the stand, measured from its top left corner.
import markup
import random { Rng }
import ./cloth { Star, Trim, blue, cream, indigo, night, ochre, orange }
import ./fold { Panel }
import ./font { Glyph, Point, Step }
import ./layout { Design }
import ./message
import ./outline
import ./plan
import ./rect { Rect }
import ./stand { Part }
import ./svg

pub fn panel(design: Design, which: Panel) -> Html {
  shape = design.plan.shape
  area = Rect.at(0, 0, shape.width_of(which), shape.height_of(which))
  var rng = random.stream(seed(design), Int(which))
  art = match which {
    :face => face(edit rng, design, area)
    :sky => sky(edit rng, design, area)
    :right_wall | :jacket => border(edit rng, area)
    :left_wall | :wall_foot | :deck | :riser | :sky_foot => darkness(edit rng, area, [])
    :probe => probe(edit rng, area)
    :left_tab | :right_tab => Html.join([])
  }

  // The sky has to begin with this clip, under this name, to make `preview.mark`.
  svg.clipped(which.name, svg.polygon(outline.corners(shape, [which])), art)
}

pub fn stand_part(design: Design, which: Part) -> Html {
  shape = design.plan.shape
  area = Rect.at(0, 0, stand.length(shape), stand.width_of(shape, which))
  var rng = random.stream(seed(design), Panel.all.size + Int(which))
  art = match which {
    :base => underside(area)
    :back_brim | :front_brim => hem(edit rng, area)
    :back_riser | :front_riser => darkness(edit rng, area, [])
    :floor => starry_floor(edit rng, area)
  }

  svg.clipped(which.name, svg.polygon(area.corners()), art)
}

// Each message has a cloth of its own, which is the same every time.
fn seed(design: Design) -> Int {
  var hash = 0
  for byte in design.text().bytes { hash = hash *% 1_000_003 +% Int(byte) }
  hash
}

fn middle(area: Rect) -> Point {
  Point { x: F64(area.left + area.right) / 2.0, y: F64(area.top + area.bottom) / 2.0 }
}

// Each word has a band of crackled orange, and quieter rings fill the indigo between them.
fn face(edit rng: Rng, design: Design, area: Rect) -> Html {
  (x, y) = plan.beacon(design.plan.shape)
  centre = Point { x: F64(x), y: F64(y) }
  half_band = F64(8 * design.unit + 26)
  var bands = List<Html>(), trims = List<Html>(), from = F64(plan.porthole_radius) + 70.0
  for ring in design.rings {
    radius = F64(ring.radius)
    bands.push(svg.ring(centre, radius + 3.0, ochre, 2.0 * half_band + 36.0))
    bands.push(svg.ring(centre, radius, orange, 2.0 * half_band))
    for edge in [radius - half_band, radius + half_band] {
      trims.push(svg.ring(centre, edge, indigo, 5.0))
    }

    trims.push(quiet_rings(edit rng, centre, from, radius - half_band - 24.0))
    from = radius + half_band + 30.0
  }

  trims.push(quiet_rings(edit rng, centre, from, F64(area.right - x).hypot(F64(y))))
  Html.join([
    svg.fill(area, indigo),
    Html.join(bands),
    cloth.crackle(edit rng, area),
    Html.join(trims),
    printed_stars(edit rng, design, area),
    window_frames(outline.windows(design.plan)),
  ])
}

const patterned: List<Trim> = [:beads, :teeth, :morse, :scallops, :ripples, :seeds]

// Broad rings of starlight alternate with pairs of patterned ones.
fn quiet_rings(edit rng: Rng, centre: Point, from: F64, to: F64) -> Html {
  count = ((to - from) / 62.0).round().to_int() else panic("a face has a finite size")
  first = rng.below(patterned.size)
  kinds = List.filled_by(count, i => {
    if i % 3 == 1 { Trim.starlight } else { patterned[(first + i - (i + 1) / 3) % patterned.size] }
  })

  shares = kinds.map(kind => if kind is :starlight { 2.0 } else { 1.0 })
  var rings = List<Html>(), inner = from
  for i, kind in kinds {
    breadth = (to - from) * shares[i] / shares.sum()
    rings.push(cloth.trim(edit rng, kind, centre, inner + breadth / 2.0, breadth))
    inner += breadth
  }

  Html.join(rings)
}

// A few medallions lie over the rings, wherever they're well clear of the words.
fn printed_stars(edit rng: Rng, design: Design, area: Rect) -> Html {
  (x, y) = plan.beacon(design.plan.shape)
  var taken = design.plan.slots.map(slot => slot.window.grown(90)), stars = List<Html>()
  taken.push(plan.porthole(design.plan.shape).grown(110))
  for _ in 0..150 {
    radius = rng.between(50, 95)
    place = square_in(edit rng, area.grown(-30), 2 * radius)
    distance = (middle(place).x - F64(x)).hypot(middle(place).y - F64(y))
    is_on_band = design.rings.any(ring => {
      (distance - F64(ring.radius)).abs() < F64(8 * design.unit + 50 + radius)
    })

    if is_on_band or taken.any(other => other.overlaps(place)) { continue }
    taken.push(place.grown(230))
    stars.push(cloth.medallion(edit rng, nth_star(stars.size), middle(place), F64(radius)))
  }

  Html.join(stars)
}

fn square_in(edit rng: Rng, area: Rect, side: Int) -> Rect {
  left = area.left + rng.below(area.width() - side + 1)
  Rect.at(left, area.top + rng.below(area.height() - side + 1), side, side)
}

fn nth_star(n: Int) -> Star { Star.all[n % Star.all.size] }

fn window_frames(windows: outline.Windows) -> Html {
  porthole = windows.porthole.path
  letters = outline.joined(windows.letters)
  Html.join([
    svg.stroke(porthole, indigo, 136.0),
    svg.stroke(porthole, ochre, 112.0),
    svg.stroke(porthole, indigo, 92.0),
    svg.stroke(porthole, orange, 76.0),
    svg.stroke(porthole, cream, 16.0),
    svg.stroke(letters, indigo, 30.0),
    svg.stroke(letters, ochre, 15.0),
  ])
}

// The night, with specks of far-off stars everywhere but on `clear`.
fn darkness(edit rng: Rng, area: Rect, clear: [Rect]) -> Html {
  var layers: List<Html> = [svg.fill(area, night)]
  for (spacing, color, width) in [(38, blue, 4.0), (75, blue, 7.0), (120, ochre, 4.5)] {
    var specks = List<Point>()
    for _ in 0..area.width() * area.height() / (spacing * spacing) {
      speck = square_in(edit rng, area, 8)
      if not clear.any(other => other.overlaps(speck)) { specks.push(middle(speck)) }
    }

    layers.push(cloth.dots(specks, color, width))
  }

  Html.join(layers)
}

// Besides each letter's own star, smaller ones fill the long windows and the rest of the sky.
fn sky(edit rng: Rng, design: Design, area: Rect) -> Html {
  (shape, slots) = (design.plan.shape, design.plan.slots)
  var stars = slots.map(slot => slot.star)
  var taken = stars.map(star => star.grown(8)) + slots.map(slot => slot.ink.grown(5 * design.unit))

  // The strut and the right tab would cover part of a star.
  taken.push(Rect.at(0, (shape.height - fold.probe_size) / 2, fold.strut_reach, fold.probe_size))
  taken.push(Rect { ..area, left: area.right - fold.tab_width })

  openings = slots.map(slot => slot.window) + [plan.porthole(shape)]
  var places = List<Rect>()
  for slot in slots {
    for _ in 0..6 {
      side = rng.between(6 * design.unit, 10 * design.unit)
      places.push(square_in(edit rng, slot.window.grown(-10), side))
    }
  }

  for _ in 0..40 {
    places.push(square_in(edit rng, plan.porthole(shape).grown(-60), rng.between(40, 90)))
  }

  for _ in 0..200 { places.push(square_in(edit rng, area, rng.between(40, 130))) }
  for place in places {
    is_cut_off = openings.any(window => window.overlaps(place) and not window.contains(place))
    if is_cut_off or taken.any(other => other.overlaps(place)) { continue }
    if not plan.is_covered_when_flat(shape, slots, place) { continue }
    stars.push(place)
    taken.push(place.grown(14))
  }

  var parts: List<Html> = [darkness(edit rng, area, slots.map(slot => slot.ink.grown(20)) + stars)]
  for i, place in stars {
    star = cloth.star(nth_star(i), middle(place), F64(place.width()) / 2.0)
    parts.push("<g class='star'>{star}</g>")
  }

  Html.join(parts + slots.map(slot => letter(slot.glyph, slot.ink)))
}

// The outside of a wall: a column of medallions on crackled orange.
fn border(edit rng: Rng, area: Rect) -> Html {
  width = F64(area.width())
  var parts: List<Html> = [
    svg.fill(area, ochre),
    svg.fill(Rect { ..area, left: 34, right: area.right - 34 }, orange),
    cloth.crackle(edit rng, area),
  ]
  for x in [34, area.right - 34] { parts.push(svg.stroke("M{x} 0 V{area.bottom}", indigo, 8.0)) }

  count = area.height() / area.width()
  pitch = F64(area.height()) / F64(count)
  for i in 0..count {
    centre = Point { x: width / 2.0, y: pitch * (F64(i) + 0.5) }
    parts.push(cloth.medallion(edit rng, nth_star(i), centre, width / 2.0 - 56.0))
  }

  for i in 0..=count {
    centre = Point { x: width / 2.0, y: pitch * F64(i) }
    parts.push(
      cloth.dots(
        [centre] + [-1.0, 1.0].map(side => Point { ..centre, x: centre.x + side * width / 5.0 }),
        indigo,
        30.0,
      )
    )
  }

  Html.join(parts)
}

// A drum with two solar wings, whose dish looks back toward the message.
fn probe(edit rng: Rng, area: Rect) -> Html {
  Html.join([
    svg.fill(area, night),
    svg.stroke("M90 60 V220 M150 140 H262", cream, 9.0),
    svg.shape("M46 6 H134 V74 H46 Z M46 206 H134 V274 H46 Z", ochre),
    svg.shape("M53 13 H127 V67 H53 Z M53 213 H127 V267 H53 Z", blue),
    svg.stroke(
      "M78 13 V67 M102 13 V67 M53 40 H127 M78 213 V267 M102 213 V267 M53 240 H127",
      ochre,
      3.0,
    ),
    svg.shape("M6 104 L40 122 V158 L6 176 Z", ochre),
    svg.clipped("drum", "M36 108 L56 88 H144 L168 112 V168 L144 192 H56 L36 172 Z", Html.join([
      svg.fill(area, orange),
      cloth.crackle(edit rng, area),
    ])),
    cloth.medallion(edit rng, :five, Point { x: 100.0, y: 140.0 }, 40.0),
    svg.shape("M242 38 Q110 140 242 242 Q200 140 242 38 Z", cream),
    svg.stroke("M224 76 Q172 140 224 204", ochre, 6.0),
    svg.stroke("M240 46 L264 140 L240 234", ochre, 3.5),
    cloth.dots([Point { x: 264.0, y: 140.0 }], orange, 22.0),
  ])
}

fn starry_floor(edit rng: Rng, area: Rect) -> Html {
  var places = List<Rect>()
  for _ in 0..area.width() * area.height() / 20_000 {
    place = square_in(edit rng, area.grown(-10), rng.between(40, 110))
    if not places.any(other => other.grown(30).overlaps(place)) { places.push(place) }
  }

  var parts: List<Html> = [darkness(edit rng, area, places)]
  for i, place in places {
    parts.push(cloth.star(nth_star(i), middle(place), F64(place.width()) / 2.0))
  }

  Html.join(parts)
}

// A brim is the walls' border in small: a row of medallions on crackled orange. Its edges are dark,
// so that the creases' dashes show.
fn hem(edit rng: Rng, area: Rect) -> Html {
  band = Rect { ..area, top: 10, bottom: area.bottom - 10 }
  var parts: List<Html> = [
    svg.fill(area, indigo),
    svg.fill(band, orange),
    cloth.crackle(edit rng, area),
    svg.stroke("M0 {band.top} H{area.right} M0 {band.bottom} H{area.right}", ochre, 8.0),
  ]

  count = area.width() / (2 * area.height())
  pitch = F64(area.width()) / F64(count)
  for i in 0..count {
    centre = Point { ..middle(area), x: pitch * (F64(i) + 0.5) }
    parts.push(cloth.medallion(edit rng, nth_star(i), centre, 22.0))
  }

  beads = List.filled_by(count + 1, i => Point { ..middle(area), x: pitch * F64(i) })
  Html.join(parts + [cloth.dots(beads, indigo, 18.0)])
}

// These are for the person who gets the box, who never sees the sheets. The open box shows no
// letter, so only the probe tells them which way up it goes.
const directions: List<Text> = [
  "Open the box by easing its sides together. Pop up this stand, stars on top,",
  "and set the box over it. Lift off and press flat to hear the probe again.",
  "To press it flat, hold the box with its windows facing you",
  "and the probe on your left. Then push its front to your left.",
]

const directions_height = 35
const directions_pitch = 75

// The directions are in the message's own lettering, which is the same size on every machine.
fn underside(area: Rect) -> Html {
  var parts: List<Html> = [svg.fill(area, indigo)]
  top = (area.height() - (directions.size - 1) * directions_pitch - directions_height) / 2
  for i, line in directions {
    words = message.parse(line) catch _ { panic("the font has every letter of the directions") }
    var letters = List<Html>(), left = 0, right = 0
    for word in words {
      for glyph in word {
        right = left + (glyph.width * directions_height).ceil_div(font.ink_height)
        letters.push(letter(glyph, Rect { left, top: 0, right, bottom: directions_height }))
        left = right + 3
      }

      left += 15
    }

    parts.push(
      svg.moved((area.width() - right) / 2, top + directions_pitch * i, Html.join(letters))
    )
  }

  Html.join(parts)
}

fn letter(glyph: Glyph, ink: Rect) -> Html {
  unit = F64(ink.height()) / F64(font.ink_height)
  strokes = svg.stroke(in_box(glyph.strokes, ink, unit), cream, F64(font.pen_width) * unit)
  accent: Html = if glyph.accent.is_empty() {
    ""
  } else {
    svg.stroke(in_box(glyph.accent, ink, unit), cream, font.accent_pen_width * unit)
  }

  "<g class='letter'><desc>{glyph.text}</desc>{strokes}{accent}</g>"
}

fn in_box(steps: [Step], box: Rect, unit: F64) -> Text {
  svg.path_data(steps.map(step => step.map(point => {
    Point { x: F64(box.left) + point.x * unit, y: F64(box.top) + point.y * unit }
  })))
}
