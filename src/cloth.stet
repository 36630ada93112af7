// The motifs of the wax cloth: its dyes, its crackle, its rings and its stars.
import markup
import math { pi, tau }
import random { Rng }
import ./font { Point }
import ./rect { Rect }
import ./svg

pub const night = "#0f1538"
pub const indigo = "#1c2a6b"
pub const blue = "#3a4f9f"
pub const ochre = "#dda63a"
pub const orange = "#e4671d"
pub const cream = "#fdf1d3"

fn between(edit rng: Rng, low: F64, high: F64) -> F64 { low + (high - low) * rng.float() }

fn somewhere_in(edit rng: Rng, area: Rect) -> Point {
  x = between(edit rng, F64(area.left), F64(area.right))
  Point { x, y: between(edit rng, F64(area.top), F64(area.bottom)) }
}

fn polar(centre: Point, radius: F64, angle: F64) -> Point {
  Point { x: centre.x + radius * angle.cos(), y: centre.y + radius * angle.sin() }
}

pub fn dots(centres: [Point], color: Str, width: F64) -> Html {
  svg.stroke(centres.map(centre => "M{svg.pair(centre)}h.1").join(""), color, width)
}

// The veins where dye crept into cracked wax. They're indigo, so they vanish on an indigo ground.
pub fn crackle(edit rng: Rng, area: Rect) -> Html {
  var layers = List<Html>()
  for (spacing, length, width) in [(230, 22, 3.0), (105, 11, 1.8), (62, 5, 1.0)] {
    var path = ""
    for _ in 0..area.width() * area.height() / (spacing * spacing) + 1 {
      var at = somewhere_in(edit rng, area), heading = tau * rng.float()
      path += "M{svg.pair(at)}"
      for _ in 0..length {
        heading += between(edit rng, -0.3, 0.3)
        at = polar(at, between(edit rng, 8.0, 26.0), heading + between(edit rng, -0.55, 0.55))
        path += "L{svg.pair(at)}"
      }
    }

    layers.push(svg.stroke(path, indigo, width))
  }

  Html.join(layers)
}

// Each of these is drawn round a circle, in a stripe that's `breadth` wide.
pub type Trim = beads | teeth | morse | scallops | ripples | seeds | starlight

pub fn trim(edit rng: Rng, kind: Trim, centre: Point, radius: F64, breadth: F64) -> Html {
  count = (tau * radius / breadth).round().to_int() else panic("a ring has a finite size")
  turn = tau / F64(count)
  (inner, outer) = (radius - 0.36 * breadth, radius + 0.36 * breadth)
  var path = "", marks = List<Point>()
  for i in 0..count {
    angle = turn * F64(i)
    start = svg.pair(polar(centre, inner, angle))
    end = svg.pair(polar(centre, inner, angle + turn))
    match kind {
      :beads | :ripples => marks.push(polar(centre, radius, angle))
      :starlight => {
        place = polar(centre, radius + between(edit rng, -0.28, 0.28) * breadth, angle)
        if rng.chance(0.45) {
          path += spikes(place, 4, 0.2 * breadth, 0.055 * breadth)
        } else {
          marks.push(place)
        }
      }
      :teeth => path += "M{start}L{svg.pair(polar(centre, outer, angle + turn / 2.0))}L{end}Z"
      :morse => {
        sweep = if rng.chance(0.5) { 0.62 * turn } else { 0.02 * turn }
        path += "M{svg.pair(polar(centre, radius, angle - sweep / 2.0))}"
        path += "L{svg.pair(polar(centre, radius, angle + sweep / 2.0))}"
      }
      :scallops => {
        path += "M{start}A{svg.number(breadth / 2.3)} {svg.number(breadth / 1.7)} 0 0 1 {end}"
        marks.push(polar(centre, inner + 0.1 * breadth, angle + turn / 2.0))
      }
      :seeds => {
        tip = svg.pair(polar(centre, outer, angle + turn))
        path += "M{start}Q{svg.pair(polar(centre, outer, angle))} {tip}Q{end} {start}Z"
      }
    }
  }

  match kind {
    :beads => "{dots(marks, blue, 0.6 * breadth)}{dots(marks, cream, 0.16 * breadth)}"
    :starlight => Html.join([
      svg.ring(centre, radius, night, breadth),
      svg.shape(path, ochre),
      dots(marks, cream, 0.06 * breadth),
    ])
    :teeth | :seeds => svg.shape(path, blue)
    :morse => svg.stroke(path, ochre, 0.17 * breadth)
    :scallops => "{svg.stroke(path, blue, 0.13 * breadth)}{dots(marks, ochre, 0.17 * breadth)}"
    :ripples => Html.join([-0.25, 0.0, 0.25].map(i => {
      svg.ring(centre, radius + i * breadth, blue, 0.08 * breadth)
    }))
  }
}

fn spikes(centre: Point, points: Int, outer: F64, inner: F64, tilt: F64 = 0.0) -> Text {
  corners = List.filled_by(2 * points, i => {
    radius = if i % 2 == 0 { outer } else { inner }
    svg.pair(polar(centre, radius, tilt + pi * F64(i) / F64(points) - pi / 2.0))
  })

  "M{corners.join("L")}Z"
}

// Points on a circle, which fall between the spikes of a star that has as many.
fn around(centre: Point, count: Int, radius: F64) -> List<Point> {
  List.filled_by(count, i => polar(centre, radius, tau * (F64(i) + 0.5) / F64(count) - pi / 2.0))
}

pub type Star = compass | sun | five | sparkle

// A star stays within `radius` of its centre.
pub fn star(kind: Star, centre: Point, radius: F64) -> Html {
  Html.join(match kind {
    :compass => [
      svg.shape(spikes(centre, 4, 0.85 * radius, 0.34 * radius, pi / 4.0), orange),
      svg.shape(spikes(centre, 4, radius, 0.33 * radius), ochre),
      dots([centre], night, 0.36 * radius),
      dots([centre], cream, 0.16 * radius),
    ]
    :sun => [
      svg.shape(spikes(centre, 8, radius, 0.48 * radius), orange),
      svg.shape(spikes(centre, 8, 0.58 * radius, 0.26 * radius), night),
      svg.shape(spikes(centre, 8, 0.4 * radius, 0.18 * radius), cream),
      dots([centre], orange, 0.14 * radius),
    ]
    :five => [
      svg.shape(spikes(centre, 5, radius, 0.45 * radius), ochre),
      svg.shape(spikes(centre, 5, 0.6 * radius, 0.27 * radius), indigo),
      svg.shape(spikes(centre, 5, 0.33 * radius, 0.15 * radius), orange),
      dots(around(centre, 5, 0.8 * radius), cream, 0.14 * radius),
    ]
    :sparkle => [
      svg.shape(spikes(centre, 6, radius, 0.36 * radius), cream),
      svg.shape(spikes(centre, 6, 0.5 * radius, 0.2 * radius), orange),
      dots(around(centre, 6, 0.72 * radius), ochre, 0.2 * radius),
    ]
  })
}

// A round medallion with a star in it.
pub fn medallion(edit rng: Rng, kind: Star, centre: Point, radius: F64) -> Html {
  Html.join([
    // The cream is out of register, as a second block on real cloth always is.
    dots([polar(centre, 0.05 * radius, tau * rng.float())], cream, 2.0 * radius),
    dots([centre], indigo, 2.0 * radius),
    dots(around(centre, 24, 0.85 * radius), ochre, 0.11 * radius),
    svg.ring(centre, 0.7 * radius, blue, 0.05 * radius),
    star(kind, centre, 0.6 * radius),
  ])
}
