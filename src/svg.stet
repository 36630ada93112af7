// The few SVG shapes that the pictures share. A unit is a tenth of a millimetre.
import markup
import ./font { Point, Step }
import ./rect { Rect }

pub fn number(value: F64) -> Text { "{value.round_to(1)}" }
pub fn pair(point: Point) -> Text { "{number(point.x)} {number(point.y)}" }

pub fn path_data(steps: [Step]) -> Text {
  steps
    .map(step => match step {
      :move(end) => "M{pair(end)}"
      :line(end) => "L{pair(end)}"
      :curve(control, end) => "Q{pair(control)} {pair(end)}"
    })
    .join(" ")
}

pub fn points(corners: [(Int, Int)]) -> Text { corners.map(((x, y)) => "{x},{y}").join(" ") }

pub fn polygon(corners: [(Int, Int)]) -> Text { "M{points(corners)} Z" }

pub fn fill(area: Rect, color: Str) -> Html {
  """
    <rect x="{area.left}" y="{area.top}" width="{area.width()}" height="{area.height()}" fill="{color}"/>
    """
}

pub fn stroke(path: Str, color: Str, width: F64) -> Html {
  """
    <path d="{path}" fill="none" stroke="{color}" stroke-width="{number(width)}"/>
    """
}

pub fn shape(path: Str, color: Str) -> Html { "<path d='{path}' fill='{color}'/>" }

pub fn ring(centre: Point, radius: F64, color: Str, width: F64) -> Html {
  """
    <circle cx="{number(centre.x)}" cy="{number(centre.y)}" r="{number(radius)}" fill="none" stroke="{color}" stroke-width="{number(width)}"/>
    """
}

// Shows only what's inside the path, less any holes in it. The name has to be unique in the file.
//
// The first tag is part of `preview.mark`, by which a run tells its own pictures from the user's.
// So keep it exactly as it is, double quotes and all.
pub fn clipped(name: Literal, path: Str, content: Html) -> Html {
  """
    <clipPath id="{name}-edge"><path d="{path}" clip-rule="evenodd"/></clipPath><g clip-path="url(#{name}-edge)">{content}</g>
    """
}

pub fn moved(x: Int, y: Int, content: Html) -> Html {
  "<g transform='translate({x} {y})'>{content}</g>"
}

pub type Anchor = start | middle | end

pub fn text(x: Int, y: Int, size: Int, color: Str, words: Str, anchor: Anchor = :start) -> Html {
  """
    <text x="{x}" y="{y}" font-size="{size}" fill="{color}" text-anchor="{anchor.name}">{words}</text>
    """
}

// A whole file, which prints at its true size.
pub fn document(title: Str, width: Int, height: Int, content: [Html]) -> Text {
  size = ("{number(F64(width) / 10.0)}mm", "{number(F64(height) / 10.0)}mm")
  file(title, size, width, height, content)
}

// A whole file, which fills the window that it's shown in.
pub fn picture(title: Str, width: Int, height: Int, content: [Html]) -> Text {
  file(title, ("100%", "100%"), width, height, content)
}

fn file(title: Str, size: (Text, Text), width: Int, height: Int, content: [Html]) -> Text {
  page: Html = """
    <svg xmlns="http://www.w3.org/2000/svg" width="{size.0}" height="{size.1}" viewBox="0 0 {width} {height}" font-family="Helvetica, Arial, sans-serif" stroke-linecap="round" stroke-linejoin="round">
    <title>{title}</title>
    {content}
    </svg>

    """
  page.xml()
}

expect number(-0.04) == "0" and number(2.0) == "2" and number(1.26) == "1.3"
expect document("Q & A", 2794, 10, []).contains("<title>Q &amp; A</title>")
expect document("", 2794, 10, []).contains(`width="279.4mm" height="1mm" viewBox="0 0 2794 10"`)
