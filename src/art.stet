// What's printed on each panel, measured from its top left corner.
import markup
import ./fold { Panel }
import ./font { Point, Step }
import ./layout { Design }
import ./plan { Slot }
import ./rect { Rect }
import ./svg

pub fn panel(design: Design, which: Panel) -> Html {
  shape = design.plan.shape
  ground = svg.fill(Rect.at(0, 0, shape.width_of(which), shape.height_of(which)), "#141c48")
  letters = if which is :sky { design.plan.slots.map(slot => letter(slot)) } else { List<Html>() }
  "{ground}{letters}"
}

fn letter(slot: Slot) -> Html {
  unit = F64(slot.ink.height()) / F64(font.ink_height)
  strokes =
    svg.stroke(in_box(slot.glyph.strokes, slot.ink, unit), "#fff3d6", F64(font.pen_width) * unit)
  accent: Html = if slot.glyph.accent.is_empty() {
    ""
  } else {
    svg.stroke(in_box(slot.glyph.accent, slot.ink, unit), "#fff3d6", font.accent_pen_width * unit)
  }

  "<g class='letter'><desc>{slot.glyph.text}</desc>{strokes}{accent}</g>"
}

fn in_box(steps: [Step], box: Rect, unit: F64) -> Text {
  svg.path_data(steps.map(step => step.map(point => {
    Point { x: F64(box.left) + point.x * unit, y: F64(box.top) + point.y * unit }
  })))
}
