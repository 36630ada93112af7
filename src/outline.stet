// The lines that the knife follows, measured from each panel's top left corner.
import ./fold { Panel, Shape }
import ./plan { Plan }
import ./rect { Rect }

pub const tab_taper = 80

// The top half of the probe, from tail to dish. It's all straight cuts, and no part is under 5 mm.
const probe_top: List<(Int, Int)> = [
  (0, 80),
  (40, 80),
  (40, 0),
  (140, 0),
  (140, 80),
  (190, 80),
  (245, 25),
  (280, 85),
]

// Every panel is the same above and below its middle, so its top edge says it all.
fn top_edge(shape: Shape, panel: Panel) -> List<(Int, Int)> {
  width = shape.width_of(panel)
  match panel {
    :left_tab => [(0, tab_taper), (width, 0)]
    :right_tab => [(0, 0), (width, tab_taper)]
    :probe => probe_top
    else => [(0, 0), (width, 0)]
  }
}

// The corners all the way round a strip of panels, which are listed from left to right.
pub fn corners(shape: Shape, panels: [Panel]) -> List<(Int, Int)> {
  var top = List<(Int, Int)>(), left = 0
  for panel in panels {
    for (x, y) in top_edge(shape, panel) { top.push((left + x, y)) }
    left += shape.width_of(panel)
  }

  top.dedup()
  height = shape.height_of(panels[0])
  top + top.reversed().map(((x, y)) => (x, height - y))
}

// A hole in the face: the closed path round it, and the rectangle that it just fits in.
pub data Window { path: Text, bounds: Rect }

// All the holes in the face. The letters' are in reading order.
pub data Windows { porthole: Window, letters: List<Window> }

pub fn windows(approved: Plan) -> Windows {
  Windows {
    porthole: porthole(approved.shape),
    letters: approved.slots.map(slot => rectangle(slot.window)),
  }
}

pub fn Windows.all(self) -> List<Window> { [@porthole] + @letters }

// One path that goes round each of these windows.
pub fn joined(holes: [Window]) -> Text { holes.map(hole => hole.path[..]).join(" ") }

fn rectangle(area: Rect) -> Window {
  path = "M{area.left} {area.top} H{area.right} V{area.bottom} H{area.left} Z"
  Window { path, bounds: area }
}

// The porthole is round at the end where the probe starts.
fn porthole(shape: Shape) -> Window {
  area = plan.porthole(shape)
  radius = plan.porthole_radius
  x = area.right - radius
  path = "M{area.left} {area.top} H{x} A{radius} {radius} 0 0 1 {x} {area.bottom} H{area.left} Z"
  Window { path, bounds: area }
}

test "the whole probe shows in its porthole, flat and open" (shape: Shape) {
  (beacon_x, beacon_y) = plan.beacon(shape)
  start = shape.stance(:probe).start
  for offset in [0, start.deep] {
    for (x, y) in corners(shape, [:probe]) {
      across = start.across + offset + x
      down = (shape.height - fold.probe_size) / 2 + y - beacon_y
      expect across > plan.porthole(shape).left
      expect max(across - beacon_x, 0).pow(2) + down.pow(2) < plan.porthole_radius.pow(2)
    }
  }
}
