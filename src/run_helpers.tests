// What the tests of a run and its folder share.
import server/scenarios
import ./main

// The files' names are written out again here, so that a slip in src/box_file fails a test.
pub const names: List<Text> = [
  "1-face.svg", "2-sky.svg", "3-probe.svg", "4-stand.svg", "preview.svg", "opening.svg",
]

pub const names_with_cuts: List<Text> = names + ["face-cuts.svg"]

// Runs a scene in which `run_command` starts the real main, on a simulated machine.
pub fn with_tool(scene: fn()) {
  scenarios.run(main.main, autostart: false, files: [("taken", "a file")], scene)
}
