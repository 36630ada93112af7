// What the tests of a run and its folder share.
import server/scenarios
import ./main

// The files' names are written out again here, so that a slip in src/box_file fails a test.
pub const names: List<Text> = [
  "1-face.svg", "2-sky.svg", "3-probe.svg", "4-stand.svg", "preview.svg", "opening.svg",
]

pub const names_with_cuts: List<Text> = names + ["face-cuts.svg"]

// Runs a scene in which `run_command` starts the real main, on a simulated machine.
pub fn with_tool(scene: fn()) {
  scenarios.run(main.main, autostart: false, files: [("taken", "a file")], scene)
}

// What a run prints when it has made a box, without --cuts.
pub fn five_lines(
  words: Str,
  open: Str,
  flat: Str,
  folder: Str = "box",
  paper: Str = "A4",
) -> Text {
  """
    {words}
    The box is {open} mm.
    Flat, with its stand, it is {flat} mm.
    Print the four sheets in {folder} on {paper} card at 100%.
    To see it first, open preview.svg or opening.svg.

    """
}
