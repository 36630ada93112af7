// What the tests of a run and its folder share.

// The files' names are written out again here, so that a slip in src/box_file fails a test.
pub const names: List<Text> = [
  "1-face.svg", "2-sky.svg", "3-probe.svg", "4-stand.svg", "preview.svg", "opening.svg",
]

pub const names_with_cuts: List<Text> = names + ["face-cuts.svg"]

pub fn older_names() -> List<Text> { names.filter(name => name != "4-stand.svg") }

pub const my_cat =
  `<svg xmlns="http://www.w3.org/2000/svg"><title>My cat</title><circle r="4"/></svg>`
