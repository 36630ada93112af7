// last-message WORD... [--out FOLDER] [--paper SIZE] [--cuts]
import cli
import file_changes
import file_trees
import io
import system
import ./layout { Design }
import ./message { Message }
import ./paper { Paper }
import ./preview
import ./sheets

// Writes SVG sheets for a shadow box that spells your farewell when flat, and loses it as it opens.
data Options {
  words: List<Text>,
  out: cli.File?,  // the folder to write to (default: box)
  paper: Paper = :a4,
  cuts: Bool,  // also write face-cuts.svg, for a cutting machine
}

Options is cli.Cli {
  words as "WORD", out as "-o --out FOLDER", paper as "--paper", cuts as "--cuts"
}

// The only files that are touched are those of a design for the message that was read.
claim never uses files except [save]

claim before save(design, _, _) {
  any message.parse(_) returned words { identical(design.plan.words, words) }
}

// No file is written or removed until the folder has been searched for the user's own pictures.
claim before io.Folder.remove(_, _, _) { spare_own_pictures returned _ }
claim before file_changes.save_many(_) { spare_own_pictures returned _ }

const bad_message: u8 = 1
const write_failed: u8 = 3
const cuts_name = "face-cuts.svg"
const sheet_names: List<Text> = ["1-face.svg", "2-sky.svg", "3-probe.svg", "4-stand.svg"]
const picture_names: List<Text> = ["preview.svg", "opening.svg"]

type OwnPicture { path: Text }

OwnPicture is Shown {
  fn text(self) -> LogLine {
    "{@path} wasn't drawn by this program, so nothing was written. Choose another folder with --out"
  }
}

fn drawings(design: Design) -> List<(Text, Text)> {
  [
    (sheet_names[0], sheets.face(design)),
    (sheet_names[1], sheets.sky(design)),
    (sheet_names[2], sheets.probe(design)),
    (sheet_names[3], sheets.the_stand(design)),
    (picture_names[0], preview.stages(design)),
    (picture_names[1], preview.animation(design)),
  ]
}

fn save(design: Design, folder: Path, with_cuts: Bool) {
  var files = drawings(design)
  if with_cuts { files.push((cuts_name, sheets.for_a_machine(design))) }
  replace_together(folder, files)
}

// Sheets from two boxes look alike and don't fit together, so the old files all go before any new
// one takes its name. The new ones are written first, so that a full disk leaves the old box.
fn replace_together(path: Path, files: [(Text, Text)]) {
  folder = io.Folder.open_or_create(path)
  _lock = folder.lock()
  spare_own_pictures(folder)
  file_changes.save_many(batch => {
    for (name, contents) in files {
      batch.stage(folder, name, file_changes.SaveOptions { mode: 0o666 }, add => add(contents))
    }

    if not files.any(((name, _)) => name == cuts_name) { remove_cuts(folder) }

    // The sheets go last, so that the next run still knows what's left for a box.
    for (name, _) in reverse files { folder.remove(name) }
  })
}

// The pictures have common names, so where there's no sheet they may well be the user's.
fn spare_own_pictures(folder: io.Folder) {
  for name in sheet_names {
    if folder.stat(name) is some(found) and found.kind is not :folder { return }
  }

  for name in picture_names {
    found = folder.stat(name) else continue
    is_ours = found.kind is :file
      and folder.open(name).reader(max_bytes: preview.mark_within).read_all().contains(preview.mark)
    if not is_ours { fail OwnPicture { path: folder.name_of(name) } }
  }
}

// An old box's cuts would ruin the new face, so they go even when there are no new ones. So does
// any draft of them that a killed run left, which otherwise only their next save would tidy up.
fn remove_cuts(folder: io.Folder) {
  for name in folder.list_names() {
    is_draft = name.starts_with(".{cuts_name}.") and file_trees.is_unfinished(name)
    if name != cuts_name and not is_draft { continue }
    if folder.stat(name) is some(found) and found.kind is not :folder { folder.remove(name) }
  }
}

fn why_unreadable(reason: message.Unreadable) -> Text {
  match reason {
    :empty => "give a few words of farewell, as in: last-message good night earth"
    :unknown_character(character) =>
      "there's no letter for {name_of(character)}. Use A to Z, 0 to 9 and . , ' - : ! ? & ♥"
  }
}

// A character may be invisible, or look just like one that's allowed, so this adds its number.
fn name_of(character: Str) -> Text {
  is_plain = character.bytes.all(byte => byte is '!'..='~')
  is_stray_bytes = system.encode_file_name(character) != copy character.bytes  // It isn't UTF-8.
  if is_plain or is_stray_bytes { return "\"{character}\"" }

  numbers = character.char_list().map(part => "U+{Int(part).hex(4).upper_ascii()}")
  "\"{character}\" ({numbers.join(" ")})"
}

fn why_too_long(words: Message, paper: Paper) -> Text {
  problem = "the message doesn't fit on {paper.title} with windows that can be cut by hand"

  // Where Letter card is sold, Tabloid is easier to buy than A4 or A3.
  others: List<Paper> = if paper is :letter { [:tabloid, :a4, :a3] } else { Paper.all }
  for other in others {
    _ = layout.arrange(words, other) catch _ { continue }
    return "{problem}. Shorten it, or use --paper {other.name}"
  }

  "{problem}. Use fewer or shorter words"
}

fn report(exit_code: u8, problem: Str) -> u8 {
  io.report(exit_code, "last-message: {system.unquoted_line(problem)}")
}

fn main() -> u8 {
  options = cli.read<Options>("last-message") catch e { return cli.report(e) }
  words = message.parse(options.words.join(" ")) catch e {
    return report(bad_message, why_unreadable(e))
  }

  design = layout.arrange(words, options.paper) catch _ {
    return report(bad_message, why_too_long(words, options.paper))
  }

  folder: Path = if options.out is some(out) { out.path() } else { "box" }
  save(design, folder, options.cuts) catch e { return report(write_failed, "{e}") }

  shape = design.plan.shape
  Console.print("{message.spell(words)}")
  Console.print("The box is {shape.width / 10} x {shape.height / 10} x {shape.depth / 10} mm.")
  flat_width = shape.width + shape.depth
  Console.print("Flat, with its stand, it is {flat_width / 10} x {shape.height / 10} mm.")
  Console.print(
    "Print the four sheets in {options.out?.text() else "box"} on {options.paper.title} card at 100%."
  )
  Console.print("To see it first, open preview.svg or opening.svg.")
  if options.cuts {
    Console.print("{cuts_name} has {sheets.face_cuts(design).size} cuts, for a cutting machine.")
  }

  0
}
