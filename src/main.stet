// last-message WORD... [--out FOLDER] [--paper SIZE] [--cuts]
import cli
import file_changes
import file_trees
import io
import system
import ./box_file { BoxFile, Drawings }
import ./layout { Design }
import ./message { Message }
import ./paper { Paper }
import ./preview
import ./sheets

// Writes SVG sheets for a shadow box that spells your farewell when flat, and loses it as it opens.
data Options {
  words: List<Text>,
  out: cli.File?,  // the folder to write to (default: box)
  paper: Paper = :a4,
  cuts: Bool,  // also write face-cuts.svg, for a cutting machine
}

Options is cli.Cli {
  words as "WORD", out as "-o --out FOLDER", paper as "--paper", cuts as "--cuts"
}

// The only files that are touched are those of a design for the message that was read.
claim never uses files except [save]

claim before save(design, _, _) {
  any message.parse(_) returned words { identical(design.plan.words, words) }
}

// No file is written or removed until the folder has been searched for the user's own pictures.
claim before io.Folder.remove(_, _, _) { spare_own_pictures returned _ }
claim before file_changes.save_many(_) { spare_own_pictures returned _ }

const bad_message: u8 = 1
const write_failed: u8 = 3

type OwnPicture { path: Text }

OwnPicture is Shown {
  fn text(self) -> LogLine {
    "{@path} wasn't drawn by this program, so nothing was written. Choose another folder with --out"
  }
}

fn save(design: Design, folder: Path, with_cuts: Bool) {
  replace_together(folder, box_file.drawings(design, with_cuts))
}

// The old sheets go last. If a run is cut short, they tell the next one that the pictures beside
// them are a box's.
const removal_order: List<BoxFile> = BoxFile.all.reversed()

pub proof fn the_sheets_go_last(earlier: Size, later: Size) {
  require earlier < later < removal_order.size
  claim if removal_order[earlier].kind is :sheet { removal_order[later].kind is :sheet }
}

// Files from two boxes look alike and don't fit together, so the old files all go before any new
// one takes its name. The new ones are written first, so that a full disk leaves the old box.
fn replace_together(path: Path, drawings: Drawings) {
  folder = io.Folder.open_or_create(path)
  _lock = folder.lock()
  spare_own_pictures(folder)
  file_changes.save_many(batch => {
    options = file_changes.SaveOptions { mode: 0o666 }
    for file, svg in drawings {
      batch.stage(folder, file.file_name, options, add => add(svg))
    }

    for file in removal_order {
      if drawings.has(file) { folder.remove(file.file_name) } else { remove_leftover(folder, file) }
    }
  })
}

// The pictures have common names, so where there's no sheet they may well be the user's.
fn spare_own_pictures(folder: io.Folder) {
  for sheet in box_file.of_kind(:sheet) {
    if folder.stat(sheet.file_name) is some(found) and found.kind is not :folder { return }
  }

  for picture in box_file.of_kind(:picture) {
    name = picture.file_name
    found = folder.stat(name) else continue
    is_ours = found.kind is :file
      and folder.open(name).reader(max_bytes: preview.mark_within).read_all().contains(preview.mark)
    if not is_ours { fail OwnPicture { path: folder.name_of(name) } }
  }
}

// Removes a file that the new box lacks, as an old box's cuts would ruin the new face. Any draft of
// it that a killed run left goes too, which otherwise only its next save would tidy up.
fn remove_leftover(folder: io.Folder, file: BoxFile) {
  for name in folder.list_names() {
    is_draft = name.starts_with(".{file.file_name}.") and file_trees.is_unfinished(name)
    if name != file.file_name and not is_draft { continue }
    if folder.stat(name) is some(found) and found.kind is not :folder { folder.remove(name) }
  }
}

fn why_unreadable(reason: message.Unreadable) -> Text {
  match reason {
    :empty => "give a few words of farewell, as in: last-message good night earth"
    :unknown_character(character) =>
      "there's no letter for {name_of(character)}. Use A to Z, 0 to 9 and . , ' - : ! ? & ♥"
  }
}

// A character may be invisible, or look just like one that's allowed, so this adds its number.
fn name_of(character: Str) -> Text {
  is_plain = character.bytes.all(byte => byte is '!'..='~')
  is_stray_bytes = system.encode_file_name(character) != copy character.bytes  // It isn't UTF-8.
  if is_plain or is_stray_bytes { return "\"{character}\"" }

  numbers = character.char_list().map(part => "U+{Int(part).hex(4).upper_ascii()}")
  "\"{character}\" ({numbers.join(" ")})"
}

fn why_too_long(words: Message, paper: Paper) -> Text {
  problem = "the message doesn't fit on {paper.title} with windows that can be cut by hand"

  // Where Letter card is sold, Tabloid is easier to buy than A4 or A3.
  others: List<Paper> = if paper is :letter { [:tabloid, :a4, :a3] } else { Paper.all }
  for other in others {
    _ = layout.arrange(words, other) catch _ { continue }
    return "{problem}. Shorten it, or use --paper {other.name}"
  }

  "{problem}. Use fewer or shorter words"
}

fn report(exit_code: u8, problem: Str) -> u8 {
  io.report(exit_code, "last-message: {system.unquoted_line(problem)}")
}

fn main() -> u8 {
  options = cli.read<Options>("last-message") catch e { return cli.report(e) }
  words = message.parse(options.words.join(" ")) catch e {
    return report(bad_message, why_unreadable(e))
  }

  design = layout.arrange(words, options.paper) catch _ {
    return report(bad_message, why_too_long(words, options.paper))
  }

  folder: Path = if options.out is some(out) { out.path() } else { "box" }
  save(design, folder, options.cuts) catch e { return report(write_failed, "{e}") }

  shape = design.plan.shape
  Console.print("{message.spell(words)}")
  Console.print("The box is {shape.width / 10} x {shape.height / 10} x {shape.depth / 10} mm.")
  flat_width = shape.width + shape.depth
  Console.print("Flat, with its stand, it is {flat_width / 10} x {shape.height / 10} mm.")
  Console.print(
    "Print the four sheets in {options.out?.text() else "box"} on {options.paper.title} card at 100%."
  )
  pictures = box_file.of_kind(:picture).map(picture => picture.file_name)
  Console.print("To see it first, open {pictures.join(" or ")}.")
  if options.cuts {
    count = sheets.face_cuts(design).size
    Console.print("{BoxFile.cuts.file_name} has {count} cuts, for a cutting machine.")
  }

  0
}
