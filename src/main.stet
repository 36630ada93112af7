// last-message WORD... [--out FOLDER] [--paper SIZE] [--cuts]
import cli
import file_changes
import io
import system
import ./box_file { BoxFile }
import ./box_folder
import ./layout
import ./message
import ./paper { Paper }
import ./refusal
import ./sheets

// Writes SVG sheets for a shadow box that spells your farewell when flat, and loses it as it opens.
data Options {
  words: List<Text>,
  out: cli.File?,  // the folder to write to (default: box)
  paper: Paper = :a4,
  cuts: Bool,  // also write face-cuts.svg, for a cutting machine
}

Options is cli.Cli {
  words as "WORD", out as "-o --out FOLDER", paper as "--paper", cuts as "--cuts"
}

// Only a save touches any file. It writes a box, but it also reads the pictures that are in the
// folder, and removes an older box's files.
claim never uses files except [box_folder.save]

// The box that's saved is always a design for the message that was read.
claim before box_folder.save(design, _, _) {
  any message.parse(_) returned words { identical(design.plan.words, words) }
}

// No file is written or removed until the folder has been searched for the user's own pictures.
claim before io.Folder.remove(_, _, _) { box_folder.spare_own_pictures returned _ }
claim before file_changes.save_many(_) { box_folder.spare_own_pictures returned _ }

const bad_message: u8 = 1
const write_failed: u8 = 3

fn report(exit_code: u8, problem: Str) -> u8 {
  io.report(exit_code, "last-message: {system.unquoted_line(problem)}")
}

fn main() -> u8 {
  options = cli.read<Options>("last-message") catch e { return cli.report(e) }
  words = message.parse(options.words.join(" ")) catch e {
    return report(bad_message, refusal.why_unreadable(e))
  }

  design = layout.arrange(words, options.paper) catch _ {
    return report(bad_message, refusal.why_too_long(words, options.paper))
  }

  folder: Path = if options.out is some(out) { out.path() } else { "box" }
  box_folder.save(design, folder, options.cuts) catch e {
    return report(write_failed, match e {
      box_folder.OwnPicture(picture) => refusal.why_in_the_way(picture)
      io.Error(error) => "{error}"
    })
  }

  shape = design.plan.shape
  Console.print("{message.spell(words)}")
  Console.print("The box is {shape.width / 10} x {shape.height / 10} x {shape.depth / 10} mm.")
  flat_width = shape.width + shape.depth
  Console.print("Flat, with its stand, it is {flat_width / 10} x {shape.height / 10} mm.")
  Console.print(
    "Print the four sheets in {options.out?.text() else "box"} on {options.paper.title} card at 100%."
  )
  pictures = box_file.of_kind(:picture).map(picture => picture.file_name)
  Console.print("To see it first, open {pictures.join(" or ")}.")
  if options.cuts {
    count = sheets.face_cuts(design).size
    Console.print("{BoxFile.cuts.file_name} has {count} cuts, for a cutting machine.")
  }

  0
}
