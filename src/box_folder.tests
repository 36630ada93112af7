import file_details
import system { FakeDisk }
import ./run_helpers { my_cat, names, names_with_cuts, older_names }

const most_changes = 60

fn stand_ins(file_names: [Text], contents: Str) -> Drawings {
  Map.of(file_names, name => {
    file = BoxFile.all.first_where(file => file.file_name == name) else panic("a box has this file")
    (file, copy contents)
  })
}

// Drawing is too slow for the simulation above to try every fault, and this draws nothing.
test "a failure or a power cut at any change leaves old files or new, and a rerun tidies up"
    with Fs, Disk, FileInfo, FileControl = FakeDisk.new() {
  replace_together("box", stand_ins(each(names, older_names(), names_with_cuts), "old"))
  new = picture_start  // A picture that outlives its sheets has to look like the program's.
  new_names = each(names, names_with_cuts)
  changes = each(0..=most_changes)
  if each(true, false) { Disk.power_loss_after = changes } else { Fs.failing_changes = [changes] }
  var has_finished = true
  replace_together("box", stand_ins(new_names, new)) catch _ { has_finished = false }
  expect has_finished or changes < most_changes

  Fs.failing_changes = []
  Disk.restart(each(0..10))
  left = names_with_cuts.filter_map(name => {
    Fs.files.get("box/{name}").map(bytes => bytes.utf8_lossy())
  })

  expect left.all(text => text == "old") or left.all(text => text == new)
  expect not has_finished or left.count(text => text == new) == new_names.size

  rerun_names = each(names, names_with_cuts)
  replace_together("box", stand_ins(rerun_names, new))
  expect io.list_names("box") == rerun_names.sorted()
}

const page_start = `<svg xmlns="http://www.w3.org/2000/svg" width="100%" height="100%" `
  + `viewBox="0 0 8490 4560" font-family="Helvetica, Arial, sans-serif" stroke-linecap="round" `
  + "stroke-linejoin=\"round\">\n<title>BYE</title>\n"

// Every version of the program has begun its pictures like this, and users still have them.
const picture_start = page_start
  + `<rect x="0" y="0" width="8490" height="4560" fill="#efe6d4"/>`
  + `<defs><g id='panel5'><clipPath id="sky-edge"><path d="M0,0 2080,0 2080,1860 0,1860 Z" `

// What a folder may have under a picture's name. All but the first two are the user's.
type Occupant = nothing | drawn | cat | look_alike | empty | not_text | link | broken_link | folder

fn put(occupant: Occupant, name: Str) {
  path: Path = "box/{name}"
  match occupant {
    :nothing => {}
    :drawn => io.save(path, picture_start)
    :cat => io.save(path, my_cat)
    :look_alike => io.save(path, "{page_start}<defs><clipPath id='sky-edge'/></defs></svg>")
    :empty => io.save(path, "")
    :not_text => io.save(path, List.filled(10_000, u8(0xff)))
    :link => {
      io.save("box/kept.svg", picture_start)
      file_details.make_symlink("kept.svg", path)
    }
    :broken_link => file_details.make_symlink("gone.svg", path)
    :folder => io.make_folders(path)
  }
}

test "whatever has the pictures' names, a run spares mine unless there's a sheet"
    with Fs, Disk, FileInfo, FileControl = FakeDisk.new() {
  pictures = [("preview.svg", each(Occupant.all)), ("opening.svg", each(Occupant.all))]
  other = each("cat.svg", "face-cuts.svg", "1-face.svg/cat.svg", names[each(0..4)])
  Fs.files["box/{other}"] = copy "anything".bytes
  for (name, occupant) in pictures { put(occupant, name) }

  // Even beside a sheet, a run never writes over a link or a folder.
  var in_the_way = pictures.filter_map(((name, occupant)) => match occupant {
    :nothing | :drawn => none
    :link | :broken_link | :folder => name
    else => if names.has(other) { none } else { name }
  })

  if other == "1-face.svg/cat.svg" and in_the_way.is_empty() { in_the_way.push("1-face.svg") }

  new_names = each(names, names_with_cuts)
  (listing, contents) = (io.list("box"), copy Fs.files)
  replace_together("box", stand_ins(new_names, "new")) catch e {
    expect in_the_way.any(name => "{e}".contains(name))
    expect io.list("box") == listing and Fs.files == contents
    return
  }

  expect in_the_way.is_empty()
  expect new_names.all(name => io.read_text("box/{name}") == "new")
}
