// What a run does with the files that its folder already has. The tests `with scenarios` run the
// real main. The others save stand-ins for the drawings, and so are quick enough to try every case.
import file_details
import system { FakeDisk }
import server/scenarios {
  CommandResult, check_concurrent, main_host, read_file, run_command, write_file,
}
import ./run_helpers { five_lines, names, names_with_cuts, with_tool }

fn older_names() -> List<Text> { names.filter(name => name != "4-stand.svg") }

const my_cat = `<svg xmlns="http://www.w3.org/2000/svg"><title>My cat</title><circle r="4"/></svg>`

const page_start = `<svg xmlns="http://www.w3.org/2000/svg" width="100%" height="100%" `
  + `viewBox="0 0 8490 4560" font-family="Helvetica, Arial, sans-serif" stroke-linecap="round" `
  + "stroke-linejoin=\"round\">\n<title>BYE</title>\n"

// Every version of the program has begun its pictures like this, and users still have them.
const picture_start = page_start
  + `<rect x="0" y="0" width="8490" height="4560" fill="#efe6d4"/>`
  + `<defs><g id='panel5'><clipPath id="sky-edge"><path d="M0,0 2080,0 2080,1860 0,1860 Z" `

// What a folder may have under a picture's name. All but the first two are the user's.
type Occupant = nothing | drawn | cat | look_alike | empty | not_text | link | broken_link | folder

fn put(occupant: Occupant, name: Str) {
  path: Path = "box/{name}"
  match occupant {
    :nothing => {}
    :drawn => io.save(path, picture_start)
    :cat => io.save(path, my_cat)
    :look_alike => io.save(path, "{page_start}<defs><clipPath id='sky-edge'/></defs></svg>")
    :empty => io.save(path, "")
    :not_text => io.save(path, List.filled(10_000, u8(0xff)))
    :link => {
      io.save("box/kept.svg", picture_start)
      file_details.make_symlink("kept.svg", path)
    }
    :broken_link => file_details.make_symlink("gone.svg", path)
    :folder => io.make_folders(path)
  }
}

fn stand_ins(file_names: [Text], contents: Str) -> Drawings {
  Map.of(file_names, name => {
    file = BoxFile.all.first_where(file => file.file_name == name) else panic("a box has this file")
    (file, copy contents)
  })
}

// Whether each file that's in the folder box is whole, and the same as in this other folder.
fn is_part_of(other: Str) -> Bool {
  names_with_cuts.all(name => read_file("box/{name}") is none or is_same_in(other, name))
}

fn is_all_of(other: Str) -> Bool {
  names.all(name => is_same_in(other, name))
    and read_file("box/face-cuts.svg") == read_file("{other}/face-cuts.svg")
}

fn is_same_in(other: Str, name: Str) -> Bool {
  read_file("box/{name}") is some(drawing) and read_file("{other}/{name}") == drawing
}

// A run replaces an earlier box's files, and no others.

test "a run replaces its own six files, and a refused one changes none" with scenarios {
  with_tool(() => {
    expect run_command("bye --out fresh").exit_code == 0
    expect run_command("good night earth --paper a3").exit_code == 0
    write_file("box/mine.svg", "my own drawing")

    expect run_command("bye").exit_code == 0
    expect run_command(each("'bye <3'", "incomprehensibly")).exit_code == 1
    expect read_file("box/mine.svg") == "my own drawing"
    for name in names {
      expect read_file("box/{name}") is some(drawing) and read_file("fresh/{name}") == drawing
    }
  })
}

test "a run replaces an older box of five files with its six" with scenarios {
  with_tool(() => {
    for name in older_names() { write_file("box/{name}", "an older box") }
    for command in ["Unforgettable", "Unforgettable --out new"] {
      expect run_command(command).exit_code == 0
    }

    expect is_all_of("new")
  })
}

test "an earlier box's cuts are replaced, or without --cuts removed" with scenarios {
  command = each("bye", "bye --cuts")
  with_tool(() => {
    for run in ["hello --cuts", command, "{command} --out new"] {
      expect run_command(run).exit_code == 0
    }

    expect is_all_of("new")
    expect (read_file("box/face-cuts.svg") is none) == (command == "bye")
  })
}

test "a folder that has the cuts' name is left alone, and only stops a run with --cuts"
    with scenarios {
  with_tool(() => {
    write_file("box/face-cuts.svg/mine.svg", "my own drawing")
    expect run_command("bye").exit_code == 0
    expect run_command("bye --cuts").exit_code == 3
    expect read_file("box/face-cuts.svg/mine.svg") == "my own drawing"
  })
}

test "my picture of another name doesn't stop a run" with scenarios {
  with_tool(() => {
    write_file("art/cat.svg", my_cat)
    expect run_command("bye --out art").exit_code == 0
    expect read_file("art/cat.svg") == my_cat
  })
}

// Where there's no sheet, a run spares the user's own pictures.

test "my own picture stops a run in a folder that has no box" with scenarios {
  (command, folder, name) =
    each(("bye -o .", "", "preview.svg"), ("bye --cuts --out art", "art/", "opening.svg"))

  with_tool(() => {
    write_file("{folder}{name}", my_cat)
    ended = run_command(command)
    expect ended.exit_code == 3 and ended.stdout == ""
    expect ended.stderr.contains(name) and ended.stderr.contains("another folder")

    // A bad message or option is reported first.
    expect run_command("{command} incomprehensibly").exit_code == 1
    expect run_command("{command} 5µ").stderr.contains("U+00B5")
    expect run_command("{command} --paper a5").exit_code == 2
    expect read_file("{folder}{name}") == my_cat and read_file("{folder}1-face.svg") is none
  })
}

test "pictures that the program drew are replaced, even with no sheet beside them" with scenarios {
  name = each("preview.svg", "opening.svg")
  with_tool(() => {
    longest = "'{"&&&&&&&&&&&&&&& ".repeat(3)}' --paper a3"
    for command in ["{each("x", longest)} --out old", "bye --out new"] {
      expect run_command(command).exit_code == 0
    }

    write_file("box/{name}", read_file("old/{name}") else panic("it was just written"))
    expect run_command("bye").exit_code == 0 and is_all_of("new")
  })
}

test "a picture that an earlier version drew is replaced, even after a long title" with scenarios {
  with_tool(() => {
    title = ["WOW MOM"; 7].join(" ")
    write_file("left/opening.svg", picture_start.replace("BYE", title))
    printed = five_lines("ADIEU", "208 x 186 x 59", "267 x 186", "left")
    expect run_command("adieu -o left") == CommandResult { stdout: printed }
    expect read_file("left/opening.svg") is some(film) and film.contains("<title>ADIEU</title>")
  })
}

test "beside even one sheet, any picture is taken for that box's" with scenarios {
  with_tool(() => {
    write_file("art/preview.svg", my_cat)
    write_file("art/4-stand.svg", "an older box")
    printed = five_lines("BYE", "208 x 186 x 59", "267 x 186", "art")
    expect run_command("bye -o art") == CommandResult { stdout: printed }
    expect read_file("art/preview.svg") is some(stages) and stages.contains("<title>BYE</title>")
  })
}

test "whatever has the pictures' names, a run spares mine unless there's a sheet"
    with Fs, Disk, FileInfo, FileControl = FakeDisk.new() {
  pictures = [("preview.svg", each(Occupant.all)), ("opening.svg", each(Occupant.all))]
  other = each("cat.svg", "face-cuts.svg", "1-face.svg/cat.svg", names[each(0..4)])
  Fs.files["box/{other}"] = copy "anything".bytes
  for (name, occupant) in pictures { put(occupant, name) }

  // Even beside a sheet, a run never writes over a link or a folder.
  var in_the_way = pictures.filter_map(((name, occupant)) => match occupant {
    :nothing | :drawn => none
    :link | :broken_link | :folder => name
    else => if names.has(other) { none } else { name }
  })

  if other == "1-face.svg/cat.svg" and in_the_way.is_empty() { in_the_way.push("1-face.svg") }

  new_names = each(names, names_with_cuts)
  (listing, contents) = (io.list("box"), copy Fs.files)
  replace_together("box", stand_ins(new_names, "new")) catch e {
    expect in_the_way.any(name => "{e}".contains(name))
    expect io.list("box") == listing and Fs.files == contents
    return
  }

  expect in_the_way.is_empty()
  expect new_names.all(name => io.read_text("box/{name}") == "new")
}

// Whatever stops a run, the folder's files are all of one box.

test "a run that can't replace the sky leaves the old face to go with it" with scenarios {
  with_tool(() => {
    expect run_command("hello").exit_code == 0
    face = read_file("box/1-face.svg")
    main_host().edit_disk(disk => { disk.denied = ["box/2-sky.svg"] })

    expect run_command("bye").exit_code == 3
    is_the_old_face = read_file("box/1-face.svg") == face
    expect is_the_old_face
  })
}

test "a run that can't be rid of the old cuts leaves the old box to go with them" with scenarios {
  with_tool(() => {
    for command in ["hello --cuts", "hello --cuts --out old"] {
      expect run_command(command).exit_code == 0
    }

    main_host().edit_disk(disk => { disk.denied = ["box/face-cuts.svg"] })
    expect run_command(each("bye", "bye --cuts")).exit_code == 3
    main_host().edit_disk(disk => { disk.denied = [] })
    expect is_all_of("old")
  })
}

test "whatever stops a run, the folder never holds parts of two boxes" with scenarios {
  (old_run, new_run) = each(("hello", "bye"), ("hello --cuts", "bye"), ("hello", "bye --cuts"))
  with_tool(() => {
    for command in ["{old_run} --out old", "{new_run} --out new", old_run] {
      expect run_command(command).exit_code == 0
    }

    ended = simulate(() => run_command(new_run))
    expect is_part_of("old") or is_part_of("new")
    expect ended.exit_code != 0 or is_all_of("new")

    expect run_command(new_run).exit_code == 0
    expect is_all_of("new")
  })
}

// Drawing is too slow for the simulation above to try every fault, and this draws nothing.
test "a failure or a power cut at any change leaves old files or new, and a rerun tidies up"
    with Fs, Disk, FileInfo, FileControl = FakeDisk.new() {
  replace_together("box", stand_ins(each(names, older_names(), names_with_cuts), "old"))
  new = picture_start  // A picture that outlives its sheets has to look like the program's.
  new_names = each(names, names_with_cuts)
  most_changes = 60
  changes = each(0..=most_changes)
  if each(true, false) { Disk.power_loss_after = changes } else { Fs.failing_changes = [changes] }
  var has_finished = true
  replace_together("box", stand_ins(new_names, new)) catch _ { has_finished = false }
  expect has_finished or changes < most_changes

  Fs.failing_changes = []
  Disk.restart(each(0..10))
  left = names_with_cuts.filter_map(name => {
    Fs.files.get("box/{name}").map(bytes => bytes.utf8_lossy())
  })

  expect left.all(text => text == "old") or left.all(text => text == new)
  expect not has_finished or left.count(text => text == new) == new_names.size

  rerun_names = each(names, names_with_cuts)
  replace_together("box", stand_ins(rerun_names, new))
  expect io.list_names("box") == rerun_names.sorted()
}

test "two runs at once leave one whole box" with scenarios {
  set_time_limit(120s)
  with_tool(() => check_concurrent("hello", "bye"))
}

test "two runs at once leave the cuts only with their own box" with scenarios {
  set_time_limit(120s)
  with_tool(() => check_concurrent("hello --cuts", "bye"))
}
