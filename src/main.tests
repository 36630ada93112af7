// These tests run the real main on a simulated machine.
import server/scenarios {
  CommandResult, check_concurrent, main_host, read_file, run_command, write_file,
}
import ./run_helpers { my_cat, names, names_with_cuts, older_names }

fn with_tool(scene: fn()) {
  scenarios.run(main, autostart: false, files: [("taken", "a file")], scene)
}

fn refusal(problem: Str) -> CommandResult {
  CommandResult { exit_code: 1, stderr: "last-message: {problem}\n" }
}

test "it writes four sheets and two pictures, and the same ones each time" with scenarios {
  with_tool(() => {
    expect run_command("good night earth") == CommandResult {
      stdout: """
        GOOD NIGHT EARTH
        The box is 232 x 186 x 35 mm.
        Flat, with its stand, it is 267 x 186 mm.
        Print the four sheets in box on A4 card at 100%.
        To see it first, open preview.svg or opening.svg.

        """,
    }

    expect run_command("'Good night Earth' --out a/b").exit_code == 0
    for name in ["1-face.svg", "2-sky.svg", "3-probe.svg", "4-stand.svg"] {
      expect read_file("box/{name}") is some(sheet) and sheet.contains(`width="297mm"`)
      expect read_file("a/b/{name}") == read_file("box/{name}")
    }

    expect read_file("box/preview.svg") is some(stages)
      and stages.contains("Open, from above, on its stand")
    expect read_file("box/opening.svg") is some(film) and film.contains("<animateTransform")
  })
}

test "it gives the box's size, open and flat, on every paper" with scenarios {
  (command, words, open, flat, place) = each(
    ("Bye --paper letter", "BYE", "194 x 190 x 55", "249 x 190", "box on Letter"),
    (
      "'go dear the journey the' --paper letter",
      "GO DEAR THE JOURNEY THE",
      "219 x 190 x 30",
      "249 x 190",
      "box on Letter",
    ),
    (
      "\"My battery is low and it's getting dark\" --paper a3 --out rover",
      "MY BATTERY IS LOW AND IT'S GETTING DARK",
      "342 x 272 x 48",
      "390 x 272",
      "rover on A3",
    ),
    (
      "'I ♥ Grandma always x o x o' --paper letter",
      "I ♥ GRANDMA ALWAYS X O X O",
      "219 x 190 x 30",
      "249 x 190",
      "box on Letter",
    ),
    ("♥ --paper tabloid", "♥", "315 x 254 x 86", "401 x 254", "box on Tabloid"),
    ("Unforgettable -o old", "UNFORGETTABLE", "208 x 186 x 59", "267 x 186", "old on A4"),
    (
      "'Good luck in Australia, Sam'",
      "GOOD LUCK IN AUSTRALIA, SAM",
      "230 x 186 x 37",
      "267 x 186",
      "box on A4",
    ),
  )

  with_tool(() => {
    expect run_command(command) == CommandResult {
      stdout: """
        {words}
        The box is {open} mm.
        Flat, with its stand, it is {flat} mm.
        Print the four sheets in {place} card at 100%.
        To see it first, open preview.svg or opening.svg.

        """,
    }
  })
}

test "20 letters fit on Letter, even with two long words among many short ones" with scenarios {
  with_tool(() => {
    ended = run_command("'I ♥ Grandma always x o x o x' --paper letter")
    expect ended.exit_code == 0 and ended.stdout.starts_with("I ♥ GRANDMA ALWAYS X O X O X\n")
    expect ended.stdout.contains("it is 249 x 190 mm.")
  })
}

test "a run replaces its own six files, and a refused one changes none" with scenarios {
  with_tool(() => {
    expect run_command("bye --out fresh").exit_code == 0
    expect run_command("good night earth --paper a3").exit_code == 0
    write_file("box/mine.svg", "my own drawing")

    expect run_command("bye").exit_code == 0
    expect run_command(each("'bye <3'", "incomprehensibly")).exit_code == 1
    expect read_file("box/mine.svg") == "my own drawing"
    for name in names {
      expect read_file("box/{name}") is some(drawing) and read_file("fresh/{name}") == drawing
    }
  })
}

test "a run replaces an older box of five files with its six" with scenarios {
  with_tool(() => {
    for name in older_names() { write_file("box/{name}", "an older box") }
    for command in ["Unforgettable", "Unforgettable --out new"] {
      expect run_command(command).exit_code == 0
    }

    expect is_all_of("new")
  })
}

test "my own picture stops a run in a folder that has no box" with scenarios {
  (command, folder, name) =
    each(("bye -o .", "", "preview.svg"), ("bye --cuts --out art", "art/", "opening.svg"))

  with_tool(() => {
    write_file("{folder}{name}", my_cat)
    ended = run_command(command)
    expect ended.exit_code == 3 and ended.stdout == ""
    expect ended.stderr.contains(name) and ended.stderr.contains("another folder")

    // A bad message or option is reported first.
    expect run_command("{command} incomprehensibly").exit_code == 1
    expect run_command("{command} --paper a5").exit_code == 2
    expect read_file("{folder}{name}") == my_cat and read_file("{folder}1-face.svg") is none
  })
}

test "pictures that the program drew are replaced, even with no sheet beside them" with scenarios {
  name = each("preview.svg", "opening.svg")
  with_tool(() => {
    longest = "'{"&&&&&&&&&&&&&&& ".repeat(3)}' --paper a3"
    for command in ["{each("x", longest)} --out old", "bye --out new"] {
      expect run_command(command).exit_code == 0
    }

    write_file("box/{name}", read_file("old/{name}") else panic("it was just written"))
    expect run_command("bye").exit_code == 0 and is_all_of("new")
  })
}

test "my picture of another name doesn't stop a run" with scenarios {
  with_tool(() => {
    write_file("art/cat.svg", my_cat)
    expect run_command("bye --out art").exit_code == 0
    expect read_file("art/cat.svg") == my_cat
  })
}

test "--cuts adds one file and a line that counts its cuts, and changes nothing else"
    with scenarios {
  (command, folder, count, words, open, flat, paper) = each(
    ("good night earth --cuts", "box", 16, "GOOD NIGHT EARTH", "232 x 186 x 35", "267 x 186", "A4"),
    (
      "--cuts 'Good luck in Australia, Sam'",
      "box",
      25,
      "GOOD LUCK IN AUSTRALIA, SAM",
      "230 x 186 x 37",
      "267 x 186",
      "A4",
    ),
    (
      "\"My battery is low and it's getting dark\" --paper a3 --cuts --out rover",
      "rover",
      34,
      "MY BATTERY IS LOW AND IT'S GETTING DARK",
      "342 x 272 x 48",
      "390 x 272",
      "A3",
    ),
    ("♥ --cuts --paper tabloid", "box", 3, "♥", "315 x 254 x 86", "401 x 254", "Tabloid"),
    ("tschüß --cuts", "box", 9, "TSCHÜSS", "208 x 186 x 59", "267 x 186", "A4"),
  )

  with_tool(() => {
    five_lines = """
      {words}
      The box is {open} mm.
      Flat, with its stand, it is {flat} mm.
      Print the four sheets in {folder} on {paper} card at 100%.
      To see it first, open preview.svg or opening.svg.

      """
    expect run_command(command.replace("--cuts", "")) == CommandResult { stdout: five_lines }
    expect read_file("{folder}/face-cuts.svg") is none
    without_cuts = names.map(name => read_file("{folder}/{name}"))

    expect run_command(command) == CommandResult {
      stdout: "{five_lines}face-cuts.svg has {count} cuts, for a cutting machine.\n",
    }

    expect read_file("{folder}/face-cuts.svg") is some(cuts) and cuts.count("<path ") == count
    are_the_same = names.map(name => read_file("{folder}/{name}")) == without_cuts
    expect are_the_same
  })
}

test "--cuts is in the help, and after -- it's a word of the message" with scenarios {
  with_tool(() => {
    expect run_command("--help").stdout.lines().any(line => {
      line.starts_with("  --cuts ") and line.contains("face-cuts.svg")
    })

    expect run_command("-- bye --cuts") == CommandResult {
      stdout: """
        BYE --CUTS
        The box is 221 x 186 x 46 mm.
        Flat, with its stand, it is 267 x 186 mm.
        Print the four sheets in box on A4 card at 100%.
        To see it first, open preview.svg or opening.svg.

        """,
    }

    expect read_file("box/face-cuts.svg") is none
  })
}

test "--cuts changes no refusal, and a refused run leaves the old cuts" with scenarios {
  (command, exit_code, hint) = each(
    ("Congratulations", 1, "a3"),
    ("", 1, "farewell"),
    ("bye --paper a5", 2, "--paper has to be one of"),
    ("bye --out taken", 3, "taken"),
  )

  with_tool(() => {
    write_file("box/face-cuts.svg", "old cuts")
    ended = run_command("{command} --cuts")
    expect ended.exit_code == exit_code and ended.stdout == "" and ended.stderr.contains(hint)
    expect ended == run_command(command)
    expect read_file("box/face-cuts.svg") == "old cuts"
  })
}

test "an earlier box's cuts are replaced, or without --cuts removed" with scenarios {
  command = each("bye", "bye --cuts")
  with_tool(() => {
    for run in ["hello --cuts", command, "{command} --out new"] {
      expect run_command(run).exit_code == 0
    }

    expect is_all_of("new")
    expect (read_file("box/face-cuts.svg") is none) == (command == "bye")
  })
}

test "a run that can't be rid of the old cuts leaves the old box to go with them" with scenarios {
  with_tool(() => {
    for command in ["hello --cuts", "hello --cuts --out old"] {
      expect run_command(command).exit_code == 0
    }

    main_host().edit_disk(disk => { disk.denied = ["box/face-cuts.svg"] })
    expect run_command(each("bye", "bye --cuts")).exit_code == 3
    main_host().edit_disk(disk => { disk.denied = [] })
    expect is_all_of("old")
  })
}

test "a folder that has the cuts' name is left alone, and only stops a run with --cuts"
    with scenarios {
  with_tool(() => {
    write_file("box/face-cuts.svg/mine.svg", "my own drawing")
    expect run_command("bye").exit_code == 0
    expect run_command("bye --cuts").exit_code == 3
    expect read_file("box/face-cuts.svg/mine.svg") == "my own drawing"
  })
}

test "every sheet counts four, and the first three point to the stand" with scenarios {
  with_tool(() => {
    expect run_command("bye").exit_code == 0
    for i, name in names[..4] {
      sheet = read_file("box/{name}") else panic("it was just written")
      expect sheet.contains(">Sheet {i + 1} of 4: ") and not sheet.contains("three")
      expect sheet.contains("stand is on sheet 4") == (i < 3)
      expect sheet.contains("Make the stand, as sheet 4 says") == (i == 2)
    }
  })
}

test "a message that can't be made is refused with a reason, and nothing is written"
    with scenarios {
  with_tool(() => {
    expect run_command(each("", "' '"))
      == refusal("give a few words of farewell, as in: last-message good night earth")
    expect run_command("'bye <3'")
      == refusal("there's no letter for \"<\". Use A to Z, 0 to 9 and . , ' - : ! ? & ♥")

    too_long = "the message doesn't fit on A4 with windows that can be cut by hand"
    expect run_command(each("incomprehensibly", "Congratulations"))
      == refusal("{too_long}. Shorten it, or use --paper a3")
    expect run_command("bye ".repeat(40)) == refusal("{too_long}. Use fewer or shorter words")
    expect read_file("box/1-face.svg") is none
  })
}

test "someone with Letter card is sent to Tabloid, unless only A3 will do" with scenarios {
  (words, larger) = each(
    ("Congratulations", "tabloid"),
    ("'Good luck in Australia, Sam'", "tabloid"),
    ("Donaudampfschiffers", "a3"),
  )

  with_tool(() => {
    too_long = "the message doesn't fit on Letter with windows that can be cut by hand"
    expect run_command("{words} --paper letter")
      == refusal("{too_long}. Shorten it, or use --paper {larger}")
  })
}

test "a character that's invisible, or looks like a letter, is refused by its number"
    with scenarios {
  with_tool(() => {
    advice = "Use A to Z, 0 to 9 and . , ' - : ! ? & ♥"
    expect run_command("good\u{200b}bye")
      == refusal("there's no letter for \"\u{200b}\" (U+200B). {advice}")
    expect run_command("5µ") == refusal("there's no letter for \"µ\" (U+00B5). {advice}")
  })
}

test "a word that begins with a dash is part of the message inside quotes, or after --"
    with scenarios {
  with_tool(() => {
    ended = run_command(each("'bye -oscar'", "-- bye -oscar"))
    expect ended.exit_code == 0 and ended.stdout.starts_with("BYE -OSCAR\n")
  })
}

test "a wrong option exits with 2, and a folder that can't be made with 3" with scenarios {
  with_tool(() => {
    expect run_command("bye --paper a5").exit_code == 2
    expect run_command("bye --out taken").exit_code == 3
    expect read_file("taken") == "a file"
  })
}

test "a run that can't replace the sky leaves the old face to go with it" with scenarios {
  with_tool(() => {
    expect run_command("hello").exit_code == 0
    face = read_file("box/1-face.svg")
    main_host().edit_disk(disk => { disk.denied = ["box/2-sky.svg"] })

    expect run_command("bye").exit_code == 3
    is_the_old_face = read_file("box/1-face.svg") == face
    expect is_the_old_face
  })
}

// Whether each file that's in the folder box is whole, and the same as in this other folder.
fn is_part_of(other: Str) -> Bool {
  names_with_cuts.all(name => read_file("box/{name}") is none or is_same_in(other, name))
}

fn is_all_of(other: Str) -> Bool {
  names.all(name => is_same_in(other, name))
    and read_file("box/face-cuts.svg") == read_file("{other}/face-cuts.svg")
}

fn is_same_in(other: Str, name: Str) -> Bool {
  read_file("box/{name}") is some(drawing) and read_file("{other}/{name}") == drawing
}

test "whatever stops a run, the folder never holds parts of two boxes" with scenarios {
  (old_run, new_run) = each(("hello", "bye"), ("hello --cuts", "bye"), ("hello", "bye --cuts"))
  with_tool(() => {
    for command in ["{old_run} --out old", "{new_run} --out new", old_run] {
      expect run_command(command).exit_code == 0
    }

    ended = simulate(() => run_command(new_run))
    expect is_part_of("old") or is_part_of("new")
    expect ended.exit_code != 0 or is_all_of("new")

    expect run_command(new_run).exit_code == 0
    expect is_all_of("new")
  })
}

test "two runs at once leave one whole box" with scenarios {
  set_time_limit(120s)
  with_tool(() => check_concurrent("hello", "bye"))
}

test "two runs at once leave the cuts only with their own box" with scenarios {
  set_time_limit(120s)
  with_tool(() => check_concurrent("hello --cuts", "bye"))
}
