// What a run that makes a box prints and writes. Those that are refused are in refusal.tests, and
// what becomes of the files that a folder already has is in box_folder.tests.
import server/scenarios { CommandResult, read_file, run_command }
import ./run_helpers { five_lines, names, with_tool }

test "it writes four sheets and two pictures, and the same ones each time" with scenarios {
  with_tool(() => {
    expect run_command("good night earth")
      == CommandResult { stdout: five_lines("GOOD NIGHT EARTH", "232 x 186 x 35", "267 x 186") }

    expect run_command("'Good night Earth' --out a/b").exit_code == 0
    for name in ["1-face.svg", "2-sky.svg", "3-probe.svg", "4-stand.svg"] {
      expect read_file("box/{name}") is some(sheet) and sheet.contains(`width="297mm"`)
      expect read_file("a/b/{name}") == read_file("box/{name}")
    }

    expect read_file("box/preview.svg") is some(stages)
      and stages.contains("Open, from above, on its stand")
    expect read_file("box/opening.svg") is some(film) and film.contains("<animateTransform")
  })
}

test "it gives the box's size on every paper, and --cuts only adds a file and a count of the cuts"
    with scenarios {
  // Each command is run without --cuts first.
  (command, words, open, flat, folder, paper, count) = each(
    ("good night earth --cuts", "GOOD NIGHT EARTH", "232 x 186 x 35", "267 x 186", "box", "A4", 16),
    (
      "--cuts 'Good luck in Australia, Sam'",
      "GOOD LUCK IN AUSTRALIA, SAM",
      "230 x 186 x 37",
      "267 x 186",
      "box",
      "A4",
      25,
    ),
    (
      "Unforgettable -o old --cuts",
      "UNFORGETTABLE",
      "208 x 186 x 59",
      "267 x 186",
      "old",
      "A4",
      15,
    ),
    ("tschüß --cuts", "TSCHÜSS", "208 x 186 x 59", "267 x 186", "box", "A4", 9),
    ("It’s good—bye… --cuts", "IT'S GOOD-BYE...", "217 x 186 x 50", "267 x 186", "box", "A4", 17),
    ("Bye --paper letter --cuts", "BYE", "194 x 190 x 55", "249 x 190", "box", "Letter", 5),
    (
      "'go dear the journey the' --paper letter --cuts",
      "GO DEAR THE JOURNEY THE",
      "219 x 190 x 30",
      "249 x 190",
      "box",
      "Letter",
      21,
    ),
    (
      "'I ♥ Grandma always x o x o' --paper letter --cuts",
      "I ♥ GRANDMA ALWAYS X O X O",
      "219 x 190 x 30",
      "249 x 190",
      "box",
      "Letter",
      21,
    ),
    (
      "\"My battery is low and it's getting dark\" --paper a3 --cuts --out rover",
      "MY BATTERY IS LOW AND IT'S GETTING DARK",
      "342 x 272 x 48",
      "390 x 272",
      "rover",
      "A3",
      34,
    ),
    ("♥ --cuts --paper tabloid", "♥", "315 x 254 x 86", "401 x 254", "box", "Tabloid", 3),
  )

  with_tool(() => {
    printed = five_lines(words, open, flat, folder, paper)
    expect run_command(command.replace("--cuts", "")) == CommandResult { stdout: printed }
    expect read_file("{folder}/face-cuts.svg") is none
    without_cuts = names.map(name => read_file("{folder}/{name}"))

    expect run_command(command) == CommandResult {
      stdout: "{printed}face-cuts.svg has {count} cuts, for a cutting machine.\n",
    }

    expect read_file("{folder}/face-cuts.svg") is some(cuts) and cuts.count("<path ") == count
    are_the_same = names.map(name => read_file("{folder}/{name}")) == without_cuts
    expect are_the_same
  })
}

test "20 letters fit on Letter, even with two long words among many short ones" with scenarios {
  with_tool(() => {
    command = "'I ♥ Grandma always x o x o x' --paper letter"
    printed =
      five_lines("I ♥ GRANDMA ALWAYS X O X O X", "217 x 190 x 32", "249 x 190", paper: "Letter")
    expect run_command(command) == CommandResult { stdout: printed }
    expect run_command("{command} --cuts")
      == CommandResult { stdout: "{printed}face-cuts.svg has 22 cuts, for a cutting machine.\n" }
  })
}

test "every sheet counts four, and the first three point to the stand" with scenarios {
  with_tool(() => {
    expect run_command("bye").exit_code == 0
    for i, name in names[..4] {
      sheet = read_file("box/{name}") else panic("it was just written")
      expect sheet.contains(">Sheet {i + 1} of 4: ") and not sheet.contains("three")
      expect sheet.contains("stand is on sheet 4") == (i < 3)
      expect sheet.contains("Make the stand, as sheet 4 says") == (i == 2)
    }
  })
}

test "--cuts is in the help, and after -- it's a word of the message" with scenarios {
  with_tool(() => {
    expect run_command("--help").stdout.lines().any(line => {
      line.starts_with("  --cuts ") and line.contains("face-cuts.svg")
    })

    expect run_command("-- bye --cuts")
      == CommandResult { stdout: five_lines("BYE --CUTS", "221 x 186 x 46", "267 x 186") }

    expect read_file("box/face-cuts.svg") is none
  })
}

test "a word that begins with a dash is part of the message inside quotes, or after --"
    with scenarios {
  with_tool(() => {
    ended = run_command(each("'bye -oscar'", "-- bye -oscar"))
    expect ended.exit_code == 0 and ended.stdout.starts_with("BYE -OSCAR\n")
  })
}
