// What a run that makes a box prints and writes. Those that are refused are in refusal.tests, and
// what becomes of the files that a folder already has is in box_folder.tests.
import server/scenarios { CommandResult, read_file, run_command }
import ./run_helpers { names, with_tool }

test "it writes four sheets and two pictures, and the same ones each time" with scenarios {
  with_tool(() => {
    expect run_command("good night earth") == CommandResult {
      stdout: """
        GOOD NIGHT EARTH
        The box is 232 x 186 x 35 mm.
        Flat, with its stand, it is 267 x 186 mm.
        Print the four sheets in box on A4 card at 100%.
        To see it first, open preview.svg or opening.svg.

        """,
    }

    expect run_command("'Good night Earth' --out a/b").exit_code == 0
    for name in ["1-face.svg", "2-sky.svg", "3-probe.svg", "4-stand.svg"] {
      expect read_file("box/{name}") is some(sheet) and sheet.contains(`width="297mm"`)
      expect read_file("a/b/{name}") == read_file("box/{name}")
    }

    expect read_file("box/preview.svg") is some(stages)
      and stages.contains("Open, from above, on its stand")
    expect read_file("box/opening.svg") is some(film) and film.contains("<animateTransform")
  })
}

test "it gives the box's size, open and flat, on every paper" with scenarios {
  (command, words, open, flat, place) = each(
    ("Bye --paper letter", "BYE", "194 x 190 x 55", "249 x 190", "box on Letter"),
    (
      "'go dear the journey the' --paper letter",
      "GO DEAR THE JOURNEY THE",
      "219 x 190 x 30",
      "249 x 190",
      "box on Letter",
    ),
    (
      "\"My battery is low and it's getting dark\" --paper a3 --out rover",
      "MY BATTERY IS LOW AND IT'S GETTING DARK",
      "342 x 272 x 48",
      "390 x 272",
      "rover on A3",
    ),
    (
      "'I ♥ Grandma always x o x o' --paper letter",
      "I ♥ GRANDMA ALWAYS X O X O",
      "219 x 190 x 30",
      "249 x 190",
      "box on Letter",
    ),
    ("♥ --paper tabloid", "♥", "315 x 254 x 86", "401 x 254", "box on Tabloid"),
    ("Unforgettable -o old", "UNFORGETTABLE", "208 x 186 x 59", "267 x 186", "old on A4"),
    (
      "'Good luck in Australia, Sam'",
      "GOOD LUCK IN AUSTRALIA, SAM",
      "230 x 186 x 37",
      "267 x 186",
      "box on A4",
    ),
  )

  with_tool(() => {
    expect run_command(command) == CommandResult {
      stdout: """
        {words}
        The box is {open} mm.
        Flat, with its stand, it is {flat} mm.
        Print the four sheets in {place} card at 100%.
        To see it first, open preview.svg or opening.svg.

        """,
    }
  })
}

test "20 letters fit on Letter, even with two long words among many short ones" with scenarios {
  with_tool(() => {
    ended = run_command("'I ♥ Grandma always x o x o x' --paper letter")
    expect ended.exit_code == 0 and ended.stdout.starts_with("I ♥ GRANDMA ALWAYS X O X O X\n")
    expect ended.stdout.contains("it is 249 x 190 mm.")
  })
}

test "--cuts adds one file and a line that counts its cuts, and changes nothing else"
    with scenarios {
  (command, folder, count, words, open, flat, paper) = each(
    ("good night earth --cuts", "box", 16, "GOOD NIGHT EARTH", "232 x 186 x 35", "267 x 186", "A4"),
    (
      "--cuts 'Good luck in Australia, Sam'",
      "box",
      25,
      "GOOD LUCK IN AUSTRALIA, SAM",
      "230 x 186 x 37",
      "267 x 186",
      "A4",
    ),
    (
      "\"My battery is low and it's getting dark\" --paper a3 --cuts --out rover",
      "rover",
      34,
      "MY BATTERY IS LOW AND IT'S GETTING DARK",
      "342 x 272 x 48",
      "390 x 272",
      "A3",
    ),
    ("♥ --cuts --paper tabloid", "box", 3, "♥", "315 x 254 x 86", "401 x 254", "Tabloid"),
    ("tschüß --cuts", "box", 9, "TSCHÜSS", "208 x 186 x 59", "267 x 186", "A4"),
  )

  with_tool(() => {
    five_lines = """
      {words}
      The box is {open} mm.
      Flat, with its stand, it is {flat} mm.
      Print the four sheets in {folder} on {paper} card at 100%.
      To see it first, open preview.svg or opening.svg.

      """
    expect run_command(command.replace("--cuts", "")) == CommandResult { stdout: five_lines }
    expect read_file("{folder}/face-cuts.svg") is none
    without_cuts = names.map(name => read_file("{folder}/{name}"))

    expect run_command(command) == CommandResult {
      stdout: "{five_lines}face-cuts.svg has {count} cuts, for a cutting machine.\n",
    }

    expect read_file("{folder}/face-cuts.svg") is some(cuts) and cuts.count("<path ") == count
    are_the_same = names.map(name => read_file("{folder}/{name}")) == without_cuts
    expect are_the_same
  })
}

test "every sheet counts four, and the first three point to the stand" with scenarios {
  with_tool(() => {
    expect run_command("bye").exit_code == 0
    for i, name in names[..4] {
      sheet = read_file("box/{name}") else panic("it was just written")
      expect sheet.contains(">Sheet {i + 1} of 4: ") and not sheet.contains("three")
      expect sheet.contains("stand is on sheet 4") == (i < 3)
      expect sheet.contains("Make the stand, as sheet 4 says") == (i == 2)
    }
  })
}

test "--cuts is in the help, and after -- it's a word of the message" with scenarios {
  with_tool(() => {
    expect run_command("--help").stdout.lines().any(line => {
      line.starts_with("  --cuts ") and line.contains("face-cuts.svg")
    })

    expect run_command("-- bye --cuts") == CommandResult {
      stdout: """
        BYE --CUTS
        The box is 221 x 186 x 46 mm.
        Flat, with its stand, it is 267 x 186 mm.
        Print the four sheets in box on A4 card at 100%.
        To see it first, open preview.svg or opening.svg.

        """,
    }

    expect read_file("box/face-cuts.svg") is none
  })
}

test "a word that begins with a dash is part of the message inside quotes, or after --"
    with scenarios {
  with_tool(() => {
    ended = run_command(each("'bye -oscar'", "-- bye -oscar"))
    expect ended.exit_code == 0 and ended.stdout.starts_with("BYE -OSCAR\n")
  })
}
