// Runs that are refused, and what they say. Those that the user's own picture stops are in
// box_folder.tests.
import server/scenarios { CommandResult, read_file, run_command, write_file }
import ./run_helpers { with_tool }

fn refusal(problem: Str) -> CommandResult {
  CommandResult { exit_code: 1, stderr: "last-message: {problem}\n" }
}

fn fits(words: Message, paper: Paper) -> Bool {
  _ = layout.arrange(words, paper) catch _ { return false }
  true
}

// Every kind of refusal.

test "a message that can't be made is refused with a reason, and nothing is written"
    with scenarios {
  with_tool(() => {
    expect run_command(each("", "' '"))
      == refusal("give a few words of farewell, as in: last-message good night earth")
    expect run_command("'bye <3'")
      == refusal("there's no letter for \"<\". Use A to Z, 0 to 9 and . , ' - : ! ? & ♥")

    too_long = "the message doesn't fit on A4 with windows that can be cut by hand"
    expect run_command(each("incomprehensibly", "Congratulations"))
      == refusal("{too_long}. Shorten it, or use --paper a3")
    expect run_command("bye ".repeat(40)) == refusal("{too_long}. Use fewer or shorter words")
    expect read_file("box/1-face.svg") is none
  })
}

test "a wrong option exits with 2, and a folder that can't be made with 3" with scenarios {
  with_tool(() => {
    ended = run_command("bye --paper a5")
    expect ended.exit_code == 2 and ended.stderr.contains("tabloid")
    expect run_command("bye --out taken").exit_code == 3
    expect read_file("taken") == "a file"
  })
}

test "--cuts changes no refusal, and a refused run leaves the old cuts" with scenarios {
  (command, exit_code, hint) = each(
    ("Congratulations", 1, "a3"),
    ("", 1, "farewell"),
    ("bye --paper a5", 2, "--paper has to be one of"),
    ("bye --out taken", 3, "taken"),
  )

  with_tool(() => {
    write_file("box/face-cuts.svg", "old cuts")
    ended = run_command("{command} --cuts")
    expect ended.exit_code == exit_code and ended.stdout == "" and ended.stderr.contains(hint)
    expect ended == run_command(command)
    expect read_file("box/face-cuts.svg") == "old cuts"
  })
}

// A character that the font lacks is named.

test "a character that's invisible, or looks like a letter, is refused by its number"
    with scenarios {
  with_tool(() => {
    advice = "Use A to Z, 0 to 9 and . , ' - : ! ? & ♥"
    expect run_command("good\u{200b}bye")
      == refusal("there's no letter for \"\u{200b}\" (U+200B). {advice}")
    expect run_command("5µ") == refusal("there's no letter for \"µ\" (U+00B5). {advice}")
  })
}

test "whatever character is refused, the reason says which one was typed" {
  for code in 0..0x20000 {
    typed = Char.of(u32(code)) else continue
    _ = message.parse("a {typed}") catch e {
      name = if 0x20 < code < 0x7f { "\"{typed}\"" } else { "U+{code.hex(4).upper_ascii()}" }
      expect why_unreadable(e).contains(name)
    }
  }
}

// A message that's too long is sent to a paper that will do.

test "someone with Letter card is sent to Tabloid, unless only A3 will do" with scenarios {
  (words, larger) = each(
    ("Congratulations", "tabloid"),
    ("'Good luck in Australia, Sam'", "tabloid"),
    ("Donaudampfschiffers", "a3"),
  )

  with_tool(() => {
    too_long = "the message doesn't fit on Letter with windows that can be cut by hand"
    expect run_command("{words} --paper letter")
      == refusal("{too_long}. Shorten it, or use --paper {larger}")
    expect run_command("{"bye ".repeat(40)}--paper letter")
      == refusal("{too_long}. Use fewer or shorter words")
  })
}

test "a refusal names a paper that will do, if any will, and for Letter that's Tabloid first" {
  text = "{"W".repeat(each(1, 4, 7, 14, 19))} ".repeat(each(1, 4, 6, 12, 24, 48))
  words = message.parse(text)
  will_do = Paper.all.filter(paper => fits(words, paper))
  for paper in Paper.all.filter(paper => not will_do.has(paper)) {
    wanted = if paper is :letter and will_do.has(:tabloid) {
      Paper.tabloid
    } else {
      will_do.first()
    }

    advice = if wanted is some(other) { "use --paper {other.name}" } else { "or shorter words" }
    expect why_too_long(words, paper).ends_with(advice)
  }
}
