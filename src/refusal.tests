test "whatever character is refused, the reason says which one was typed" {
  for code in 0..0x20000 {
    typed = Char.of(u32(code)) else continue
    _ = message.parse("a {typed}") catch e {
      name = if 0x20 < code < 0x7f { "\"{typed}\"" } else { "U+{code.hex(4).upper_ascii()}" }
      expect why_unreadable(e).contains(name)
    }
  }
}

fn fits(words: Message, paper: Paper) -> Bool {
  _ = layout.arrange(words, paper) catch _ { return false }
  true
}

test "a refusal names a paper that will do, if any will, and for Letter that's Tabloid first" {
  text = "{"W".repeat(each(1, 4, 7, 14, 19))} ".repeat(each(1, 4, 6, 12, 24, 48))
  words = message.parse(text)
  will_do = Paper.all.filter(paper => fits(words, paper))
  for paper in Paper.all.filter(paper => not will_do.has(paper)) {
    wanted = if paper is :letter and will_do.has(:tabloid) {
      Paper.tabloid
    } else {
      will_do.first()
    }

    advice = if wanted is some(other) { "use --paper {other.name}" } else { "or shorter words" }
    expect why_too_long(words, paper).ends_with(advice)
  }
}
