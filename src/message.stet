// Reads the words of farewell.
import unicode
import ./font { Glyph }

pub type Word = List<Glyph> where it.size > 0
pub type Message = List<Word> where it.size > 0
pub type Unreadable = empty | unknown_character(Text)

pub fn parse(text: Str) -> Message {
  // Phones and word processors put these in place of what was typed.
  plain = unicode.upper(text)
    .replace("’", "'")
    .replace("‘", "'")
    .replace("…", "...")
    .replace("–", "-")
    .replace("—", "-")
    .replace("\u{fe0f}", "")

  var words = List<Word>()
  for word in unicode.words(plain) {
    var glyphs = List<Glyph>()
    for character in unicode.graphemes(word) {
      glyphs.push(font.glyph(character) else fail Unreadable.unknown_character(character))
    }

    words.push(glyphs)
  }

  Message.of(words) else fail Unreadable.empty
}

pub fn spell(words: [Word]) -> Text {
  words.map(word => word.map(glyph => glyph.text).join("")).join(" ")
}

expect spell(parse("  Good night,\n\tEarth ")) == "GOOD NIGHT, EARTH"
expect spell(parse("¡adio\u{301}s! tschüß, it’s ❤️…")) == "¡ADIÓS! TSCHÜSS, IT'S ❤..."
expect spell(parse("i ♥\u{fe0e} u")) == "I ♥ U"
expect spell(parse("it\u{2bc}s good\u{2011}bye \u{2015}")) == "IT'S GOOD-BYE -"
expect parse("à")[0].size == 1
expect parse(" \n") fails :empty
expect parse("bye @ll") fails :unknown_character("@")
