// Reads the words of farewell.
import unicode
import ./font { Glyph }

pub type Word = List<Glyph> where it.size > 0
pub type Message = List<Word> where it.size > 0
pub type Unreadable = empty | unknown_character(Text)

// Phones and word processors put these in place of what was typed.
table plain_form(character: Char) -> Str? {
  '‘' or '’' or '\u{2bc}'               => "'"
  '…'                                   => "..."
  '\u{2010}'..='\u{2015}'               => "-"
  // These only pick the style of the character before, such as a red heart or a plain one.
  '\u{fe00}'..='\u{fe0f}'               => ""
  '\u{e0100}'..='\u{e01ef}'             => ""
  '\u{180b}'..='\u{180d}' or '\u{180f}' => ""
  else                                  => none
}

pub fn parse(text: Str) -> Message {
  var plain = ""
  for character in text.chars {
    if plain_form(character) is some(form) { plain.add(form) } else { plain.push_char(character) }
  }

  var words = List<Word>()
  for word in unicode.words(plain) {
    var glyphs = List<Glyph>()
    for typed in unicode.graphemes(word) {
      // One letter can have two capitals, as ß does.
      capitals = unicode.upper(typed)
      for capital in unicode.graphemes(capitals) {
        glyphs.push(font.glyph(capital) else fail Unreadable.unknown_character(typed))
      }
    }

    words.push(glyphs)
  }

  Message.of(words) else fail Unreadable.empty
}

pub fn spell(words: [Word]) -> Text {
  words.map(word => word.map(glyph => glyph.text).join("")).join(" ")
}

expect spell(parse("  Good night,\n\tEarth ")) == "GOOD NIGHT, EARTH"
expect spell(parse("¡adio\u{301}s! tschüß, it’s ❤️…")) == "¡ADIÓS! TSCHÜSS, IT'S ❤..."
expect spell(parse("i ♥\u{fe0e} u")) == "I ♥ U"
expect spell(parse("it\u{2bc}s good\u{2011}bye \u{2015}")) == "IT'S GOOD-BYE -"
expect parse("à")[0].size == 1
expect parse(" \n") fails :empty
expect parse("bye @ll") fails :unknown_character("@")
