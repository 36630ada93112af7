// These take their characters from Unicode's own tables.
fn characters_with(property: Str) -> List<Char> {
  ranges = unicode.property_ranges(property) else panic("Unicode has this property")
  var found = List<Char>()
  for range in ranges.chunks(2) {
    for code in range[0]..=range[1] {
      found.push(Char.of(u32(code)) else panic("it's a character"))
    }
  }

  expect not found.is_empty()
  found
}

test "a code that only picks a character's style changes no message" {
  for selector in characters_with("Variation_Selector") {
    expect spell(parse("i ♥{selector} u{selector} {selector}")) == "I ♥ U"
    expect parse("{selector}") fails :empty
  }
}

test "every hyphen and dash of general punctuation is a dash" {
  dashes = characters_with("Dash_Punctuation").filter(dash => dash is '\u{2000}'..='\u{206f}')
  expect dashes.size == 6
  for dash in dashes { expect spell(parse("good{dash}bye")) == "GOOD-BYE" }
}
