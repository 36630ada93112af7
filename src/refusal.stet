// What a run says when it won't make a box.
import system
import ./box_folder { OwnPicture }
import ./layout
import ./message { Message }
import ./paper { Paper }

pub fn why_unreadable(reason: message.Unreadable) -> Text {
  match reason {
    :empty => "give a few words of farewell, as in: last-message good night earth"
    :unknown_character(character) =>
      "there's no letter for {name_of(character)}. Use A to Z, 0 to 9 and . , ' - : ! ? & ♥"
  }
}

// A character may be invisible, or look just like one that's allowed, so this adds its number.
fn name_of(character: Str) -> Text {
  is_plain = character.bytes.all(byte => byte is '!'..='~')
  is_stray_bytes = system.encode_file_name(character) != copy character.bytes  // It isn't UTF-8.
  if is_plain or is_stray_bytes { return "\"{character}\"" }

  numbers = character.char_list().map(part => "U+{Int(part).hex(4).upper_ascii()}")
  "\"{character}\" ({numbers.join(" ")})"
}

pub fn why_too_long(words: Message, paper: Paper) -> Text {
  problem = "the message doesn't fit on {paper.title} with windows that can be cut by hand"

  // Where Letter card is sold, Tabloid is easier to buy than A4 or A3.
  others: List<Paper> = if paper is :letter { [:tabloid, :a4, :a3] } else { Paper.all }
  for other in others {
    _ = layout.arrange(words, other) catch _ { continue }
    return "{problem}. Shorten it, or use --paper {other.name}"
  }

  "{problem}. Use fewer or shorter words"
}

// This is a LogLine so that a path with spaces or control characters is quoted.
pub fn why_in_the_way(picture: OwnPicture) -> LogLine {
  "{picture.path} wasn't drawn by this program, so nothing was written. Choose another folder with --out"
}
