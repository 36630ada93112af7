// The message's own lettering. A font from the printer's machine could be any size, and these
// letters have to fit their windows exactly.
//
// A letter is drawn with a round pen, whose centre stays on a grid that's 8 units by 12.
import unicode

pub const pen_width = 2
pub const accent_pen_width = 1.3

// The size of the ink, in the grid's units.
pub const ink_height = 12 + pen_width
pub const max_ink_width = 8 + pen_width

pub data Point { x: F64, y: F64 }
pub type Step = move(Point) | line(Point) | curve(control: Point, end: Point)

// The points are measured from the top left corner of the ink, which is `width` wide.
pub data Glyph { text: Text, width: Int, strokes: List<Step>, accent: List<Step> }

const ring = "M4 0 Q0 0 0 4 L0 8 Q0 12 4 12 Q8 12 8 8 L8 4 Q8 0 4 0"
const bowl = "M0 12 L0 0 L4 0 Q8 0 8 3.5 Q8 7 4 7 L0 7"

// These are in SVG's notation for paths.
table outline(letter: Char) -> Str? {
  'A'        => "M0 12 L4 0 L8 12 M1.3 8.6 L6.7 8.6"
  'B'        => "M0 0 L0 12 L4.5 12 Q8 12 8 8.8 Q8 5.6 4 5.6 L0 5.6 M0 0 L4 0 Q7 0 7 2.8 Q7 5.6 4 5.6"
  'C'        => "M8 2 Q7 0 4.4 0 Q0 0 0 4.5 L0 7.5 Q0 12 4.4 12 Q7 12 8 10"
  'D'        => "M0 0 L0 12 L3 12 Q8 12 8 7 L8 5 Q8 0 3 0 L0 0"
  'E'        => "M7 0 L0 0 L0 12 L7 12 M0 5.8 L5.5 5.8"
  'F'        => "M7 0 L0 0 L0 12 M0 6 L5.5 6"
  'G'        => "M7.6 1.7 Q6.6 0 4.3 0 Q0 0 0 4.5 L0 7.5 Q0 12 4.2 12 Q8 12 8 8.5 L8 6.6 L4.6 6.6"
  'H'        => "M0 0 L0 12 M8 0 L8 12 M0 6 L8 6"
  'I'        => "M0 0 L6 0 M3 0 L3 12 M0 12 L6 12"
  'J'        => "M3 0 L7 0 L7 8.5 Q7 12 3.5 12 Q0 12 0 9"
  'K'        => "M0 0 L0 12 M7.5 0 L0 7.5 M3 5 L8 12"
  'L'        => "M0 0 L0 12 L7 12"
  'M'        => "M0 12 L0 0 L4 7.5 L8 0 L8 12"
  'N'        => "M0 12 L0 0 L8 12 L8 0"
  'O'        => ring
  'P'        => bowl
  'Q'        => tailed_ring
  'R'        => legged_bowl
  'S'        => "M7.5 1.6 Q6.4 0 4 0 Q.4 0 .4 3 Q.4 5 4 5.8 Q8 6.7 8 9 Q8 12 4 12 Q1.2 12 0 10.2"
  'T'        => "M0 0 L8 0 M4 0 L4 12"
  'U'        => "M0 0 L0 8 Q0 12 4 12 Q8 12 8 8 L8 0"
  'V'        => "M0 0 L4 12 L8 0"
  'W'        => "M0 0 L1.3 12 L4 5 L6.7 12 L8 0"
  'X'        => "M0 0 L8 12 M8 0 L0 12"
  'Y'        => "M0 0 L4 6.5 L8 0 M4 6.5 L4 12"
  'Z'        => "M.3 0 L8 0 L0 12 L8 12"
  'Ø'        => slashed_ring
  '0'        => "M3 0 Q0 0 0 4 L0 8 Q0 12 3 12 Q6 12 6 8 L6 4 Q6 0 3 0"
  '1'        => "M0 2.5 L3.3 0 L3.3 12 M0 12 L6 12"
  '2'        => "M.2 2.5 Q.8 0 4 0 Q7.6 0 7.6 3.3 Q7.6 5.2 5 7.4 L0 12 L8 12"
  '3'        => "M.5 0 L7.5 0 L3.4 4.8 Q8 4.8 8 8.4 Q8 12 4 12 Q1 12 0 10"
  '4'        => "M6 12 L6 0 L0 8.6 L8 8.6"
  '5'        => "M7.4 0 L1.2 0 L.6 5.2 Q2 4.6 4 4.6 Q8 4.6 8 8.3 Q8 12 4 12 Q1.2 12 0 10.3"
  '6'        => "M6 0 Q0 1 0 8 Q0 12 4 12 Q8 12 8 8.4 Q8 5 4.2 5 Q1.6 5 .2 7"
  '7'        => "M0 0 L8 0 L3 12"
  '8'        => eight
  '9'        => "M2 12 Q8 11 8 4 Q8 0 4 0 Q0 0 0 3.6 Q0 7 3.8 7 Q6.4 7 7.8 5"
  '.'        => "M0 11 L1 11 L1 12 L0 12 L0 11"
  ','        => "M2 8.5 L2 9.5 Q2 11 0 12"
  '\''       => "M2 0 L2 1.5 Q2 3.5 0 4.5"
  '-'        => "M0 6.5 L6 6.5"
  ':'        => "M0 3 L1 3 L1 4 L0 4 L0 3 M0 9 L1 9 L1 10 L0 10 L0 9"
  '!'        => "M0 0 L0 7.8 M0 11.7 L0 12"
  '¡'        => "M0 12 L0 4.2 M0 .3 L0 0"
  '?'        => "M0 2.4 Q.5 0 3.5 0 Q7 0 7 2.8 Q7 4.6 5 5.6 Q3.4 6.4 3.4 8 M3.4 11.7 L3.4 12"
  '¿'        => "M7 9.6 Q6.5 12 3.5 12 Q0 12 0 9.2 Q0 7.4 2 6.4 Q3.6 5.6 3.6 4 M3.6 .3 L3.6 0"
  '&'        => ampersand
  '♥' or '❤' => heart
  else       => none
}

const tailed_ring = "{ring} M4.6 8.2 L8 12"
const slashed_ring = "{ring} M8 0 L0 12"
const legged_bowl = "{bowl} M4 7 L8 12"

const eight = "M4 5.5 Q.7 5.5 .7 2.7 Q.7 0 4 0 Q7.3 0 7.3 2.7 Q7.3 5.5 4 5.5 "
  + "Q0 5.5 0 8.8 Q0 12 4 12 Q8 12 8 8.8 Q8 5.5 4 5.5"

const ampersand = "M8 12 L2.2 4.6 Q1.2 3.4 1.2 2.2 Q1.2 0 3.4 0 Q5.6 0 5.6 2.1 Q5.6 3.8 3 5.4 "
  + "Q0 7.2 0 9.2 Q0 12 3.2 12 Q6.6 12 8 7"

const heart = "M4 11 L.8 6.2 Q0 5 0 3.8 Q0 1.5 2 1.5 Q3.4 1.5 4 4 "
  + "Q4.6 1.5 6 1.5 Q8 1.5 8 3.8 Q8 5 7.2 6.2 L4 11"

// An accent's x is measured from the middle of its letter.
table accent_outline(mark: Char) -> Str? {
  '\u{300}' => "M-1.5 0 L1 2"
  '\u{301}' => "M-1 2 L1.5 0"
  '\u{302}' => "M-2.3 2 L0 0 L2.3 2"
  '\u{303}' => "M-3 1.7 Q-1.7 -.3 0 1 Q1.7 2.3 3 .3"
  '\u{308}' => "M-2 .6 L-2 1.6 M2 .6 L2 1.6"
  '\u{30a}' => "M0 -.3 Q-1.4 -.3 -1.4 1 Q-1.4 2.3 0 2.3 Q1.4 2.3 1.4 1 Q1.4 -.3 0 -.3"
  '\u{30c}' => "M-2.3 0 L0 2 L2.3 0"
  '\u{327}' => "M.4 9 Q2 11.8 -1 12.2"
  else      => none
}

fn parse_path(path: Str) -> List<Step> {
  var steps = List<Step>(), words = path.words().list(), at = 0
  while at < words.size {
    point = parse_point(words[at][1..], words[at + 1])
    steps.push(match words[at][0] {
      'M' => :move(point)
      'L' => :line(point)
      'Q' => :curve(point, parse_point(words[at + 2], words[at + 3]))
      else => panic("an outline has an unknown command")
    })

    at += if words[at][0] == 'Q' { 4 } else { 2 }
  }

  steps
}

fn parse_point(x: Str, y: Str) -> Point {
  Point {
    x: x.to_float() else panic("an outline has a bad number"),
    y: y.to_float() else panic("an outline has a bad number"),
  }
}

pub fn Step.end(self) -> Point {
  match self {
    :move(end) | :line(end) | :curve(_, end) => end
  }
}

pub fn Step.map(self, f: fn(Point) -> Point) -> Step {
  match self {
    :move(end) => :move(f(end))
    :line(end) => :line(f(end))
    :curve(control, end) => :curve(f(control), f(end))
  }
}

// Takes one character, with its accent if it has one. Returns none if the font lacks it.
pub fn glyph(text: Str) -> Glyph? {
  chars = unicode.nfd(text).char_list()
  strokes = parse_path(try outline(try chars.first()))
  right = try strokes.map(step => step.end().x).max_by(x => x)
  accent = match chars[1..] {
    [] => ""
    [mark] if unicode.is_letter(chars[0]) => try accent_outline(mark)
    else => return none
  }

  // A letter is squashed to make room for its accent, so that it needs no taller a window.
  (top, height) = match chars[1..] {
    [] => (0.0, 12.0)
    ['\u{327}'] => (0.0, 8.5)
    else => (4.5, 7.5)
  }

  inset = F64(pen_width) / 2.0
  Glyph {
    text: unicode.nfc(text),
    width: (right.to_int() else panic("an outline is too wide")) + pen_width,
    strokes: strokes.map(step => {
      step.map(point => Point { x: inset + point.x, y: inset + top + point.y * height / 12.0 })
    }),
    accent: parse_path(accent).map(step => {
      step.map(point => Point { x: inset + right / 2.0 + point.x, y: inset + point.y })
    }),
  }
}
