// A font of single strokes, since laser software often drops an SVG's text, or lacks its font.
import ./plane { Spot }

// A line to engrave, through these spots.
pub type Stroke = List<Spot>

// Glyphs are drawn on a grid. These are in its steps.
pub const height = 6
const glyph_width = 4
const advance = 6

pub fn width(text: Str) -> Int { text.size * advance - (advance - glyph_width) }

// Writes text with its top left at `origin`, on a grid whose lines are `step` apart.
pub fn write(text: Str, origin: Spot, step: Int) -> List<Stroke> {
  var strokes = List<Stroke>()
  for index, character in text.bytes {
    shape = glyph(character) else panic("the font has capitals, digits, a point and a space")
    for stroke in shape.words() {
      strokes.push(stroke.split('-').map(spot => Spot {
        x: origin.x + (index * advance + Int(spot[0] - '0')) * step,
        y: origin.y + Int(spot[1] - '0') * step,
      }))
    }
  }

  strokes
}

// The assembly letters run from A to Z, and then AA, AB and so on.
pub fn letter(index: Size) -> Text {
  last = "{Char('A' + u8(index % 26))}"
  if index < 26 { last } else { letter(index / 26 - 1) + last }
}

// Each word is a stroke, and each pair of digits is a spot's x and y.
table glyph(character: u8) -> Str? {
  'A'  => "06-20-46 13-33"
  'B'  => "03-33-44-45-36-06-00-30-41-42-33"
  'C'  => "41-30-10-01-05-16-36-45"
  'D'  => "00-30-41-45-36-06-00"
  'E'  => "40-00-06-46 03-33"
  'F'  => "40-00-06 03-33"
  'G'  => "41-30-10-01-05-16-36-45-43-23"
  'H'  => "00-06 40-46 03-43"
  'I'  => "10-30 20-26 16-36"
  'J'  => "40-45-36-16-05"
  'K'  => "00-06 40-03-46"
  'L'  => "00-06-46"
  'M'  => "06-00-23-40-46"
  'N'  => "06-00-46-40"
  'O'  => "10-30-41-45-36-16-05-01-10"
  'P'  => "06-00-30-41-42-33-03"
  'Q'  => "10-30-41-45-36-16-05-01-10 24-46"
  'R'  => "06-00-30-41-42-33-03 23-46"
  'S'  => "41-30-10-01-02-13-33-44-45-36-16-05"
  'T'  => "00-40 20-26"
  'U'  => "00-05-16-36-45-40"
  'V'  => "00-26-40"
  'W'  => "00-16-22-36-40"
  'X'  => "00-46 40-06"
  'Y'  => "00-23-40 23-26"
  'Z'  => "00-40-06-46"
  '0'  => "10-30-41-45-36-16-05-01-10 14-32"
  '1'  => "11-20-26 16-36"
  '2'  => "01-10-30-41-42-06-46"
  '3'  => "01-10-30-41-42-33-44-45-36-16-05 23-33"
  '4'  => "36-30-04-44"
  '5'  => "40-00-02-32-43-45-36-16-05"
  '6'  => "30-10-01-05-16-36-45-44-33-03"
  '7'  => "00-40-16"
  '8'  => "13-02-01-10-30-41-42-33-13-04-05-16-36-45-44-33"
  '9'  => "43-13-02-01-10-30-41-45-36-16"
  '.'  => "25-26"
  ' '  => ""
  else => none
}
