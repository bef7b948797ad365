// Reads what's engraved on a piece. Of the program's code, it uses only the font.
import ../lettering
import ../plane { Spot }
import ./workshop { Bounds, Line }

// `step` is the size of the font's grid.
pub data Word { text: Text, bounds: Bounds, step: Int }

pub data Engraving { words: List<Word>, frames: List<Bounds> }

// Every stroke has to be part of a character, or else a rectangle.
pub fn Engraving.read(strokes: [List<Line>]) -> Engraving {
  var engraving = Engraving { words: [], frames: [] }, at = 0
  while at < strokes.size {
    if is_rectangle(strokes[at]) {
      engraving.frames.push(Bounds(strokes[at]))
      at += 1
      continue
    }

    // A Q begins with an O, so the longest match is the right one.
    matches = characters.chars.list().filter_map(character => recognize(character, strokes[at..]))
    (character, stroke_count) = matches.max_by(found => found.1) else panic("it can't be read")
    engraving.add(character)
    at += stroke_count
  }

  engraving
}

fn Engraving.add(edit self, character: Word) {
  if edit @words.last() is some(word) and word.is_followed_by(character) {
    word.text += character.text
    word.bounds.right = character.bounds.right
  } else {
    @words.push(character)
  }
}

fn Word.is_followed_by(self, next: Word) -> Bool {
  next.step == @step
    and next.bounds.top == @bounds.top
    and next.bounds.left == @bounds.right + 2 * @step
}

pub fn Engraving.is_framed(self, word: Word) -> Bool {
  @frames.any(
    frame => frame.encloses(word.bounds) and word.bounds.grown(2 * word.step).encloses(frame)
  )
}

const characters = "ABCDEFGHIJKLMNOPQRSTUVWXYZ0123456789."

// If the strokes begin with this character, returns it and how many of them it takes.
fn recognize(character: Char, strokes: [List<Line>]) -> (Word, Int)? {
  text = "{character}"
  unit = written(text, 0, 0, 1)
  if unit.size > strokes.size { return none }

  wanted = Bounds(unit.flat_map(stroke => copy stroke))
  found = Bounds(strokes[..unit.size].flat_map(stroke => copy stroke))
  step = (found.bottom - found.top) / (wanted.bottom - wanted.top)
  left = found.left - wanted.left * step
  top = found.top - wanted.top * step
  if step == 0 or strokes[..unit.size] != written(text, left, top, step) { return none }

  bounds = Bounds { left, top, right: left + 4 * step, bottom: top + 6 * step }
  (Word { text, bounds, step }, unit.size)
}

fn written(text: Str, x: Int, y: Int, step: Int) -> List<List<Line>> {
  lettering.write(text, Spot { x, y }, step)
    .map(stroke => { workshop.lines_through(stroke.map(spot => (spot.x, spot.y))) })
}

fn is_rectangle(stroke: [Line]) -> Bool {
  Bounds { left, top, right, bottom } = Bounds(stroke)
  stroke == workshop.lines_through([
    (left, top),
    (right, top),
    (right, bottom),
    (left, bottom),
    (left, top),
  ])
}

test "every character can be told from the others" {
  read = Engraving.read(written("{characters} QO", 40, 80, 12))
  expect read.words.map(word => copy word.text) == [characters, "QO"]
}
