// A sheet's title ends with its number, which is how a later run knows it from other drawings.
import io
import streams { Buffer }

pub fn of_sheet(title: Str, number: Size, count: Size) -> Text {
  "{title}, sheet {number} of {count}"
}

// Whether a title ends like ", sheet 2 of 3", with this sheet number.
pub fn is_of_sheet(title: [u8], number: Str) -> Bool {
  (start, some(count)) = title.cut_last(' ') else return false
  start.ends_with(", sheet {number} of") and count.size > 0 and count.all(byte => byte.is_digit())
}

// The text of a file's first <title>. The file may be huge, so it's read only that far.
pub fn read(file: io.File) -> List<u8>? {
  var input = Scanner { file, buffer: Buffer.new() }
  while input.skip_past("<") {
    if input.is_at("!--") {
      _ = input.skip_past("-->")
    } else if input.is_at_tag("title") {
      _ = input.skip_past(">")
      return input.read_until('<')
    }
  }

  none
}

// Reads a file in order, a chunk at a time. `at` is where the next chunk begins.
type Scanner { file: read io.File, buffer: Buffer, at: Size = 0 }

// Buffers this many bytes, and returns false if the file ends first.
fn Scanner.fill(edit self, count: Size) -> Bool {
  @buffer.fill(count, () => @file.next_at(edit @at)) >= count
}

fn Scanner.is_at(edit self, text: Str) -> Bool {
  @fill(text.size) and @buffer.buffered().starts_with(text)
}

// The byte after the name tells <title> and <title id="t"> from <titles>.
fn Scanner.is_at_tag(edit self, name: Str) -> Bool {
  if not (@is_at(name) and @fill(name.size + 1)) { return false }
  next = @buffer.buffered()[name.size]
  next == '>' or next.is_space()
}

// Returns false if the file ends first.
fn Scanner.skip_past(edit self, mark: Str) -> Bool {
  while @fill(mark.size) {
    if @buffer.buffered().find_bytes(mark) is some(found) {
      @buffer.skip(found + mark.size)
      return true
    }

    // The mark may begin in this chunk, and end in the next.
    @buffer.skip(@buffer.size() - mark.size + 1)
  }

  false
}

// The bytes before the next `end`, or none if the file ends first.
fn Scanner.read_until(edit self, end: u8) -> List<u8>? {
  var text = List<u8>()
  while @fill(1) {
    byte = @buffer.read(1)[0]
    if byte == end { return text }
    text.push(byte)
  }

  none
}
