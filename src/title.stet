// A sheet's title ends with its number, which is how a later run knows it from other drawings.
import io
import streams { Buffer }

pub fn of_sheet(title: Str, number: Size, count: Size) -> Text {
  "{title}, sheet {number} of {count}"
}

// Whether a title ends like ", sheet 2 of 3", with this sheet number.
pub fn is_of_sheet(title: [u8], number: Str) -> Bool {
  (start, some(count)) = title.cut_last(' ') else return false
  start.ends_with(", sheet {number} of") and count.size > 0 and count.all(byte => byte.is_digit())
}

// The text of a file's first <title>. The file may be huge, so it's read only that far.
pub fn read(file: io.File) -> List<u8>? {
  var input = Buffer.new(), at: Size = 0
  while skip_past("<", edit input, file, edit at) {
    _ = input.fill(6, () => file.next_at(edit at))
    tag = input.buffered()
    if tag.starts_with("!--") {
      _ = skip_past("-->", edit input, file, edit at)
    } else if tag.strip_prefix("title")?.first() is some(next)
        and (next == '>' or next.is_space()) {
      _ = skip_past(">", edit input, file, edit at)
      var text = List<u8>()
      while input.fill(1, () => file.next_at(edit at)) > 0 {
        byte = input.read(1)[0]
        if byte == '<' { return text }
        text.push(byte)
      }
    }
  }

  none
}

// Returns false if the file ends first.
fn skip_past(mark: Str, edit input: Buffer, file: io.File, edit at: Size) -> Bool {
  while input.fill(mark.size, () => file.next_at(edit at)) >= mark.size {
    if input.buffered().find_bytes(mark) is some(found) {
      input.skip(found + mark.size)
      return true
    }

    // The mark may begin in this chunk, and end in the next.
    input.skip(input.size() - mark.size + 1)
  }

  false
}
