// Tells the sheets that an earlier run saved from any other files with such names.
import io
import system { Setting }
import ./sheet_names
import ./title

// Whether a name is free, or has an earlier sheet of this number. It fails for a name that couldn't
// be written in any case, such as a folder's, a link's or a read-only file's.
pub fn may_replace(folder: io.Folder, name: Str, number: Size) -> Bool {
  file = folder.open(name) catch e {
    if e.reason is :missing { return true }
    if e.reason is :denied | :not_file { return false }
    fail e
  }

  // A read-only file could be moved out of the way, but mustn't be.
  _ = folder.open_to_write(name, create: false)
  is_sheet(file, "{number}")
}

// The names of the earlier sheets that a set of `count` would leave over, in order of number.
pub fn beyond(count: Size, folder: io.Folder, out: Setting) -> List<Text> {
  // Each number that's in use is tried with this set's name, since the disk may ignore case.
  numbers = sheet_names.numbers_beyond(count, folder.list_names()).filter(number => {
    is_sheet(folder.open(sheet_names.in_folder(out, number)), number) catch _ { false }
  })

  numbers.map(number => sheet_names.numbered(out, number))
}

fn is_sheet(file: io.File, number: Str) -> Bool {
  title.read(file) is some(text) and title.is_of_sheet(text, number)
}
