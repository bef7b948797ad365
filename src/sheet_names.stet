// The names of a set of sheets, which come from the one that was typed after -o.
//
// A sheet's number is text here, since a name that's found in a folder can have any number of
// digits.
import system { Setting }

// The name as messages show it, with any folder that was typed.
pub fn numbered(out: Str, number: Str) -> Text {
  stem = out.strip_suffix(".svg") else return "{out}-{number}"
  "{stem}-{number}.svg"
}

pub fn folder_of(out: Setting) -> Path {
  // With the suffix, even a name such as "." or "trays/" is that of a file in a folder.
  first: Setting = "{out}-1"
  "{first.parent_folder()}"
}

pub fn in_folder(out: Setting, number: Str) -> Text {
  path = numbered(out.path_text(), number)
  path.cut_last('/').1 else path
}

// The numbers above `count` that any of these names has, in order. They may be another set's.
pub fn numbers_beyond(count: Size, names: [Text]) -> List<Text> {
  numbers = Set.of(names.filter_map(name => number_in(name))).keys()
  numbers.filter(number => rank(number) > rank("{count}")).sorted_by(number => rank(number))
}

fn number_in(name: Str) -> Text? {
  number = (try name.cut_last('-').1).cut('.').0
  is_number = number.get(0) is some('1'..='9') and number.bytes.all(byte => byte.is_digit())
  if is_number { some(number) } else { none }
}

// Without leading zeros, this puts numbers in order.
fn rank(number: Str) -> (Size, Text) { (number.size, number) }

expect numbered("tray.svg", "2") == "tray-2.svg"
expect numbered("a.svg/b.svg.svg", "10") == "a.svg/b.svg-10.svg"
expect numbered("tray", "1") == "tray-1"
expect numbered("tray.SVG", "1") == "tray.SVG-1"
expect numbers_beyond(2, ["a-10.svg", "a-2.svg", "a-04.svg", "b-9", "a-9.svg", "a"]) == ["9", "10"]
