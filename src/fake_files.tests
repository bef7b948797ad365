// Files that tests leave in a folder, as if an earlier run had saved them. The titles are spelled
// out here, and don't come from the program.

pub fn fake_drawing(title: Str) -> Text { "<svg>\n<title>{title}</title>\n</svg>\n" }

// The number is text, since a file can have any digits there.
pub fn fake_sheet(description: Str, number: Str, count: Size) -> Text {
  fake_drawing("{description}, sheet {number} of {count}")
}
