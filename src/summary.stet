// What someone at the bench needs beside the drawing.
import ./box { Box }
import ./compartments
import ./drawing
import ./length { show }
import ./lettering
import ./nesting { Nest, Stock }
import ./page { Page }
import ./space { Axis }

pub fn of_box(box: Box) -> List<Text> {
  request = box.request
  columns = compartments.sizes(box.column_dividers, request.width, request.thickness)
  rows = compartments.sizes(box.row_dividers, request.depth, request.thickness)
  var lines = List<Text>()
  for index, part in box.parts() {
    lines.push("{lettering.letter(index)}  {drawing.name(part)}")
  }

  lines.push("Inside: {listed([request.width, request.depth, request.height], " x ")}")
  lines.push("Outside: {listed(overall_size(box), " x ")}")
  if box.notch is some(notch) { lines.push("Notch: {notch} mm") }
  if columns.size > 1 { lines.push("Columns: {listed(columns, ", ")}") }
  if rows.size > 1 { lines.push("Rows: {listed(rows, ", ")}") }
  lines
}

pub fn of_page(page: Page) -> Text {
  "Drawing: {listed([page.width, page.height], " x ")}. {advice}"
}

pub fn of_nests(nests: [Nest], stock: Stock) -> List<Text> {
  var lines = List<Text>()
  for number, nest in nests {
    var contents = nest.parts.sorted().map(index => lettering.letter(index))
    if nest.has_joint { contents.push("test joint") }
    lines.push("Sheet {number + 1}: {contents.join(", ")}")
  }

  lines.push("Sheets: {nests.size} of {listed([stock.width, stock.height], " x ")}. {advice}")
  if not nests.any(nest => nest.has_joint) {
    lines.push("No room for the test joint: use --test-only.")
  }

  lines
}

const advice = "Engrave the blue lines, then cut the red."

// With the lid on, and its handle if it has one.
fn overall_size(box: Box) -> List<Int> {
  var whole = box.outside()
  for part in box.parts() { whole = whole.stretched_to(box.blank(part)) }
  Axis.all.map(axis => whole.on(axis).length())
}

fn listed(lengths: [Int], separator: Str) -> Text {
  lengths.map(each_length => show(each_length)).join(separator) + " mm"
}
