// The command line.
import cli
import ./box { Lid, Notch, Request }
import ./compartments { Layout }
import ./copying { Copies }
import ./length { Length, Thickness, mm }
import ./nesting { Stock }

// Draws the panels of a finger-jointed box as SVG, for a laser cutter. Lengths are in millimetres.
pub data Options {
  size: Inside,              // the inside size, such as 120x80x40
  thickness: Measure,        // the sheet's thickness, as you measured it
  kerf: Measure,             // the width of the sliver that the laser burns away
  lid: Lid = :open,          // no lid, or one that's jointed on, lifts off or slides
  columns: Compartments?,    // compartments from left to right: 3, or 30,auto,25
  rows: Compartments?,       // the same, from front to back
  divider_height: Measure?,  // how tall the dividers are (default: the inside height)
  finger: Measure?,          // the finger width to aim for (default: 10, or 3 thicknesses)
  notch: NotchSize?,         // cut a thumb notch of this size in the front, such as 24x10
  sheet: SheetSize?,         // fit the pieces onto sheets of this size, such as 600x400
  keep_grain: Bool,          // never turn a piece to fit it onto a sheet
  copies: Copies = 1,        // how many boxes to draw
  test_only: Bool,           // draw just the test joint, to try the kerf
  out: cli.File?,            // where to save the SVG, numbered for each sheet (default: print it)
}
  where thickness.length >= mm / 10, "--thickness has to be at least 0.1",
    kerf.length < thickness.length,
    "--kerf has to be less than --thickness, or it would burn the fingers away"

pub Options is cli.Cli {
  size as "WIDTHxDEPTHxHEIGHT",
  thickness as "-t --thickness MM",
  kerf as "-k --kerf MM",
  lid as "-l --lid",
  columns as "-c --columns LAYOUT",
  rows as "-r --rows LAYOUT",
  divider_height as "--divider-height MM",
  finger as "--finger MM",
  notch as "--notch WIDTHxDEPTH",
  sheet as "--sheet WIDTHxHEIGHT",
  copies as "--copies N",
  out as "-o --out FILE"
}

pub fn Options.request(self) -> Request {
  thickness = Thickness(@thickness.length)
  Request {
    width: @size.width,
    depth: @size.depth,
    height: @size.height,
    thickness,
    finger_width: @finger?.length else max(3 * thickness, 10 * mm),
    lid: @lid,
    columns: @columns?.layout else [none],
    rows: @rows?.layout else [none],
    divider_height: @divider_height?.length,
  }
}

pub fn Options.stock(self) -> Stock? {
  SheetSize { width, height } = try @sheet
  Stock { width, height, may_turn: not @keep_grain }
}

pub data Measure { length: Length }

pub Measure is Shown {
  fn text(self) -> Text { length.show(@length) }
}

pub Measure is FromText {
  misfit = "must be millimetres from 0 to 10000, with at most three decimals"

  fn read(text: Str) -> Measure? { Measure { length: try length.read(text) } }
}

pub data Inside { width: Length, depth: Length, height: Length }

pub Inside is Shown {
  fn text(self) -> Text {
    "{length.show(@width)}x{length.show(@depth)}x{length.show(@height)}"
  }
}

pub Inside is FromText {
  misfit = "must be three lengths of up to 10000 millimetres, such as 120x80x40.5"

  fn read(text: Str) -> Inside? {
    [width, depth, height] = text.split('x').list() else return none
    Inside {
      width: try length.read(width),
      depth: try length.read(depth),
      height: try length.read(height),
    }
  }
}

pub data SheetSize { width: Length, height: Length }

pub SheetSize is Shown {
  fn text(self) -> Text { "{length.show(@width)}x{length.show(@height)}" }
}

pub SheetSize is FromText {
  misfit = "must be two lengths above 0 and up to 10000 millimetres, such as 600x400"

  fn read(text: Str) -> SheetSize? {
    (width, height) = try read_two_lengths(text)
    SheetSize { width, height }
  }
}

pub data NotchSize { notch: Notch }

pub NotchSize is Shown {
  fn text(self) -> Text { "{length.show(@notch.width)}x{length.show(@notch.depth)}" }
}

pub NotchSize is FromText {
  misfit = "must be two lengths above 0 and up to 10000 millimetres, such as 24x10"

  fn read(text: Str) -> NotchSize? {
    (width, depth) = try read_two_lengths(text)
    NotchSize { notch: Notch { width, depth } }
  }
}

// Reads a size such as "600x400". Both lengths have to be above 0.
fn read_two_lengths(text: Str) -> (Length, Length)? {
  [first, second] = text.split('x').list() else return none
  lengths = (try length.read(first), try length.read(second))
  if lengths.0 > 0 and lengths.1 > 0 { lengths } else { none }
}

pub data Compartments { layout: Layout }

// The most that fit in the longest box, with the thinnest sheet.
const max_compartments = 50_000

pub Compartments is Shown {
  fn text(self) -> Text {
    if @layout.all(size => size is none) { return "{@layout.size}" }
    @layout.map(size => size.map(given => length.show(given)) else "auto").join(",")
  }
}

pub Compartments is FromText {
  misfit = "must be a count from 1 to 50000, or two or more sizes, such as 30,auto,25"

  fn read(text: Str) -> Compartments? {
    if not text.contains(",") {
      count = try text.to_int()
      if not (1 <= count <= max_compartments) { return none }
      return Compartments { layout: List.filled(count, none) }
    }

    var layout = List<Length?>()
    for word in text.split(',') {
      layout.push(if word == "auto" { none } else { some(try length.read(word)) })
    }

    Compartments { layout }
  }
}
