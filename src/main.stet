// fingerbox WIDTHxDEPTHxHEIGHT --thickness MM --kerf MM [OPTIONS]
//
// Exits with 1 for a box that can't be made or doesn't fit the sheets, 2 for a wrong command line,
// and 3 if the drawing couldn't be written, or another file is in its way.
import cli
import io
import system
import ./box { Box, Refusal }
import ./copying
import ./drawing
import ./nesting { Nest, Stock }
import ./options { Options }
import ./page { Page }
import ./piece { Piece }
import ./saving
import ./summary
import ./svg
import ./test_joint
import ./title

// Nothing is drawn or saved for a box that was refused, so an existing file is left alone.
claim before io.save_or_print(_, _) { box_for returned _ }
claim before saving.save(_, _) { box_for returned _ and nesting.nest returned _ }
claim never uses files except [io.save_or_print, saving.save]

// Only one sheet can be printed.
type NeedsFiles { sheet_count: Size }

fn main() -> u8 {
  options = cli.read<Options>("fingerbox") catch e { return cli.report(e) }
  box = box_for(options) catch e {
    return match e {
      Refusal(refusal) => report_error(1, refusal.message())
      nesting.Misfit(misfit) => report_error(1, misfit.message())
    }
  }

  lines = draw(box, options) catch e {
    return match e {
      nesting.Misfit(misfit) => report_error(1, misfit.message())
      NeedsFiles(needs) => {
        report_error(2, "this takes {needs.sheet_count} sheets: use -o to save a file for each")
      }
      saving.InTheWay(file) => {
        report_error(3, "{file.name} isn't an earlier sheet: move it, or use another name")
      }
      io.Error(error) => report_error(3, "couldn't write the drawing: {error}")
    }
  }

  if not options.test_only { io.print_error(summary.of_box(box).join("\n")) }
  io.print_error(lines.join("\n"))
  0
}

fn box_for(options: Options) -> Box {
  claim if succeeds { Box.new returned _ }
  claim if succeeds {
    result.request == options.request() and result.notch == options.notch?.notch
  }

  plain = Box(options.request())
  notch = options.notch?.notch else return plain
  plain.with_notch(notch) catch refusal {
    // A sheet that's too small is reported first.
    if options.stock() is some(stock) { check_fit(plain, stock, options) }
    fail refusal
  }
}

// Fails if what was asked for is too large for the sheet.
fn check_fit(box: Box, stock: Stock, options: Options) {
  proved require options.kerf.length < box.request.thickness

  kerf = options.kerf.length
  if options.test_only {
    _ = nesting.nest_joint(test_joint.pieces(box.request.thickness, kerf), stock, kerf)
  } else {
    nesting.check_fit(drawing.pieces(box, kerf), stock, kerf)
  }
}

// Prints or saves the drawing, and returns what there is to say about it.
fn draw(box: Box, options: Options) -> List<Text> {
  proved require options.kerf.length < box.request.thickness

  // The test joint by itself never takes the place of a box's sheets.
  claim if options.test_only { saving.save never called }

  var (pages, lines) = match options.stock() {
    some(stock) => lay_out_sheets(box, stock, options)
    none => lay_out_page(box, options)
  }

  if options.out is none and pages.size > 1 { fail NeedsFiles { sheet_count: pages.size } }

  copying.number(edit pages)
  images = List.filled_by(pages.size, index => {
    svg.render(pages[index], title_for(options, index + 1, pages.size))
  })

  if options.out is some(out) and options.sheet is not none and not options.test_only {
    left_over = saving.save(out.setting(), images)
    if not left_over.is_empty() { lines.push("Left over from before: {left_over.join(", ")}") }
  } else {
    io.save_or_print(options.out?.path(), add => add(images[0]))
  }

  lines
}

// The one page that's drawn without sheets, and the line that describes it.
fn lay_out_page(box: Box, options: Options) -> (List<Page>, List<Text>) {
  proved require options.kerf.length < box.request.thickness

  kerf = options.kerf.length
  parts = if options.test_only { List<Piece>() } else { drawing.pieces(box, kerf) }
  joint = test_joint.pieces(box.request.thickness, kerf)
  page = page.arrange(copying.repeated(parts, options.copies) + joint, kerf)
  line = summary.of_page(page)
  ([page], [line])
}

// A page for each sheet, and the lines that describe them.
fn lay_out_sheets(box: Box, stock: Stock, options: Options) -> (List<Page>, List<Text>) {
  proved require options.kerf.length < box.request.thickness

  kerf = options.kerf.length
  joint = test_joint.pieces(box.request.thickness, kerf)
  nests: List<Nest> = if options.test_only {
    [nesting.nest_joint(joint, stock, kerf)]
  } else {
    nesting.nest(drawing.pieces(box, kerf), options.copies, joint, stock, kerf)
  }

  lines = summary.of_nests(nests, stock)
  var pages = List<Page>()
  for nest in take nests { pages.push(take nest.page) }
  (pages, lines)
}

fn title_for(options: Options, number: Size, count: Size) -> Text {
  box = "{options.size} mm inside, {options.thickness} mm sheet, {options.kerf} mm kerf"
  if options.sheet is none { box } else { title.of_sheet(box, number, count) }
}

fn report_error(exit_code: u8, message: Str) -> u8 {
  io.report(exit_code, "fingerbox: {system.unquoted_line(message)}")
}
