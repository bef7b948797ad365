// fingerbox WIDTHxDEPTHxHEIGHT --thickness MM --kerf MM [OPTIONS]
//
// Exits with 1 for a box that can't be made, 2 for a wrong command line, and 3 if the drawing
// couldn't be written.
import cli
import io
import system
import ./box { Box }
import ./drawing
import ./options { Options }
import ./piece { Piece }
import ./sheet
import ./summary
import ./svg
import ./test_joint

// Nothing is drawn or saved for a box that was refused, so an existing file is left alone.
claim before io.save_or_print(_, _) { Box.new returned _ }
claim never uses files except [io.save_or_print]

fn main() -> u8 {
  options = cli.read<Options>("fingerbox") catch e { return cli.report(e) }
  box = Box(options.request()) catch refusal { return report_error(1, refusal.message()) }
  kerf = options.kerf.length
  parts = if options.test_only { List<Piece>() } else { drawing.pieces(box, kerf) }
  var pieces = drawing.copied(parts, options.copies)
  pieces.append(test_joint.pieces(box.request.thickness, kerf))
  sheet = sheet.arrange(pieces, kerf)
  title = "{options.size} mm inside, {options.thickness} mm sheet, {options.kerf} mm kerf"
  image = svg.render(sheet, title)
  io.save_or_print(options.out?.path(), add => add(image)) catch e {
    return report_error(3, "couldn't write the drawing: {e}")
  }

  if not options.test_only { io.print_error(summary.of_box(box).join("\n")) }
  io.print_error(summary.of_sheet(sheet))
  0
}

fn report_error(exit_code: u8, message: Str) -> u8 {
  io.report(exit_code, "fingerbox: {system.unquoted_line(message)}")
}
