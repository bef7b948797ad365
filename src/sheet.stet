// Arranges pieces in rows on one sheet.
import ./length { Length, mm }
import ./outline { Spot }
import ./piece { Piece }

pub data Placed { piece: Piece, at: Spot }
pub data Sheet { width: Int, height: Int, pieces: List<Placed> }

// The waste that's left between two cuts, and around the sheet's edge.
const margin = 3 * mm

// Puts the tallest pieces first, each in the first row that has room for it.
pub fn arrange(take pieces: List<Piece>, kerf: Length) -> Sheet {
  spacing = margin + kerf
  row_width = pleasing_width(pieces, spacing)
  pieces.sort_by(piece => -piece.height)

  var sheet = Sheet { width: 0, height: spacing, pieces: [] }
  var row_ends = List<Spot>()
  for piece in take pieces {
    row = row_ends.find_where(end => end.x + piece.width + spacing <= row_width) else row_ends.size
    if row == row_ends.size {
      row_ends.push(Spot { x: spacing, y: sheet.height })
      sheet.height += piece.height + spacing
    }

    at = row_ends[row]
    row_ends[row].x = at.x + piece.width + spacing
    sheet.width = max(sheet.width, row_ends[row].x)
    sheet.pieces.push(Placed { piece, at })
  }

  sheet
}

// A width that makes the sheet wider than it's tall, as a laser's bed is.
fn pleasing_width(pieces: [Piece], spacing: Int) -> Int {
  // In square millimetres, since square micrometres could overflow.
  area = pieces.sum(piece => (piece.width + spacing) / mm * ((piece.height + spacing) / mm))
  widest = pieces.map(piece => piece.width).max() else 0
  max((2 * area).isqrt() * mm, widest + 2 * spacing)
}
