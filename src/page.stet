// A page is what one SVG shows: pieces, and where they lie. Without --sheet, they all go in rows on
// one page, which is as large as they need. With it, src/nesting.stet makes a page for each sheet.
import ./length { Length, mm }
import ./piece { Piece }
import ./plane { Spot }

pub data Placed { piece: Piece, at: Spot }
pub data Page { width: Int, height: Int, pieces: List<Placed> }

// The waste that's left between two cuts, and around the page's edge.
const margin = 3 * mm

// The distance that cut lines keep, since the beam burns half a kerf on each side of them.
pub fn spacing_for(kerf: Length) -> Int { margin + kerf }

// Puts the tallest pieces first, each in the first row that has room for it.
pub fn arrange(take pieces: List<Piece>, kerf: Length) -> Page {
  // Every piece is placed once. Its cuts have 3 mm and a kerf between them and any other piece's,
  // or the page's edge, which leaves at least 3 mm of waste.
  claim is_permutation(result.pieces.map(placed => placed.piece), old pieces)
  claim every placed in result.pieces { result.holds(placed, 3000 + kerf) }
  claim are_apart(result.pieces, 3000 + kerf)

  spacing = spacing_for(kerf)
  row_width = pleasing_width(pieces, spacing)
  pieces.sort_by(piece => -piece.height)

  var page = Page { width: 0, height: spacing, pieces: [] }
  var row_ends = List<Spot>()
  spec sorted = pieces
  spec var tallest = if pieces.size > 0 { Int(pieces[0].height) } else { 0 }
  for index, piece in take pieces {
    invariant page.pieces.map(placed => placed.piece) == sorted[..index]
    invariant every later in index..sorted.size { sorted[later].height <= tallest }
    invariant page.height >= spacing and tallest >= 0
    invariant every placed in page.pieces { page.holds(placed, spacing) }

    // The end of each row has room below it for any piece that's still to come.
    invariant every end in row_ends {
      end.x >= spacing and end.y >= spacing and end.y + tallest + spacing <= page.height
    }

    invariant every lower in 0..row_ends.size {
      every upper in 0..lower { row_ends[upper].y + tallest + spacing <= row_ends[lower].y }
    }

    invariant every end in row_ends {
      every placed in page.pieces {
        (placed.at.y == end.y and placed.at.x + placed.piece.width + spacing <= end.x)
          or placed.at.y + placed.piece.height + spacing <= end.y
          or end.y + tallest + spacing <= placed.at.y
      }
    }

    spec tallest = piece.height
    row = row_ends.find_where(end => end.x + piece.width + spacing <= row_width) else row_ends.size
    if row == row_ends.size {
      row_ends.push(Spot { x: spacing, y: page.height })
      page.height += piece.height + spacing
    }

    at = row_ends[row]
    row_ends[row].x = at.x + piece.width + spacing
    page.width = max(page.width, row_ends[row].x)
    page.pieces.push(Placed { piece, at })
  }

  page
}

pub spec fn Page.holds(self, placed: Placed, clearance: Int) -> Bool {
  clearance <= placed.at.x
    and placed.at.x + placed.piece.width + clearance <= @width
    and clearance <= placed.at.y
    and placed.at.y + placed.piece.height + clearance <= @height
}

pub spec fn are_apart(pieces: [Placed], clearance: Int) -> Bool {
  every later, a in pieces {
    every earlier in 0..later {
      b = pieces[earlier]
      a.at.x + a.piece.width + clearance <= b.at.x
        or b.at.x + b.piece.width + clearance <= a.at.x
        or a.at.y + a.piece.height + clearance <= b.at.y
        or b.at.y + b.piece.height + clearance <= a.at.y
    }
  }
}

// A width that makes the page wider than it's tall, as a laser's bed is.
fn pleasing_width(pieces: [Piece], spacing: Int) -> Int {
  // In square millimetres, since square micrometres could overflow.
  area = pieces.sum(piece => (piece.width + spacing) / mm * ((piece.height + spacing) / mm))
  widest = pieces.map(piece => piece.width).max() else 0
  max((2 * area).isqrt() * mm, widest + 2 * spacing)
}
