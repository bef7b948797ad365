// Fits pieces onto the sheets that a laser takes.
import ./length { Length, show }
import ./outline { Rect, Spot }
import ./packing
import ./page { Item, Page, Shape, Slot }
import ./piece { Piece }
import ./sheet { Placed, Sheet }
import ./space { Span }

// The sheets to cut from. Pieces may not turn on wood whose grain shows.
pub data Stock { width: Length, height: Length, may_turn: Bool }

// A sheet, and the index of each of its pieces. The test joint's follow the parts'.
pub data Nest { sheet: Sheet, indexes: List<Size> }

pub type Misfit = part(name: Text, needed_width: Int, needed_height: Int) | test_joint

pub fn Misfit.message(self) -> Text {
  match self {
    :part(name, width, height) => {
      "{name} doesn't fit: this box needs a sheet of {show(width)} x {show(height)} mm"
    }
    :test_joint => "the test joint doesn't fit on one sheet"
  }
}

// The test joint's two pieces go on the first sheet that has room for both, if any has. They only
// get a sheet to themselves if there are no parts.
pub fn nest(take parts: List<Piece>, joint: [Piece], stock: Stock, kerf: Length) -> List<Nest> {
  require joint.size == 2

  // Each piece takes the waste on its right and below it along, so items may touch.
  spacing = sheet.spacing_for(kerf)
  area = Rect { x: Span(spacing, stock.width), y: Span(spacing, stock.height) }
  count = parts.size
  pieces = parts + joint
  items = List.filled_by(pieces.size, index => Item {
    index,
    shape: Shape { width: pieces[index].width + spacing, height: pieces[index].height + spacing },
  })

  if items[..count].find_where(item => not packing.fits(item, area, stock.may_turn)) is some(at) {
    (width, height) = smallest_sheet(pieces[..count], stock.may_turn, spacing)
    fail Misfit.part(pieces[at].name, width, height)
  }

  var pages = packing.pack(items[..count], area, stock.may_turn)
  if count == 0 { pages.push(Page(area)) }
  has_joint = add_to_first(edit pages, items[count], items[count + 1], stock.may_turn)
  if count == 0 and not has_joint { fail Misfit.test_joint }
  pages.map(page => drawn(page, pieces, stock))
}

// The width and height that would take each piece. If they may turn, the longer side is the width.
fn smallest_sheet(pieces: [Piece], may_turn: Bool, spacing: Int) -> (Int, Int) {
  var width = 0, height = 0
  for piece in pieces {
    is_turned = may_turn and piece.height > piece.width
    width = max(width, if is_turned { piece.height } else { piece.width })
    height = max(height, if is_turned { piece.width } else { piece.height })
  }

  (width + 2 * spacing, height + 2 * spacing)
}

fn add_to_first(edit pages: List<Page>, a: Item, b: Item, may_turn: Bool) -> Bool {
  for number in 0..pages.size {
    if pages[number].add_pair(a, b, may_turn) { return true }
  }

  false
}

fn drawn(page: Page, pieces: [Piece], stock: Stock) -> Nest {
  Nest {
    sheet: Sheet {
      width: stock.width,
      height: stock.height,
      pieces: page.slots.map(slot => placed(slot, pieces[slot.item.index])),
    },
    indexes: page.slots.map(slot => slot.item.index),
  }
}

fn placed(slot: Slot, piece: Piece) -> Placed {
  Placed {
    piece: if slot.is_turned { piece.turned() } else { piece },
    at: Spot { x: slot.left, y: slot.top },
  }
}
