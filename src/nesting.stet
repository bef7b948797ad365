// Fits pieces onto the sheets that a laser takes.
import ./batching
import ./copying { Copies }
import ./length { Length, show }
import ./packing
import ./page { Page, Placed }
import ./piece { Piece }
import ./plane { Rect, Spot }
import ./sheet { Item, Shape, Sheet, Slot }
import ./space { Span }

// The sheets to cut from. Pieces may not turn on wood whose grain shows.
pub data Stock { width: Length, height: Length, may_turn: Bool }

// A sheet's page, and the index of each piece's part. The test joint's indexes follow the parts'.
pub data Nest { page: Page, indexes: List<Size> }

pub type Misfit = part(name: Text, needed_width: Int, needed_height: Int) | test_joint

pub fn Misfit.message(self) -> Text {
  match self {
    :part(name, width, height) => {
      "{name} doesn't fit: this box needs a sheet of {show(width)} x {show(height)} mm"
    }
    :test_joint => "the test joint doesn't fit on one sheet"
  }
}

// The test joint's two pieces go on the first sheet that has room for both, if any has. They only
// get a sheet to themselves if there are no parts.
pub fn nest(
  take parts: List<Piece>,
  copies: Copies,
  joint: [Piece],
  stock: Stock,
  kerf: Length,
) -> List<Nest> {
  require joint.size == 2

  // Each part is on the sheets exactly once for each copy, as it was drawn or with a quarter turn.
  claim if succeeds {
    every index in 0..old parts.size { result.sum(nest => nest.indexes.count_of(index)) == copies }
  }

  claim if succeeds {
    every nest in result { nest.shows(old parts + joint, stock.may_turn) }
  }

  // No sheet is empty. Cuts have 3 mm and a kerf between them and any other piece's, or the edge.
  claim if succeeds {
    every nest in result { is_well_spaced(nest.page, stock, 3000 + kerf) }
  }

  // A box is refused just if one of its parts is too large.
  claim if old parts.size > 0 {
    fails == any piece in old parts { not stock.takes(piece, 3000 + kerf) }
  }

  // Each piece takes the waste on its right and below it along, so items may touch.
  spacing = page.spacing_for(kerf)
  area = Rect { x: Span(spacing, stock.width), y: Span(spacing, stock.height) }
  count = parts.size
  pieces = parts + joint
  items = List.filled_by(pieces.size, index => item_for(index, pieces[index], spacing))
  if items[..count].find_where(item => not packing.fits(item, area, stock.may_turn)) is some(at) {
    (width, height) = smallest_sheet(pieces[..count], stock.may_turn, spacing)
    fail Misfit.part(pieces[at].name, width, height)
  }

  prove every index in 0..count { items[..count].count_of(items[index]) == 1 }

  var sheets = batching.pack(items[..count], copies, area, stock.may_turn)
  prove if sheets.size > 0 { items[..count].has(sheets[0].slots[0].item) }
  if count == 0 { sheets.push(Sheet(area)) }
  has_joint = add_to_first(edit sheets, items[count], items[count + 1], stock.may_turn)
  if count == 0 and not has_joint { fail Misfit.test_joint }
  prove every sheet in sheets { is_layout(sheet, pieces, stock, spacing) }

  nests = sheets.map(sheet => drawn(sheet, pieces, stock))
  prove every index in 0..count { nests.sum(nest => nest.indexes.count_of(index)) == copies } by {
    counts_agree(nests, sheets, items[index])
  }

  nests
}

fn item_for(index: Size, piece: Piece, spacing: Int) -> Item {
  Item { index, shape: Shape { width: piece.width + spacing, height: piece.height + spacing } }
}

// Whether a sheet is the stock inside its top and left margins, and its items stand for pieces.
spec fn is_layout(sheet: Sheet, pieces: [Piece], stock: Stock, spacing: Int) -> Bool {
  Rect { x, y } = sheet.area
  x.low == spacing
    and x.high == stock.width
    and y.low == spacing
    and y.high == stock.height
    and sheet.slots.size > 0
    and every slot in sheet.slots {
      Item { index, shape } = slot.item
      index < pieces.size
        and shape.width == pieces[index].width + spacing
        and shape.height == pieces[index].height + spacing
        and (stock.may_turn or not slot.is_turned)
    }
}

proof fn counts_agree(nests: [Nest], sheets: [Sheet], item: Item) {
  require nests.size == sheets.size
  require every number, sheet in sheets {
    nests[number].indexes.count_of(item.index) == sheet.slots.count(slot => slot.item == item)
  }

  claim nests.sum(nest => nest.indexes.count_of(item.index)) == packing.times_placed(item, sheets)

  if sheets.size > 0 {
    counts_agree(nests[..nests.size - 1], sheets[..sheets.size - 1], item)
  }
}

spec fn Nest.shows(self, pieces: [Piece], may_turn: Bool) -> Bool {
  @indexes.size == @page.pieces.size and every at, index in @indexes {
    index < pieces.size and is_as_drawn(@page.pieces[at].piece, pieces[index], may_turn)
  }
}

spec fn is_as_drawn(piece: Piece, original: Piece, may_turn: Bool) -> Bool {
  piece == original or (may_turn and piece.is_turned_from(original))
}

spec fn is_well_spaced(drawn: Page, stock: Stock, clearance: Int) -> Bool {
  drawn.width == stock.width
    and drawn.height == stock.height
    and drawn.pieces.size > 0
    and page.are_apart(drawn.pieces, clearance)
    and every placed in drawn.pieces { drawn.holds(placed, clearance) }
}

spec fn Stock.takes(self, piece: Piece, clearance: Int) -> Bool {
  (width, height) = (piece.width + 2 * clearance, piece.height + 2 * clearance)
  (width <= @width and height <= @height) or (@may_turn and height <= @width and width <= @height)
}

// The width and height that would take each piece. If they may turn, the longer side is the width.
fn smallest_sheet(pieces: [Piece], may_turn: Bool, spacing: Int) -> (Int, Int) {
  var width = 0, height = 0
  for piece in pieces {
    is_turned = may_turn and piece.height > piece.width
    width = max(width, if is_turned { piece.height } else { piece.width })
    height = max(height, if is_turned { piece.width } else { piece.height })
  }

  (width + 2 * spacing, height + 2 * spacing)
}

fn add_to_first(edit sheets: List<Sheet>, a: Item, b: Item, may_turn: Bool) -> Bool {
  claim sheets.size == old sheets.size
  claim every number, sheet in sheets {
    before = (old sheets)[number]
    sheet.area == before.area
      and sheet.slots.size >= before.slots.size
      and every at, slot in sheet.slots {
        if at < before.slots.size {
          slot == before.slots[at]
        } else {
          (slot.item == a or slot.item == b) and (may_turn or not slot.is_turned)
        }
      }
  }

  claim if result { sheets.any(sheet => sheet.slots.size > 0) }
  claim every item: Item {
    if item != a and item != b {
      packing.times_placed(item, sheets) == packing.times_placed(item, old sheets)
    }
  }

  for number in 0..sheets.size {
    invariant sheets == old sheets

    if sheets[number].add_pair(a, b, may_turn) { return true }
  }

  false
}

fn drawn(sheet: Sheet, pieces: [Piece], stock: Stock) -> Nest {
  claim result.indexes == sheet.slots.map(slot => slot.item.index)
  claim every spacing: Int {
    if is_layout(sheet, pieces, stock, spacing) {
      result.shows(pieces, stock.may_turn) and is_well_spaced(result.page, stock, spacing)
    }
  }

  Nest {
    page: Page {
      width: stock.width,
      height: stock.height,
      pieces: sheet.slots.map(slot => placed(slot, pieces[slot.item.index])),
    },
    indexes: sheet.slots.map(slot => slot.item.index),
  }
}

fn placed(slot: Slot, piece: Piece) -> Placed {
  Placed {
    piece: if slot.is_turned { piece.turned() } else { piece },
    at: Spot { x: slot.left, y: slot.top },
  }
}
