// Fits pieces onto the sheets that a laser takes.
import ./copying { Copies }
import ./length { Length, show }
import ./packing
import ./page { Page, Placed }
import ./piece { Piece }
import ./plane { Rect, Spot }
import ./search
import ./sheet { Item, Shape, Sheet, Slot }
import ./space { Span }
import ./test_joint { TestJoint }

// The sheets to cut from. Pieces may not turn on wood whose grain shows.
pub data Stock { width: Length, height: Length, may_turn: Bool }

// What's on one sheet. Its page has the parts with these indexes, and then any test joint.
pub data Nest { page: Page, parts: List<Size>, has_joint: Bool }

pub type Misfit = part(name: Text, needed_width: Int, needed_height: Int) | test_joint

pub fn Misfit.message(self) -> Text {
  match self {
    :part(name, width, height) => {
      "{name} doesn't fit: this box needs a sheet of {show(width)} x {show(height)} mm"
    }
    :test_joint => "the test joint doesn't fit on one sheet"
  }
}

// The test joint goes on the first sheet that has room for both its pieces, if any has.
pub fn nest(
  parts: [Piece],
  copies: Copies,
  joint: TestJoint,
  stock: Stock,
  kerf: Length,
) -> List<Nest> {
  // Each part is on the sheets exactly once for each copy, as it was drawn or with a quarter turn.
  claim if succeeds {
    every index in 0..parts.size { result.sum(nest => nest.parts.count_of(index)) == copies }
  }

  claim if succeeds {
    every nest in result { nest.shows(parts, joint, stock.may_turn) }
  }

  // No sheet is empty. Cuts have 3 mm and a kerf between them and any other piece's, or the edge.
  claim if succeeds {
    every nest in result { is_well_spaced(nest.page, stock, 3000 + kerf) }
  }

  // A box is refused just if one of its parts is too large.
  claim fails == any piece in parts { not stock.takes(piece, 3000 + kerf) }

  check_fit(parts, stock, kerf)
  spacing = page.spacing_for(kerf)
  items = List.filled_by(parts.size, index => item_for(parts, index, spacing))
  prove every index in 0..parts.size { items.count_of(items[index]) == 1 }

  sheets = search.pack(items, copies, stock.area(spacing), stock.may_turn)
  prove every sheet in sheets { has_pieces(sheet, parts, stock, spacing) }

  home = sheets.find_where(sheet => room_for(joint, sheet, stock, spacing) is not none)
  nests = List.filled_by(sheets.size, at => {
    joint_slots = if at == home { room_for(joint, sheets[at], stock, spacing) } else { none }
    drawn(sheets[at], parts, joint_slots, joint, stock)
  })

  prove every index in 0..parts.size {
    nests.sum(nest => nest.parts.count_of(index)) == copies
  } by {
    counts_agree(nests, sheets, items[index])
  }

  nests
}

// The test joint by itself, which has to fit on one sheet.
pub fn nest_joint(joint: TestJoint, stock: Stock, kerf: Length) -> Nest {
  claim if succeeds {
    result.shows([], joint, stock.may_turn) and is_well_spaced(result.page, stock, 3000 + kerf)
  }

  spacing = page.spacing_for(kerf)
  sheet = Sheet(stock.area(spacing))
  slots = room_for(joint, sheet, stock, spacing) else fail Misfit.test_joint
  drawn(sheet, [], slots, joint, stock)
}

// Fails for the first part that's too large for an empty sheet.
pub fn check_fit(parts: [Piece], stock: Stock, kerf: Length) {
  claim fails == any piece in parts { not stock.takes(piece, 3000 + kerf) }

  spacing = page.spacing_for(kerf)
  for index, part in parts {
    if not packing.fits(item_for(parts, index, spacing), stock.area(spacing), stock.may_turn) {
      (width, height) = smallest_sheet(parts, stock.may_turn, spacing)
      fail Misfit.part(part.name, width, height)
    }
  }
}

// The width and height that would take each piece. If they may turn, the longer side is the width.
fn smallest_sheet(pieces: [Piece], may_turn: Bool, spacing: Int) -> (Int, Int) {
  var width = 0, height = 0
  for piece in pieces {
    is_turned = may_turn and piece.height > piece.width
    width = max(width, if is_turned { piece.height } else { piece.width })
    height = max(height, if is_turned { piece.width } else { piece.height })
  }

  (width + 2 * spacing, height + 2 * spacing)
}

// Each piece takes the waste on its right and below it along, so items may touch.
fn item_for(pieces: [Piece], index: Size, spacing: Int) -> Item {
  piece = pieces[index]
  Item { index, shape: Shape { width: piece.width + spacing, height: piece.height + spacing } }
}

// Items bring their own waste on two sides, so a sheet only needs a margin at its top and left.
fn Stock.area(self, spacing: Int) -> Rect {
  Rect { x: Span(spacing, @width), y: Span(spacing, @height) }
}

// Where the test joint's pieces can go on a sheet, beside what's there.
fn room_for(joint: TestJoint, sheet: Sheet, stock: Stock, spacing: Int) -> [Slot; 2]? {
  claim if result is some(slots) { is_room_for(joint, slots, sheet, stock, spacing) }

  sheet.room_for_pair([item_for(joint, 0, spacing), item_for(joint, 1, spacing)], stock.may_turn)
}

fn drawn(
  sheet: Sheet,
  parts: [Piece],
  joint_slots: [Slot; 2]?,
  joint: TestJoint,
  stock: Stock,
) -> Nest {
  claim result.parts == sheet.slots.map(slot => slot.item.index)
  claim every spacing: Int {
    is_sound = has_pieces(sheet, parts, stock, spacing)
      and if joint_slots is some(slots) {
        is_room_for(joint, slots, sheet, stock, spacing)
      } else {
        sheet.slots.size > 0
      }

    if is_sound {
      result.shows(parts, joint, stock.may_turn) and is_well_spaced(result.page, stock, spacing)
    }
  }

  var pieces = sheet.slots.map(slot => placed(slot, parts))
  if joint_slots is some([first, second]) {
    pieces.push(placed(first, joint))
    pieces.push(placed(second, joint))
  }

  Nest {
    page: Page { width: stock.width, height: stock.height, pieces },
    parts: sheet.slots.map(slot => slot.item.index),
    has_joint: joint_slots is not none,
  }
}

fn placed(slot: Slot, pieces: [Piece]) -> Placed {
  piece = pieces[slot.item.index]
  Placed {
    piece: if slot.is_turned { piece.turned() } else { piece },
    at: Spot { x: slot.left, y: slot.top },
  }
}

spec fn Nest.shows(self, parts: [Piece], joint: TestJoint, may_turn: Bool) -> Bool {
  @page.pieces.size == @parts.size + (if @has_joint { 2 } else { 0 })
    and every at, placed in @page.pieces {
      piece = placed.piece
      if at < @parts.size {
        @parts[at] < parts.size and is_as_drawn(piece, parts[@parts[at]], may_turn)
      } else {
        is_as_drawn(piece, joint[0], may_turn) or is_as_drawn(piece, joint[1], may_turn)
      }
    }
}

spec fn is_as_drawn(piece: Piece, original: Piece, may_turn: Bool) -> Bool {
  piece == original or (may_turn and piece.is_turned_from(original))
}

spec fn is_well_spaced(drawn: Page, stock: Stock, clearance: Int) -> Bool {
  drawn.width == stock.width
    and drawn.height == stock.height
    and drawn.pieces.size > 0
    and page.are_apart(drawn.pieces, clearance)
    and every placed in drawn.pieces { drawn.holds(placed, clearance) }
}

spec fn Stock.takes(self, piece: Piece, clearance: Int) -> Bool {
  (width, height) = (piece.width + 2 * clearance, piece.height + 2 * clearance)
  (width <= @width and height <= @height) or (@may_turn and height <= @width and width <= @height)
}

// Whether a sheet is the stock inside its top and left margins, and its slots are for these pieces.
spec fn has_pieces(sheet: Sheet, pieces: [Piece], stock: Stock, spacing: Int) -> Bool {
  Rect { x, y } = sheet.area
  x.low == spacing
    and x.high == stock.width
    and y.low == spacing
    and y.high == stock.height
    and every slot in sheet.slots { is_slot_for(slot, pieces, stock, spacing) }
}

spec fn is_room_for(
  joint: TestJoint,
  slots: [Slot; 2],
  sheet: Sheet,
  stock: Stock,
  spacing: Int,
) -> Bool {
  slots[1].rect().is_clear_of(slots[0].rect()) and every slot in slots {
    sheet.is_free(slot.rect()) and is_slot_for(slot, joint, stock, spacing)
  }
}

spec fn is_slot_for(slot: Slot, pieces: [Piece], stock: Stock, spacing: Int) -> Bool {
  Item { index, shape } = slot.item
  index < pieces.size
    and shape.width == pieces[index].width + spacing
    and shape.height == pieces[index].height + spacing
    and (stock.may_turn or not slot.is_turned)
}

proof fn counts_agree(nests: [Nest], sheets: [Sheet], item: Item) {
  require nests.size == sheets.size
  require every number, sheet in sheets {
    nests[number].parts.count_of(item.index) == sheet.slots.count(slot => slot.item == item)
  }

  claim nests.sum(nest => nest.parts.count_of(item.index)) == packing.times_placed(item, sheets)

  if sheets.size > 0 {
    counts_agree(nests[..nests.size - 1], sheets[..sheets.size - 1], item)
  }
}
