// Shares rectangles out among few sheets, by putting each on the first that has room. No one order
// of doing that is always the best, so it tries several.
import ./plane { Rect }
import ./sheet { Item, Opening, Shape, Sheet, Slot }

pub fn fits(item: Item, area: Rect, may_turn: Bool) -> Bool {
  Shape { width, height } = item.shape
  (across, down) = (area.x.length(), area.y.length())
  (width <= across and height <= down) or (may_turn and height <= across and width <= down)
}

// How many times an item has been placed.
pub spec fn times_placed(item: Item, sheets: [Sheet]) -> Int {
  sheets.sum(sheet => sheet.slots.count(slot => slot.item == item))
}

// Each sheet has this area and something on it, turned only if that's allowed.
pub spec fn are_in_use(sheets: [Sheet], area: Rect, may_turn: Bool) -> Bool {
  every sheet in sheets {
    sheet.area == area
      and sheet.slots.size > 0
      and every slot in sheet.slots { may_turn or not slot.is_turned }
  }
}

// No item is on a later sheet while an earlier one has room for it.
pub spec fn are_tight(sheets: [Sheet], may_turn: Bool) -> Bool {
  every later, sheet in sheets {
    every slot in sheet.slots { are_full_for(sheets, later, slot.item.shape, may_turn) }
  }
}

spec fn are_full_for(sheets: [Sheet], count: Int, shape: Shape, may_turn: Bool) -> Bool {
  count <= sheets.size and every number in 0..count { sheets[number].is_full_for(shape, may_turn) }
}

spec fn is_packing(sheets: [Sheet], items: [Item], area: Rect, may_turn: Bool) -> Bool {
  are_in_use(sheets, area, may_turn)
    and are_tight(sheets, may_turn)
    and every item: Item { times_placed(item, sheets) == items.count_of(item) }
}

// Each item has to fit on an empty sheet. Of attempts that take as many sheets, the first is used.
pub fn pack(items: [Item], area: Rect, may_turn: Bool) -> List<Sheet> {
  claim is_packing(result, items, area, may_turn)
  claim every sheet in result {
    every slot in sheet.slots { items.has(slot.item) }
  }

  var best: List<Sheet>? = none
  for order in Order.all {
    sorted = items.sorted_by(item => order.rank(item.shape))
    for aim in Aim.all {
      sheets = tightened(one_on_each(sorted, area, may_turn, aim), area, may_turn, aim)
      if sheets.size <= 1 { return sheets }  // Nothing could beat that.
      if best is none or (best is some(fewest) and sheets.size < fewest.size) { best = sheets }
    }
  }

  best else panic("there's been an attempt")
}

// The same layout, for sheets whose sides are swapped.
pub fn flipped(sheets: [Sheet]) -> List<Sheet> {
  claim every area: Rect {
    if are_in_use(sheets, area, true) { are_in_use(result, area.flipped(), true) }
  }

  claim if are_tight(sheets, true) { are_tight(result, true) }
  claim every item: Item { times_placed(item, result) == times_placed(item, sheets) }
  claim result.size == sheets.size

  sheets.map(sheet => sheet.flipped())
}

// Which items go first.
type Order = largest | longest | broadest

// Which of a sheet's openings an item takes.
pub type Aim = top | left | snug

fn Order.rank(self, shape: Shape) -> (Int, Int) {
  (long, short) = (max(shape.width, shape.height), min(shape.width, shape.height))
  match self {
    :largest => (-long * short, -long)
    :longest => (-long, -short)
    :broadest => (-short, -long)
  }
}

fn Aim.rank(self, opening: Opening) -> (Int, Int) {
  Rect { x, y } = opening.slot.rect()
  (beside, below) = (opening.gap.x.high - x.high, opening.gap.y.high - y.high)
  match self {
    :top => (y.high, x.low)
    :left => (x.high, y.low)
    :snug => (min(beside, below), max(beside, below))
  }
}

fn Aim.choose(self, sheet: Sheet, item: Item, may_turn: Bool) -> Slot? {
  claim if result is some(slot) {
    sheet.accepts(slot, item, may_turn)
  } else {
    sheet.is_full_for(item.shape, may_turn)
  }

  sheet.openings(item, may_turn).min_by(opening => @rank(opening))?.slot
}

fn one_on_each(items: [Item], area: Rect, may_turn: Bool, aim: Aim) -> List<Sheet> {
  claim are_in_use(result, area, may_turn)
  claim every item: Item { times_placed(item, result) == items.count_of(item) }

  var sheets = List<Sheet>()
  for item in items {
    // Each sheet so far has had its item.
    invariant are_in_use(sheets, area, may_turn)

    var sheet = Sheet(area)
    sheet.add(aim.choose(sheet, item, may_turn) else panic("each item fits on an empty sheet"))
    sheets.push(sheet)
  }

  sheets
}

// Moves each item to the first sheet that has room for it, and drops the sheets that end up empty.
pub fn tightened(draft: [Sheet], area: Rect, may_turn: Bool, aim: Aim) -> List<Sheet> {
  proved require are_in_use(draft, area, may_turn)
  claim are_in_use(result, area, may_turn) and are_tight(result, may_turn)
  claim every item: Item { times_placed(item, result) == times_placed(item, draft) }
  claim result.size <= draft.size

  var sheets = List<Sheet>()

  // Sheets only get fuller, so those that had no room for a shape needn't be tried for it again.
  var full_sheets = Map<Shape, Size>()
  for number, drafted in draft {
    // What's remembered of each shape stays true from sheet to sheet.
    invariant every shape, full in full_sheets { are_full_for(sheets, full, shape, may_turn) }

    var kept = Sheet(area)
    for index, slot in drafted.slots {
      invariant are_in_use(sheets, area, may_turn) and are_tight(sheets, may_turn)

      // Sheets that had no room for a shape still have none.
      invariant every shape, full in full_sheets { are_full_for(sheets, full, shape, may_turn) }
      invariant every other in kept.slots {
        (may_turn or not other.is_turned)
          and are_full_for(sheets, sheets.size, other.item.shape, may_turn)
          and every later in index..drafted.slots.size {
            drafted.slots[later].rect().is_clear_of(other.rect())
          }
      }

      // Each item so far has either moved to an earlier sheet or stayed on this one.
      invariant every item: Item {
        times_placed(item, sheets) + kept.slots.count(other => other.item == item)
          == times_placed(item, draft[..number])
            + drafted.slots[..index].count(other => other.item == item)
      }

      var full = full_sheets.get(slot.item.shape) else 0
      if not place(slot.item, edit sheets, edit full, may_turn, aim) { kept.add(slot) }
      full_sheets[slot.item.shape] = full
    }

    if not kept.slots.is_empty() { sheets.push(kept) }
  }

  sheets
}

// Adds an item to the first sheet that has room. `full` counts the sheets before that one.
fn place(item: Item, edit sheets: List<Sheet>, edit full: Size, may_turn: Bool, aim: Aim) -> Bool {
  proved require are_full_for(sheets, full, item.shape, may_turn)
  claim are_full_for(sheets, full, item.shape, may_turn) and sheets.size == old sheets.size
  claim if not result { full == sheets.size and identical(sheets, old sheets) }
  claim every area: Rect {
    if are_in_use(old sheets, area, may_turn) { are_in_use(sheets, area, may_turn) }
  }

  claim if are_tight(old sheets, may_turn) { are_tight(sheets, may_turn) }
  claim every shape: Shape {
    every count: Int {
      if are_full_for(old sheets, count, shape, may_turn) {
        are_full_for(sheets, count, shape, may_turn)
      }
    }
  }

  claim every other: Item {
    times_placed(other, sheets)
      == times_placed(other, old sheets) + if result and other == item { 1 } else { 0 }
  }

  while full < sheets.size {
    invariant identical(sheets, old sheets) and are_full_for(sheets, full, item.shape, may_turn)

    if aim.choose(sheets[full], item, may_turn) is some(slot) {
      sheets[full].add(slot)
      return true
    }

    full += 1
  }

  false
}
