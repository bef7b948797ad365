import ./sheet { Side, free_slots, items_of, small_area }
import ./space { Span }

// Each item is placed once, in a free spot, on the first sheet with room for it.
pub fn expect_tight_packing(sheets: [Sheet], items: [Item], may_turn: Bool) {
  placed = sheets.flat_map(sheet => sheet.slots.map(slot => slot.item))
  expect placed.sorted_by(item => item.index) == items

  for number, sheet in sheets {
    expect not sheet.slots.is_empty()
    var rebuilt = Sheet(small_area)
    for slot in sheet.slots {
      expect free_slots(rebuilt, slot.item, may_turn).has(slot)
      expect sheets[..number].all(earlier => free_slots(earlier, slot.item, may_turn).is_empty())
      rebuilt.add(slot)
    }
  }
}

test "every item is placed once, in a free spot, on the first sheet with room for it" (
  sizes: List<(Side, Side)>,
  may_turn: Bool,
) {
  items = items_of(sizes)
  expect_tight_packing(pack(items, small_area, may_turn), items, may_turn)
}

test "an item that only fits one way round is turned" {
  tall = Item { index: 0, shape: Shape { width: 7, height: 9 } }
  expect fits(tall, small_area, true) and not fits(tall, small_area, false)
  expect pack([tall], small_area, true)[0].slots.map(slot => slot.is_turned) == [true]
}

test "equal items all lie the way round that takes the most" {
  items = items_of(List.filled(6, (3, 2)))
  for (width, height) in [(4, 9), (9, 4), (6, 6)] {
    expect pack(items, Rect { x: Span(0, width), y: Span(0, height) }, true).size == 1
  }
}
