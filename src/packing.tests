import ./sheet { Side, free_slots, items_of, small_area }
import ./space { Span }

test "every item is placed once, in a free spot, on the first sheet with room for it" (
  sizes: List<(Side, Side)>,
  may_turn: Bool,
) {
  items = items_of(sizes)
  sheets = pack(items, small_area, may_turn)
  placed = sheets.flat_map(sheet => sheet.slots.map(slot => slot.item))
  expect placed.sorted_by(item => item.index) == items

  for number, sheet in sheets {
    expect not sheet.slots.is_empty()
    var rebuilt = Sheet(small_area)
    for slot in sheet.slots {
      expect free_slots(rebuilt, slot.item, may_turn).has(slot)
      expect sheets[..number].all(earlier => free_slots(earlier, slot.item, may_turn).is_empty())
      rebuilt.add(slot)
    }
  }
}

test "allowing turns never takes more sheets" (sizes: List<(Side, Side)>) {
  items = items_of(sizes)
  expect pack(items, small_area, true).size <= pack(items, small_area, false).size
}

test "swapping the sheet's sides never changes how many it takes" (sizes: List<(Side, Side)>) {
  items = items_of(sizes)
  expect pack(items, small_area.flipped(), true).size == pack(items, small_area, true).size
}

test "where every attempt with turns takes a sheet more, the upright one is used" {
  items = items_of([
    (4, 4),
    (3, 3),
    (3, 3),
    (5, 3),
    (5, 4),
    (5, 3),
    (5, 3),
    (3, 4),
    (5, 4),
    (4, 3),
    (4, 4),
    (4, 3),
  ])

  expect best_attempt(items, small_area, true).size == 4
  expect pack(items, small_area, true).size == 3
}

test "an item that only fits one way round is turned" {
  tall = Item { index: 0, shape: Shape { width: 7, height: 9 } }
  expect fits(tall, small_area, true) and not fits(tall, small_area, false)
  expect pack([tall], small_area, true)[0].slots.map(slot => slot.is_turned) == [true]
}

test "equal items all lie the way round that takes the most" {
  items = items_of(List.filled(6, (3, 2)))
  for (width, height) in [(4, 9), (9, 4), (6, 6)] {
    expect pack(items, Rect { x: Span(0, width), y: Span(0, height) }, true).size == 1
  }
}
