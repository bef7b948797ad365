import ./page { Side, free_slots, items_of, small_area }
import ./space { Span }

test "every item is placed once, in a free spot, on the first page with room for it" (
  sizes: List<(Side, Side)>,
  may_turn: Bool,
) {
  items = items_of(sizes)
  pages = pack(items, small_area, may_turn)
  placed = pages.flat_map(page => page.slots.map(slot => slot.item))
  expect placed.sorted_by(item => item.index) == items

  for number, page in pages {
    expect not page.slots.is_empty()
    var rebuilt = Page(small_area)
    for slot in page.slots {
      expect free_slots(rebuilt, slot.item, may_turn).has(slot)
      expect pages[..number].all(earlier => free_slots(earlier, slot.item, may_turn).is_empty())
      rebuilt.add(slot)
    }
  }
}

test "allowing turns never takes more pages" (sizes: List<(Side, Side)>) {
  items = items_of(sizes)
  expect pack(items, small_area, true).size <= pack(items, small_area, false).size
}

test "swapping the page's sides never changes how many it takes" (sizes: List<(Side, Side)>) {
  items = items_of(sizes)
  expect pack(items, small_area.flipped(), true).size == pack(items, small_area, true).size
}

test "where every attempt with turns takes a page more, the upright one is used" {
  items = items_of([
    (4, 4),
    (3, 3),
    (3, 3),
    (5, 3),
    (5, 4),
    (5, 3),
    (5, 3),
    (3, 4),
    (5, 4),
    (4, 3),
    (4, 4),
    (4, 3),
  ])

  expect best_attempt(items, small_area, true).size == 4
  expect pack(items, small_area, true).size == 3
}

test "an item that only fits one way round is turned" {
  tall = Item { index: 0, shape: Shape { width: 7, height: 9 } }
  expect fits(tall, small_area, true) and not fits(tall, small_area, false)
  expect pack([tall], small_area, true)[0].slots.map(slot => slot.is_turned) == [true]
}

test "equal items all lie the way round that takes the most" {
  items = items_of(List.filled(6, (3, 2)))
  for (width, height) in [(4, 9), (9, 4), (6, 6)] {
    expect pack(items, Rect { x: Span(0, width), y: Span(0, height) }, true).size == 1
  }
}
