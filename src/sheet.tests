pub type Side = Int where 1 <= it <= 6

pub const small_area = Rect { x: Span(2, 11), y: Span(3, 10) }

pub fn items_of(sizes: [(Side, Side)]) -> List<Item> {
  List.filled_by(sizes.size, index => {
    Item { index, shape: Shape { width: sizes[index].0, height: sizes[index].1 } }
  })
}

// Tries the item at every spot.
pub fn free_slots(sheet: Sheet, item: Item, may_turn: Bool) -> List<Slot> {
  var slots = List<Slot>()
  for x in sheet.area.x.low..sheet.area.x.high {
    for y in sheet.area.y.low..sheet.area.y.high {
      for is_turned in [false, true] {
        slot = Slot { item, left: x, top: y, is_turned }
        is_free = slot.rect().x.high <= sheet.area.x.high
          and slot.rect().y.high <= sheet.area.y.high
          and not sheet.slots.any(other => other.rect().overlaps(slot.rect()))
        if is_free and (may_turn or not is_turned) { slots.push(slot) }
      }
    }
  }

  slots
}

test "wherever the others lie, an item has an opening just if there's room for it" (
  steps: List<(Side, Side, u8)>,
  may_turn: Bool,
) {
  var sheet = Sheet(small_area)
  for index, item in items_of(steps.map(step => (step.0, step.1))) {
    free = free_slots(sheet, item, may_turn)
    openings = sheet.openings(item, may_turn)
    expect openings.is_empty() == free.is_empty()
    expect openings.all(opening => free.has(opening.slot))
    if not free.is_empty() { sheet.add(free[Int(steps[index].2) % free.size]) }
  }
}

test "a pair gets two slots just if there's room for both, wherever the others lie" (
  steps: List<(Side, Side, u8)>,
  pair: [(Side, Side); 2],
  may_turn: Bool,
) {
  [a, b] = items_of(pair) else panic("there are two")
  var sheet = Sheet(small_area)
  for index, item in items_of(steps.map(step => (step.0, step.1))) {
    for_b = free_slots(sheet, b, may_turn)
    has_room = free_slots(sheet, a, may_turn)
      .any(slot => { for_b.any(other => not other.rect().overlaps(slot.rect())) })

    expect (sheet.room_for_pair([a, b], may_turn) is not none) == has_room

    free = free_slots(sheet, item, may_turn)
    if not free.is_empty() { sheet.add(free[Int(steps[index].2) % free.size]) }
  }
}

test "rows of equal items leave few gaps to search" {
  var sheet = Sheet(Rect { x: Span(0, 1001), y: Span(0, 1001) })
  for index in 0..5050 {
    item = Item { index, shape: Shape { width: 10, height: 10 } }
    sheet.add(Slot { item, left: index % 100 * 10, top: index / 100 * 10, is_turned: false })
  }

  expect sheet.gaps.size == 3
}
