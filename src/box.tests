const tray = Request {
  width: 30_000,
  depth: 20_000,
  height: 9000,
  thickness: 3000,
  finger_width: 10_000,
}

// The parts that have material at a point, given in millimetres.
fn owners(box: Box, x: Int, y: Int, z: Int) -> List<Part> {
  point = Point { x: x * 1000, y: y * 1000, z: z * 1000 }
  box.parts().filter(part => {
    panel = box.panel(part)
    panel.blank.has(point) and not panel.gaps().any(gap => gap.has(point))
  })
}

test "the front and the floor take turns along their edge" {
  box = Box(tray)
  expect owners(box, 9, -1, -1) == [:front]
  expect owners(box, 10, -1, -1) == [:floor]
  expect owners(box, 19, -1, -1) == [:floor]
  expect owners(box, 20, -1, -1) == [:front]
}

test "the front and the back own the corners" {
  box = Box(tray)
  x = each(-1, 30)
  expect owners(box, x, -1, -1) == [:front]
  expect owners(box, x, 20, -1) == [:back]
}

test "an edge that's too short for three fingers is refused" {
  expect Box(Request { ..tray, width: 8999 }) fails :too_short(:width, 9000)
  expect Box(Request { ..tray, depth: 0 }) fails :too_short(:depth, 9000)
  expect Box(Request { ..tray, height: 8999, lid: each(Lid.all) }) fails :too_short(:height, 9000)
}

const divided = Request { ..tray, columns: [10_000, none], rows: [5000, none] }

test "crossing dividers are slotted halfway, one from above and one from below" {
  box = Box(divided)
  expect owners(box, 11, 6, each(0, 4)) == [:column_divider(10_000)]
  expect owners(box, 11, 6, each(5, 8)) == [:row_divider(5000)]
}

test "a divider's tab fills a hole in the wall" {
  box = Box(divided)
  expect owners(box, 11, -1, each(3, 5)) == [:column_divider(10_000)]
  expect owners(box, 11, -1, each(2, 6)) == [:front]
  expect owners(box, 31, 6, 4) == [:row_divider(5000)]
}

test "dividers that don't fit are refused" {
  request =
    each(divided, Request { ..divided, rows: [none] }, Request { ..divided, columns: [none] })
  expect Box(Request { ..request, divider_height: 9001 }) fails :dividers_too_tall
  expect Box(Request { ..request, divider_height: 8999 }) fails :too_short(:divider_height, 9000)
  expect Box(Request { ..divided, depth: 10_000 }) fails :rows(:needs(11_000))
}

test "a closed box's upper corners belong to the front and the back too" {
  box = Box(Request { ..tray, lid: :closed })
  x = each(-1, 30)
  expect owners(box, x, -1, 9) == [:front]
  expect owners(box, x, 20, 9) == [:back]
}

test "a lift-off lid's plug sits above the inside height" {
  box = Box(Request { ..tray, lid: :lift })
  expect owners(box, 15, 10, 8).is_empty()
  expect owners(box, 15, 10, 9) == [:plug]
  expect owners(box, 15, 10, 12) == [:cover]
}

test "under a lift-off lid, the fingers share the whole height of the walls" {
  // The walls rise 42 mm from the floor, which is nearer to five fingers than to three.
  box = Box(Request { ..tray, height: 39_000, lid: :lift })
  (y, end) = each((-1, Part.front), (20, Part.back))
  expect owners(box, -1, y, each(8, 17, 25, 34, 41)) == [end]
  expect owners(box, -1, y, each(9, 16, 26, 33)) == [:left]
}

test "a sliding lid runs over the front, and under a rail in each side" {
  box = Box(Request { ..tray, lid: :slide })
  expect owners(box, -1, -1, 8) == [:front]
  expect owners(box, -1, each(-1, 13), 9) == [:slider]
  expect owners(box, -1, 13, 12).is_empty()
  expect owners(box, -1, 13, 13) == [:left]
  expect owners(box, -1, 14, 9) == [:left]
}

test "a notch is cut down from the middle of the front's own top edge" {
  (lid, top) = each((Lid.open, 9), (Lid.lift, 12), (Lid.slide, 9))
  box = Box(Request { ..tray, lid }).with_notch(Notch { width: 10_000, depth: 4000 })
  expect owners(box, each(10, 19), -1, each(top - 4, top - 1)).is_empty()
  expect owners(box, each(9, 20), -1, top - 1) == [:front]
  expect owners(box, 15, -1, top - 5) == [:front]
  expect owners(box, 15, 20, top - 1) == [:back]
}

test "a notch is at least a thickness each way, and that far from the sides and the floor" {
  (lid, deepest) = each((Lid.open, 6000), (Lid.lift, 9000), (Lid.slide, 6000))
  box = Box(Request { ..tray, lid })
  smallest = Notch { width: 3000, depth: 3000 }
  largest = Notch { width: 24_000, depth: deepest }
  for notch in [smallest, largest] { expect box.with_notch(notch).notch == notch }
  for (width, depth) in [(2999, 3000), (3000, 2999), (24_001, 3000), (3000, deepest + 1)] {
    expect box.with_notch(Notch { width, depth }) fails :notch_out_of_range(smallest, largest)
  }
}

test "a closed box takes no notch of any size" {
  notch = Notch { width: each(1, 10_000, 99_000), depth: 4000 }
  expect Box(Request { ..tray, lid: :closed }).with_notch(notch) fails :no_edge_for_notch
}

// Its dividers have five fingers of 8 mm, so the highest holes end 8 mm below the rim.
const card_tray = Request { ..tray, width: 120_000, depth: 80_000, height: 40_000 }

test "a notch may pass over a divider, but takes nothing from its joint" {
  (lid, divider_height, depth) =
    each((Lid.open, 30_000, 10_000), (Lid.slide, 30_000, 10_000), (Lid.lift, 40_000, 3000))

  box = Box(Request { ..card_tray, lid, columns: [none, none], divider_height })
  notch = Notch { width: 24_000, depth }
  expect box.with_notch(notch).notch == notch
  expect box.with_notch(Notch { ..notch, depth: depth + 1 }) fails :notch_spoils_joint(58_500)
}

test "a notch beside a divider keeps a thickness from its holes" {
  at = each(38_000, 79_000)
  box = Box(Request { ..card_tray, columns: [at, none] })
  for (width, depth) in [(32_000, 37_000), (38_000, 5000)] {
    expect box.with_notch(Notch { width, depth }).notch is not none
  }

  for (width, depth) in [(32_002, 37_000), (32_002, 5001), (38_000, 8000), (38_002, 3000)] {
    expect box.with_notch(Notch { width, depth }) fails :notch_spoils_joint(at)
  }
}

test "dividers between rows are never in a notch's way" {
  notch = Notch { width: 114_000, depth: 37_000 }
  expect Box(Request { ..card_tray, rows: [3000, none] }).with_notch(notch).notch == notch
}
