import ./packing { expect_tight_packing }
import ./sheet { Side, items_of, small_area }

type Sizes = List<(Side, Side)> where it.size <= 5
type RunSize = Int where 1 <= it <= 12
type FewCopies = Int where 1 <= it <= 15

test "whichever layout is chosen, every item is placed once, on the first sheet with room for it" (
  sizes: List<(Side, Side)>,
  may_turn: Bool,
) {
  items = items_of(sizes)
  expect_tight_packing(pack(items, 1, small_area, may_turn), items, may_turn)
}

// The first of the best ways to pack the items all together.
fn usual_layout(items: [Item], area: Rect, may_turn: Bool) -> List<Sheet> {
  if not may_turn { return packing.pack(items, area, false) }
  var layouts = List<List<Sheet>>()
  for sides in [area, area.flipped()] {
    upright = packing.tightened(packing.pack(items, sides, false), sides, true, :snug)
    for sheets in [packing.pack(items, sides, true), upright] {
      layouts.push(if sides == area { sheets } else { packing.flipped(sheets) })
    }
  }

  layouts.min_by(sheets => sheets.size) else panic("there are four")
}

test "a layout changes only to save a sheet" (sizes: Sizes, copies: FewCopies, may_turn: Bool) {
  items = items_of(sizes)
  area = each(small_area, small_area.flipped())
  usual = usual_layout(repeated(items, copies), area, may_turn)
  sheets = pack(items, copies, area, may_turn)
  expect sheets.size < usual.size or sheets == usual
}

test "no two runs take fewer sheets, even with other options than the job's" (
  sizes: Sizes,
  runs: [RunSize; 2],
  ways: [(Bool, Bool); 2],
) {
  items = items_of(sizes)
  apart = List.filled_by(2, at => {
    (is_swapped, may_turn) = ways[at]
    pack(items, runs[at], if is_swapped { small_area.flipped() } else { small_area }, may_turn).size
  })

  expect pack(items, runs.sum(), small_area, true).size <= apart.sum()
}

test "where turned runs join up on a sheet more, the upright ones are used" {
  items = items_of([(5, 2), (6, 3), (3, 6)])
  expect pack(items, 12, small_area, false).size == 10
  expect pack(items, 12, each(small_area, small_area.flipped()), true).size == 10
}

test "allowing turns never takes more sheets" (sizes: List<(Side, Side)>) {
  items = items_of(sizes)
  expect pack(items, 1, small_area, true).size <= pack(items, 1, small_area, false).size
}

test "swapping the sheet's sides never changes how many it takes" (sizes: List<(Side, Side)>) {
  items = items_of(sizes)
  expect pack(items, 1, small_area.flipped(), true).size == pack(items, 1, small_area, true).size
}

test "where every attempt with turns takes a sheet more, the upright one is used" {
  items = items_of([
    (4, 4),
    (3, 3),
    (3, 3),
    (5, 3),
    (5, 4),
    (5, 3),
    (5, 3),
    (3, 4),
    (5, 4),
    (4, 3),
    (4, 4),
    (4, 3),
  ])

  expect packing.pack(items, small_area, true).size == 4
  expect pack(items, 1, small_area, true).size == 3
}
