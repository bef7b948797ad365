import ./sheet { Side, items_of, small_area }

type Sizes = List<(Side, Side)> where it.size <= 5
type RunSize = Int where 1 <= it <= 12
type FewCopies = Int where 1 <= it <= 15

test "a layout changes only to save a sheet" (sizes: Sizes, copies: FewCopies, may_turn: Bool) {
  items = items_of(sizes)
  area = each(small_area, small_area.flipped())
  usual = packing.pack(repeated(items, copies), area, may_turn)
  sheets = pack(items, copies, area, may_turn)
  expect sheets.size < usual.size or sheets == usual
}

test "no two runs take fewer sheets, even with other options than the job's" (
  sizes: Sizes,
  runs: [RunSize; 2],
  ways: [(Bool, Bool); 2],
) {
  items = items_of(sizes)
  apart = List.filled_by(2, at => {
    (is_swapped, may_turn) = ways[at]
    pack(items, runs[at], if is_swapped { small_area.flipped() } else { small_area }, may_turn).size
  })

  expect pack(items, runs.sum(), small_area, true).size <= apart.sum()
}

test "where turned runs join up on a sheet more, the upright ones are used" {
  items = items_of([(5, 2), (6, 3), (3, 6)])
  expect pack(items, 12, small_area, false).size == 10
  expect pack(items, 12, each(small_area, small_area.flipped()), true).size == 10
}
