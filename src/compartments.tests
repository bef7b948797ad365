test "compartments without a size share what's left, to within a micrometre" {
  expect place_dividers([none], 100_000, 3000).is_empty()
  expect place_dividers([none, none, none], 100_000, 3000) == [31_333, 65_666]
  expect place_dividers([none, 20_000, none], 100_000, 3000) == [37_000, 60_000]
}

test "sizes have to add up to the inside, with the dividers" {
  expect place_dividers([40_000, 57_000], 100_000, 3000) == [40_000]
  expect place_dividers([40_000, 60_000], 100_000, 3000) fails :needs(103_000)
  expect place_dividers([40_000, 50_000], 100_000, 3000) fails :leaves(7000)
}

test "a compartment may be as narrow as the sheet is thick, and no narrower" {
  expect place_dividers([3000, none], 9000, 3000) == [3000]
  expect place_dividers([2999, none], 9000, 3000) fails :too_narrow(3000)
  expect place_dividers([3001, none], 9000, 3000) fails :needs(9001)
}
