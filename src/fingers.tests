import ./length { Length }

expect choose(90_000, 3000, 10_000) == Fingers { start: 0, width: 10_000, count: 9 }
expect choose(100_000, 3000, 10_000) == Fingers { start: 5, width: 9090, count: 11 }

test "a short edge gets three fingers, or is refused if they'd be too narrow" {
  expect choose(9000, 3000, 10_000) == Fingers { start: 0, width: 3000, count: 3 }
  expect choose(8999, 3000, 10_000) is none
}

test "asking for narrow fingers gives as many as the thickness allows" {
  expect choose(20_999, 3000, each(0, 1000, 3000))?.count == 5
  expect choose(21_000, 3000, each(0, 1000, 3000))?.count == 7
}

test "the fingers are centred on the edge" (edge: Length, thickness: Thickness, wanted: Length) {
  fingers = choose(edge, thickness, wanted) else return
  after = edge - fingers.start - fingers.count * fingers.width
  expect after - fingers.start is 0 | 1
}
