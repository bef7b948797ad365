const field = Rect { x: Span(0, 40_000), y: Span(0, 20_000) }
const middle = Spot { x: 20_000, y: 10_000 }

test "a label for a spot beyond the field moves just inside it" {
  [label] = place([Wish { text: "A", spots: [Spot { x: -1500, y: 10_000 }] }], field, [])
    else panic("one label")
  expect label.area == Rect { x: Span(0, 5600), y: Span(6500, 13_500) }
}

test "a label takes its next spot if a hole or another label is in the way" {
  wish = Wish {
    text: "A",
    spots: [middle, Spot { x: 5000, y: 10_000 }, Spot { x: 35_000, y: 10_000 }],
  }

  hole = Rect { x: Span(19_000, 21_000), y: Span(9000, 11_000) }
  expect place([wish, wish], field, [hole]).map(label => label.area.middle().x) == [5000, 35_000]
}

test "labels shrink to fit" {
  wall = Rect { x: Span(21_000, 30_000), y: field.y }
  expect place([Wish { text: "A", spots: [middle] }], field, [wall])[0].area.x.high <= 21_000
}
