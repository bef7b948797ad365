const field = Rect { x: Span(0, 40_000), y: Span(0, 20_000) }
const middle = Spot { x: 20_000, y: 10_000 }

fn wish_for(spots: [Spot], room: Span = field.x) -> Wish {
  Wish { text: "A", sites: spots.map(spot => Site { spot, room }) }
}

test "a label for a spot beyond the field moves just inside it" {
  [label] = place([wish_for([Spot { x: -1500, y: 10_000 }])], field, []) else panic("one label")
  expect label.area == Rect { x: Span(0, 5600), y: Span(6500, 13_500) }
}

test "a label takes its next spot if a hole or another label is in the way" {
  wish = wish_for([middle, Spot { x: 5000, y: 10_000 }, Spot { x: 35_000, y: 10_000 }])
  hole = Rect { x: Span(19_000, 21_000), y: Span(9000, 11_000) }
  expect place([wish, wish], field, [hole]).map(label => label.area.middle().x) == [5000, 35_000]
}

test "labels shrink to fit" {
  wall = Rect { x: Span(21_000, 30_000), y: field.y }
  expect place([wish_for([middle])], field, [wall])[0].area.x.high <= 21_000
}

test "a label shrinks to stay in its room" {
  area = place([wish_for([middle], room: Span(19_000, 22_000))], field, [])[0].area
  expect 19_000 <= area.x.low and area.x.high <= 22_000
}
