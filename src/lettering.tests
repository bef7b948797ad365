const alphabet = "ABCDEFGHIJKLMNOPQRSTUVWXYZ0123456789. "

expect [0, 25, 26, 27, 701, 702].map(index => letter(index)) == ["A", "Z", "AA", "AB", "ZZ", "AAA"]

test "text is moved and scaled" {
  expect write(" L", Spot { x: 100, y: 200 }, 10)
    == [[Spot { x: 160, y: 200 }, Spot { x: 160, y: 260 }, Spot { x: 200, y: 260 }]]
}

test "every glyph is different, and stays within its measurements" {
  expect Set.of(alphabet.bytes.filter_map(character => glyph(character))).size == alphabet.size
  for character in alphabet.chars {
    for stroke in write("{character}", Spot { x: 0, y: 0 }, 1) {
      expect stroke.size >= 2
      expect stroke.all(spot => 0 <= spot.x <= width("A") and 0 <= spot.y <= height)
    }
  }
}
