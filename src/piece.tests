// A wall with a notch at its bottom left, as seen from the front.
const wall = Panel {
  blank: Block { x: Span(-3, 27), y: Span(-3, 0), z: Span(-3, 17) },
  cutouts: [Block { x: Span(-3, 2), y: Span(-3, 0), z: Span(-3, 1) }],
}

test "a panel that's seen from behind is mirrored" {
  expect View.from_front.flatten(wall, wall.cutouts[0]) == Rect { x: Span(0, 5), y: Span(16, 20) }
  expect View.from_back.flatten(wall, wall.cutouts[0]) == Rect { x: Span(25, 30), y: Span(16, 20) }
}

test "a piece is a kerf larger than its panel" {
  piece = Piece("front", wall, :from_front, 2)
  expect (piece.width, piece.height) == (32, 22)
  expect piece.cuts[0].map(spot => (spot.x, spot.y))
    == [(0, 18), (0, 0), (32, 0), (32, 22), (5, 22), (5, 18)]
}
