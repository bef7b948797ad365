// A wall with a notch at its bottom left, as seen from the front.
const wall = Panel {
  blank: Block { x: Span(-3, 27), y: Span(-3, 0), z: Span(-3, 17) },
  cutouts: [Block { x: Span(-3, 2), y: Span(-3, 0), z: Span(-3, 1) }],
}

test "a panel that's seen from behind is mirrored" {
  expect View.from_front.flatten(wall, wall.cutouts[0]) == Rect { x: Span(0, 5), y: Span(16, 20) }
  expect View.from_back.flatten(wall, wall.cutouts[0]) == Rect { x: Span(25, 30), y: Span(16, 20) }
}

test "a piece is a kerf larger than its panel" {
  piece = Piece("front", wall, :from_front, 2)
  expect (piece.width, piece.height) == (32, 22)
  expect piece.cuts[0].map(spot => (spot.x, spot.y))
    == [(0, 18), (0, 0), (32, 0), (32, 22), (5, 22), (5, 18)]
}

test "a quarter turn takes the bottom left to the top left, with what's engraved there" {
  turned = Piece("front", wall, :from_front, 2, [[Spot { x: 6, y: 17 }]]).turned()
  expect (turned.name, turned.width, turned.height) == ("front", 22, 32)
  expect turned.cuts[0].map(spot => (spot.x, spot.y))
    == [(4, 0), (22, 0), (22, 32), (0, 32), (0, 5), (4, 5)]
  expect turned.engraving == [[Spot { x: 4, y: 7 }]]
}

test "four quarter turns leave a piece as it was" {
  piece = Piece("front", wall, :from_front, 3, [[Spot { x: 6, y: 17 }, Spot { x: 9, y: 2 }]])
  expect piece.turned().turned().turned().turned() == piece
}
