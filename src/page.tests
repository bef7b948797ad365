type Kerf = Length where it <= 5 * mm

test "every piece is on the page, with waste between its cut and any other" (
  sizes: List<(Length, Length)>,
  kerf: Kerf,
) {
  page = arrange(sizes.map(((width, height)) => Piece { name: "", width, height, cuts: [] }), kerf)
  expect page.pieces.size == sizes.size

  apart = 3000 + kerf
  for index, a in page.pieces {
    expect a.at.x >= apart and a.at.x + a.piece.width + apart <= page.width
    expect a.at.y >= apart and a.at.y + a.piece.height + apart <= page.height
    for b in page.pieces[..index] {
      expect a.at.x + a.piece.width + apart <= b.at.x
        or b.at.x + b.piece.width + apart <= a.at.x
        or a.at.y + a.piece.height + apart <= b.at.y
        or b.at.y + b.piece.height + apart <= a.at.y
    }
  }
}

test "the most pieces of the largest size can be arranged" {
  largest = Piece { name: "", width: 10_000 * mm, height: 10_000 * mm, cuts: [] }
  expect arrange(List.filled(100_000, largest), 0).pieces.size == 100_000
}
