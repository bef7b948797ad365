import ./piece { Piece }

fn spots(corners: [(Int, Int)]) -> List<Spot> { corners.map(((x, y)) => Spot { x, y }) }

test "a piece is drawn where it was placed, in millimetres, with its engraving before its cuts" {
  washer = Piece {
    name: "washer",
    width: 9000,
    height: 6000,
    cuts: [
      spots([(1000, 1000), (1000, 2000), (2000, 2000), (2000, 1000)]),
      spots([(0, 6000), (0, 0), (9000, 0), (9000, 6000)]),
    ],
    engraving: [spots([(4000, 1000), (4000, 5000), (6001, 5000)]), spots([(7000, 10), (8000, 20)])],
  }

  placed = Placed { piece: washer, at: Spot { x: 10_500, y: 3000 } }
  expect render(Page { width: 22_500, height: 12_000, pieces: [placed] }, "nuts & bolts") == """
    <svg xmlns="http://www.w3.org/2000/svg" width="22.5mm" height="12mm" viewBox="0 0 22.5 12" fill="none" stroke-width="0.1">
    <title>nuts &amp; bolts</title>
    <g id="washer">
    <path stroke="#0000ff" d="M14.5,4 L14.5,8 L16.501,8 M17.5,3.01 L18.5,3.02"/>
    <path stroke="#ff0000" d="M11.5,4 L11.5,5 L12.5,5 L12.5,4 Z"/>
    <path stroke="#ff0000" d="M10.5,9 L10.5,3 L19.5,3 L19.5,9 Z"/>
    </g>
    </svg>

    """
}
