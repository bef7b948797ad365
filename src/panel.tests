fn strip(low: Int, high: Int) -> Block {
  Block { x: Span(low, high), y: Span(-3, 0), z: Span(-3, 0) }
}

// An edge of 30, with a corner of 3 at each end.
const seam = Seam {
  strip: strip(-3, 33),
  along: :x,
  fingers: Fingers { start: 0, width: 10, count: 3 },
}

test "the leading panel keeps both ends of a seam, with the corners" {
  expect Joint { seam, is_leading: true }.gaps() == [strip(10, 20)]
  expect Joint { seam, is_leading: false }.gaps() == [strip(-3, 10), strip(20, 33)]
}

test "a panel's gaps are its cutouts and those of its joints" {
  panel = Panel {
    blank: strip(-3, 33),
    cutouts: [strip(1, 2)],
    joints: [Joint { seam, is_leading: true }],
  }

  expect panel.gaps() == [strip(1, 2), strip(10, 20)]
}
