fn rect(left: Int, top: Int, right: Int, bottom: Int) -> Rect {
  Rect { x: Span(left, right), y: Span(top, bottom) }
}

fn show(contour: [Spot]) -> Text { contour.map(spot => "{spot.x},{spot.y}").join(" ") }

fn cuts(gaps: [Rect], kerf: Length) -> List<Text> {
  cut_lines(rect(0, 0, 30, 20), gaps, kerf).map(contour => show(contour))
}

test "gaps that overlap or touch make one notch" {
  expect cuts([rect(10, -5, 15, 5), rect(12, 0, 18, 5), rect(18, 0, 20, 5)], 0)
    == ["0,20 0,0 10,0 10,5 20,5 20,0 30,0 30,20"]
}

test "the kerf makes a piece larger and its notch narrower" {
  expect cuts([rect(10, 0, 20, 5)], 2) == ["0,22 0,0 12,0 12,5 20,5 20,0 32,0 32,22"]
}

test "the kerf makes a hole smaller, and it's cut before the outline" {
  expect cuts([rect(10, 5, 20, 15)], 2) == ["12,7 12,15 20,15 20,7", "0,22 0,0 32,0 32,22"]
}

type Cell = Int where 0 <= it <= 6

// Whether a ray to the left from the middle of a unit square crosses the contours an odd number of
// times.
fn encloses(found: [Contour], x: Int, y: Int) -> Bool {
  var crossings = 0
  for contour in found {
    for at, start in contour {
      end = contour[(at + 1) % contour.size]
      if start.x <= x and (start.y <= y) != (end.y <= y) { crossings += 1 }
    }
  }

  crossings % 2 == 1
}

test "contours enclose just the material" (corners: List<(Cell, Cell, Cell, Cell)>) {
  // Gaps begin on even numbers and end on odd ones, so no two touch at only a corner.
  gaps = corners.map(((a, b, c, d)) => {
    rect(2 * min(a, c), 2 * min(b, d), 2 * max(a, c) + 1, 2 * max(b, d) + 1)
  })

  found = contours(rect(1, 1, 12, 12), gaps)
  for x in 0..13 {
    for y in 0..13 {
      is_cut = gaps.any(gap => gap.x.has(x) and gap.y.has(y))
      expect encloses(found, x, y) == (1 <= x < 12 and 1 <= y < 12 and not is_cut)
    }
  }
}
