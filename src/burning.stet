// The terms and lemmas for proving that the beam leaves just the material.
//
// Cut lines are shifted by half a kerf, so the material's square at (x, y) is that much further
// right and down in the drawing.
part of outline

// Whether a square is inside the cut lines, and the beam has missed it.
pub spec fn survives(lines: [Contour], kerf: Int, x: Int, y: Int) -> Bool {
  windings(lines, x + kerf / 2, y + kerf / 2) != 0
    and every line in lines { misses(line, kerf, x, y) }
}

spec fn misses(line: [Spot], kerf: Int, x: Int, y: Int) -> Bool {
  every at, start in line { not burns(start, line[following(at, line.size)], kerf, x, y) }
}

// The beam is taken to be a square, which burns half a kerf on every side of its path.
spec fn burns(start: Spot, end: Spot, kerf: Int, x: Int, y: Int) -> Bool {
  min(start.x, end.x) - kerf <= x < max(start.x, end.x)
    and min(start.y, end.y) - kerf <= y < max(start.y, end.y)
}

// Whether the beam fits wherever there's waste: no slit and no opening between two corners is
// narrower than the kerf.
pub spec fn admits_beam(blank: Rect, gaps: [Rect], kerf: Int) -> Bool {
  every a: Spot {
    every b: Spot {
      if is_solid(blank, gaps, a.x, a.y)
          and is_solid(blank, gaps, b.x, b.y)
          and (a.x - b.x).abs() <= kerf
          and (a.y - b.y).abs() <= kerf {
        are_joined(blank, gaps, a, b)
      }
    }
  }
}

// Two squares are joined round a corner, or by a straight line if they're in one row or column.
pub spec fn are_joined(blank: Rect, gaps: [Rect], a: Spot, b: Spot) -> Bool {
  (is_solid(blank, gaps, a.x, b.y) or is_solid(blank, gaps, b.x, a.y))
    and (if a.y == b.y {
      every x in a.x..b.x { is_solid(blank, gaps, x, a.y) }
    })
    and if a.x == b.x {
      every y in a.y..b.y { is_solid(blank, gaps, a.x, y) }
    }
}

pub spec fn stay_within(lines: [Contour], width: Int, height: Int) -> Bool {
  every line in lines {
    every spot in line { 0 <= spot.x <= width and 0 <= spot.y <= height }
  }
}

spec fn following(at: Int, size: Int) -> Int {
  if at + 1 < size { at + 1 } else { 0 }
}

spec fn preceding(at: Int, size: Int) -> Int {
  if at > 0 { at - 1 } else { size - 1 }
}

spec fn is_moved(contour: [Spot], line: [Spot], kerf: Int) -> Bool {
  line.size == contour.size and every at, corner in contour {
    is_moved_corner(
      contour[preceding(at, contour.size)],
      corner,
      contour[following(at, contour.size)],
      line[at],
      kerf,
    )
  }
}

spec fn is_moved_corner(before: Spot, corner: Spot, after: Spot, moved: Spot, kerf: Int) -> Bool {
  moved.x == corner.x + (if before.y < after.y { kerf } else { 0 })
    and moved.y == corner.y + if before.x > after.x { kerf } else { 0 }
}

// Material survives since the beam misses it. Waste that the beam misses is still outside the
// lines.
proof fn moved_contours_leave_material(
  exact: [Contour],
  lines: [Contour],
  blank: Rect,
  gaps: [Rect],
  kerf: Int,
  x: Int,
  y: Int,
) {
  require kerf >= 0, admits_beam(blank, gaps, kerf), lines.size == exact.size
  require every index, contour in exact {
    follows_material(contour, blank, gaps) and is_moved(contour, lines[index], kerf)
  }

  claim if is_solid(blank, gaps, x, y) {
    every line in lines { misses(line, kerf, x, y) }
  }

  claim if every line in lines { misses(line, kerf, x, y) } {
    windings(lines, x + kerf / 2, y + kerf / 2) == windings(exact, x, y)
  }

  if exact.size > 0 {
    last = exact.size - 1
    moved_contours_leave_material(exact[..last], lines[..last], blank, gaps, kerf, x, y)
    if is_solid(blank, gaps, x, y) {
      beam_misses_material(exact[last], lines[last], blank, gaps, kerf, x, y)
    }

    if misses(lines[last], kerf, x, y) {
      moving_keeps_winding(exact[last], lines[last], blank, gaps, kerf, x, y)
    }
  }
}

proof fn moved_contours_stay_near(
  exact: [Contour],
  lines: [Contour],
  blank: Rect,
  gaps: [Rect],
  kerf: Int,
) {
  require kerf >= 0, blank.x.low >= 0, blank.y.low >= 0, lines.size == exact.size
  require every index, contour in exact {
    follows_material(contour, blank, gaps) and is_moved(contour, lines[index], kerf)
  }

  claim stay_within(lines, blank.x.high + kerf, blank.y.high + kerf)

  prove every contour in exact {
    every at, corner in contour { reaches(blank, corner) }
  } by {
    upright = at - at % 2
    sides_take_turns(contour, blank, gaps, upright)
  }
}

// A side of a contour, with the one before it and the one after it.
proof fn sides_take_turns(contour: [Spot], blank: Rect, gaps: [Rect], at: Int) {
  require follows_material(contour, blank, gaps), 0 <= at < contour.size

  spec next = following(at, contour.size)
  claim is_side(at, contour[at], contour[next], blank, gaps)
  claim is_side(at + 1, contour[preceding(at, contour.size)], contour[at], blank, gaps)
  claim is_side(at + 1, contour[next], contour[following(next, contour.size)], blank, gaps)
}

// Moving one side changes its crossing, but only by what its neighbours make up for at its two
// ends.
spec fn carried(corner: Spot, moved: Spot, kerf: Int, x: Int, y: Int) -> Int {
  if moved.x <= x + kerf / 2 { one_if(moved.y <= y + kerf / 2) - one_if(corner.y <= y) } else { 0 }
}

proof fn moving_first_sides(
  contour: [Spot],
  line: [Spot],
  blank: Rect,
  gaps: [Rect],
  kerf: Int,
  x: Int,
  y: Int,
  count: Int,
) {
  require kerf >= 0, follows_material(contour, blank, gaps), is_moved(contour, line, kerf)
  require misses(line, kerf, x, y), 0 <= count < contour.size
  claim path_crossings(line[..count + 1], x + kerf / 2, y + kerf / 2)
      - path_crossings(contour[..count + 1], x, y)
    == carried(contour[count], line[count], kerf, x, y) - carried(contour[0], line[0], kerf, x, y)

  if count > 0 {
    moving_first_sides(contour, line, blank, gaps, kerf, x, y, count - 1)
  }
}

proof fn moving_keeps_winding(
  contour: [Spot],
  line: [Spot],
  blank: Rect,
  gaps: [Rect],
  kerf: Int,
  x: Int,
  y: Int,
) {
  require kerf >= 0, follows_material(contour, blank, gaps), is_moved(contour, line, kerf)
  require misses(line, kerf, x, y)
  claim winding(line, x + kerf / 2, y + kerf / 2) == winding(contour, x, y)

  moving_first_sides(contour, line, blank, gaps, kerf, x, y, contour.size - 1)
}

proof fn beam_misses_material(
  contour: [Spot],
  line: [Spot],
  blank: Rect,
  gaps: [Rect],
  kerf: Int,
  x: Int,
  y: Int,
) {
  require kerf >= 0, admits_beam(blank, gaps, kerf), is_solid(blank, gaps, x, y)
  require follows_material(contour, blank, gaps), is_moved(contour, line, kerf)
  claim misses(line, kerf, x, y)

  prove every at, start in line {
    not burns(start, line[following(at, line.size)], kerf, x, y)
  } by {
    next = following(at, contour.size)
    side = Side {
      before: contour[preceding(at, contour.size)],
      start: contour[at],
      end: contour[next],
      after: contour[following(next, contour.size)],
    }

    if at % 2 == 0 {
      upright_side_misses(side, line[at], line[next], blank, gaps, kerf, x, y)
    } else {
      level_side_misses(side, line[at], line[next], blank, gaps, kerf, x, y)
    }
  }
}

// A side of a contour, with the corners on either side of it.
spec data Side { before: Spot, start: Spot, end: Spot, after: Spot }

// If the beam burned material, that would be within a kerf of the material along this side, with
// waste between them.
proof fn upright_side_misses(
  side: Side,
  from: Spot,
  to: Spot,
  blank: Rect,
  gaps: [Rect],
  kerf: Int,
  x: Int,
  y: Int,
) {
  spec (before, start, end, after) = (side.before, side.start, side.end, side.after)

  require kerf >= 0, admits_beam(blank, gaps, kerf), is_solid(blank, gaps, x, y)
  require is_level_border(before, start, blank, gaps),
    is_upright_border(start, end, blank, gaps),
    is_level_border(end, after, blank, gaps)
  require is_moved_corner(before, start, end, from, kerf),
    is_moved_corner(start, end, after, to, kerf)

  claim not burns(from, to, kerf, x, y)

  (kept, waste) = if start.y < end.y { (start.x - 1, start.x) } else { (start.x, start.x - 1) }
  (top, bottom) = (min(start.y, end.y), max(start.y, end.y))
  nearest = max(top, min(y, bottom - 1))

  // It can't be straight across the waste, nor past either end of the side, nor can a notch be so
  // short that its moved corners change places.
  no_slit_in_row(blank, gaps, kerf, nearest, kept, waste, x)
  no_slit_in_column(blank, gaps, kerf, kept, nearest, if y < top { top - 1 } else { bottom }, y)
  no_slit_in_column(blank, gaps, kerf, waste, top - 1, nearest, bottom)
}

proof fn level_side_misses(
  side: Side,
  from: Spot,
  to: Spot,
  blank: Rect,
  gaps: [Rect],
  kerf: Int,
  x: Int,
  y: Int,
) {
  spec (before, start, end, after) = (side.before, side.start, side.end, side.after)

  require kerf >= 0, admits_beam(blank, gaps, kerf), is_solid(blank, gaps, x, y)
  require is_upright_border(before, start, blank, gaps),
    is_level_border(start, end, blank, gaps),
    is_upright_border(end, after, blank, gaps)
  require is_moved_corner(before, start, end, from, kerf),
    is_moved_corner(start, end, after, to, kerf)

  claim not burns(from, to, kerf, x, y)

  (kept, waste) = if start.x < end.x { (start.y, start.y - 1) } else { (start.y - 1, start.y) }
  (left, right) = (min(start.x, end.x), max(start.x, end.x))
  nearest = max(left, min(x, right - 1))
  no_slit_in_column(blank, gaps, kerf, nearest, kept, waste, y)
  no_slit_in_row(blank, gaps, kerf, waste, left - 1, nearest, right)
}

proof fn no_slit_in_row(blank: Rect, gaps: [Rect], kerf: Int, y: Int, x1: Int, x: Int, x2: Int) {
  require admits_beam(blank, gaps, kerf)

  spec are_near =
    is_solid(blank, gaps, x1, y) and is_solid(blank, gaps, x2, y) and (x1 - x2).abs() <= kerf
  claim if are_near and min(x1, x2) <= x <= max(x1, x2) { is_solid(blank, gaps, x, y) }
}

proof fn no_slit_in_column(blank: Rect, gaps: [Rect], kerf: Int, x: Int, y1: Int, y: Int, y2: Int) {
  require admits_beam(blank, gaps, kerf)

  spec are_near =
    is_solid(blank, gaps, x, y1) and is_solid(blank, gaps, x, y2) and (y1 - y2).abs() <= kerf
  claim if are_near and min(y1, y2) <= y <= max(y1, y2) { is_solid(blank, gaps, x, y) }
}
