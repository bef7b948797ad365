// The terms and lemmas for proving that contours follow their material.
part of outline

// Whether there's material in the square of one micrometre whose top left is at (x, y).
pub spec fn is_solid(blank: Rect, gaps: [Rect], x: Int, y: Int) -> Bool {
  covers(blank, x, y) and every gap in gaps { not covers(gap, x, y) }
}

spec fn covers(rect: Rect, x: Int, y: Int) -> Bool {
  rect.x.low <= x < rect.x.high and rect.y.low <= y < rect.y.high
}

pub spec fn one_if(condition: Bool) -> Int {
  if condition { 1 } else { 0 }
}

// 1 if a line passes upward on the left of a square, -1 if it passes downward, and otherwise 0.
spec fn crossing(start: Spot, end: Spot, x: Int, y: Int) -> Int {
  if start.x <= x { one_if(end.y <= y) - one_if(start.y <= y) } else { 0 }
}

spec fn crossings(edges: [Edge], x: Int, y: Int) -> Int {
  edges.sum(edge => crossing(edge.start, edge.end, x, y))
}

// Whether material begins just to the right of x, in a row of squares. If not `begins`, whether it
// ends.
spec fn changes_at(blank: Rect, gaps: [Rect], x: Int, y: Int, begins: Bool) -> Bool {
  is_solid(blank, gaps, x, y) == begins and is_solid(blank, gaps, x - 1, y) != begins
}

// An upright line with material on its right and none on its left, as seen by someone who follows
// it.
spec fn is_upright_border(start: Spot, end: Spot, blank: Rect, gaps: [Rect]) -> Bool {
  start.x == end.x and start.y != end.y and every y in min(start.y, end.y)..max(start.y, end.y) {
    changes_at(blank, gaps, start.x, y, end.y < start.y)
  }
}

// The same, for a level line.
spec fn is_level_border(start: Spot, end: Spot, blank: Rect, gaps: [Rect]) -> Bool {
  start.y == end.y and start.x != end.x and every x in min(start.x, end.x)..max(start.x, end.x) {
    is_solid(blank, gaps, x, start.y) == (start.x < end.x)
      and is_solid(blank, gaps, x, start.y - 1) != (start.x < end.x)
  }
}

// A contour's sides are upright and level in turn.
spec fn is_side(index: Int, start: Spot, end: Spot, blank: Rect, gaps: [Rect]) -> Bool {
  if index % 2 == 0 {
    is_upright_border(start, end, blank, gaps)
  } else {
    is_level_border(start, end, blank, gaps)
  }
}

pub spec fn follows_material(contour: [Spot], blank: Rect, gaps: [Rect]) -> Bool {
  contour.size >= 2
    and contour.size % 2 == 0
    and (every side in 1..contour.size {
      is_side(side - 1, contour[side - 1], contour[side], blank, gaps)
    })
    and is_level_border(contour[contour.size - 1], contour[0], blank, gaps)
}

spec fn path_crossings(path: [Spot], x: Int, y: Int) -> Int {
  if path.size < 2 { return 0 }
  path_crossings(path[..path.size - 1], x, y)
    + crossing(path[path.size - 2], path[path.size - 1], x, y)
}

spec fn winding(contour: [Spot], x: Int, y: Int) -> Int {
  last = contour.last() else return 0
  path_crossings(contour, x, y) + crossing(last, contour[0], x, y)
}

// How many times the contours go clockwise round a square. That's 1 inside a piece, and 0 in its
// holes.
pub spec fn windings(contours: [Contour], x: Int, y: Int) -> Int {
  contours.sum(contour => winding(contour, x, y))
}

// An edge runs up where material begins and down where it ends, for as far as that goes on.
spec fn is_true_edge(edge: Edge, blank: Rect, gaps: [Rect]) -> Bool {
  Edge { start, end } = edge
  is_up = end.y < start.y
  is_upright_border(start, end, blank, gaps)
    and not changes_at(blank, gaps, start.x, if is_up { end.y - 1 } else { end.y }, is_up)
}

// None is empty, and each ends before the next begins.
spec fn are_separate(spans: [Span]) -> Bool {
  every later, span in spans {
    span.low < span.high and every earlier in 0..later { spans[earlier].high < span.low }
  }
}

spec fn begin_in_order(spans: [Span]) -> Bool {
  every later, span in spans {
    span.low < span.high and every earlier in 0..later { spans[earlier].low <= span.low }
  }
}

spec fn cover(spans: [Span], at: Int) -> Bool {
  any span in spans { span.low <= at < span.high }
}

spec fn is_subtracted(left: [Span], spans: [Span], removed: [Span], until: Int) -> Bool {
  every at: Int {
    cover(left, at) == (at < until and cover(spans, at) and not cover(removed, at))
  }
}

// Whether these spans are the material in a column of squares.
spec fn is_column(spans: [Span], blank: Rect, gaps: [Rect], x: Int) -> Bool {
  are_separate(spans) and every y: Int { cover(spans, y) == is_solid(blank, gaps, x, y) }
}

// If spans cover just the rows where material begins at x, or ends there, they make true edges.
proof fn edges_are_true(
  edges: [Edge],
  spans: [Span],
  blank: Rect,
  gaps: [Rect],
  x: Int,
  is_up: Bool,
) {
  require are_separate(spans), 0 <= blank.y.low
  require every y: Int { cover(spans, y) == changes_at(blank, gaps, x, y, is_up) }
  require edges.size == spans.size,
    every index, span in spans { edges[index] == edge_along(span, x, is_up) }
  claim every edge in edges { is_true_edge(edge, blank, gaps) }
  claim every column: Int {
    every y: Int {
      crossings(edges, column, y)
        == if column >= x and changes_at(blank, gaps, x, y, is_up) {
          if is_up { 1 } else { -1 }
        } else {
          0
        }
    }
  }
}

// Whether a spot comes no later than (x, y), in reading order.
spec fn is_by(spot: Spot, x: Int, y: Int) -> Bool { spot.y < y or (spot.y == y and spot.x <= x) }

spec fn count_by(spots: [Spot], x: Int, y: Int) -> Int { spots.count(spot => is_by(spot, x, y)) }

// How many more edges have ended than started, by (x, y) in reading order.
spec fn surplus(edges: [Edge], x: Int, y: Int) -> Int {
  edges.count(edge => is_by(edge.end, x, y)) - edges.count(edge => is_by(edge.start, x, y))
}

// What's true between the nth end and the nth start: whichever kind came first is in the lead.
spec fn have_same_rank(edges: [Edge], end: Spot, start: Spot) -> Bool {
  every x: Int {
    every y: Int {
      (if is_by(end, x, y) and not is_by(start, x, y) { surplus(edges, x, y) > 0 })
        and if is_by(start, x, y) and not is_by(end, x, y) { surplus(edges, x, y) < 0 }
    }
  }
}

spec fn in_reading_order(spots: [Spot]) -> Bool {
  every later, spot in spots {
    every earlier in 0..later { is_by(spots[earlier], spot.x, spot.y) }
  }
}

proof fn rank_bounds_count(spots: [Spot], rank: Int, x: Int, y: Int) {
  require in_reading_order(spots), 0 <= rank < spots.size
  claim is_by(spots[rank], x, y) == (count_by(spots, x, y) > rank)
}

proof fn ranks_in_order(edges: [Edge], ends: [Spot], starts: [Spot], rank: Int) {
  require in_reading_order(ends), is_permutation(ends, edges.map(edge => edge.end))
  require in_reading_order(starts), is_permutation(starts, edges.map(edge => edge.start))
  require 0 <= rank < ends.size, rank < starts.size
  claim have_same_rank(edges, ends[rank], starts[rank])

  prove every x: Int {
    every y: Int {
      (if is_by(ends[rank], x, y) and not is_by(starts[rank], x, y) { surplus(edges, x, y) > 0 })
        and if is_by(starts[rank], x, y) and not is_by(ends[rank], x, y) {
          surplus(edges, x, y) < 0
        }
    }
  } by {
    rank_bounds_count(ends, rank, x, y)
    rank_bounds_count(starts, rank, x, y)
  }
}

proof fn surplus_by_crossings(edges: [Edge], x: Int, y: Int) {
  require every edge in edges { edge.start.x == edge.end.x }
  claim surplus(edges, x, y)
    == crossings(edges, Int.max_value(), y - 1)
      + crossings(edges, x, y)
      - crossings(edges, x, y - 1)

  if edges.size > 0 { surplus_by_crossings(edges[..edges.size - 1], x, y) }
}

// The surplus says where the material differs from that in the row above. So the line from an
// edge's end to the start of the same rank runs along its top or its bottom.
proof fn link_is_border(edges: [Edge], from: Edge, to: Edge, blank: Rect, gaps: [Rect]) {
  require 0 <= blank.x.low, 0 <= blank.y.low
  require every edge in edges { edge.start.x == edge.end.x }
  require every x: Int {
    every y: Int {
      crossings(edges, x, y) == one_if(is_solid(blank, gaps, x, y))
    }
  }

  require is_true_edge(from, blank, gaps), is_true_edge(to, blank, gaps)
  require have_same_rank(edges, from.end, to.start)
  claim is_level_border(from.end, to.start, blank, gaps)

  y = min(from.end.y, to.start.y)

  // Nothing is left over at the end of a row, so the two are in the same one.
  surplus_by_crossings(edges, Int.max_value(), y)
  prove every x in min(from.end.x, to.start.x)..max(from.end.x, to.start.x) {
    is_solid(blank, gaps, x, y) == (from.end.x < to.start.x)
      and is_solid(blank, gaps, x, y - 1) != (from.end.x < to.start.x)
  } by {
    surplus_by_crossings(edges, x, y)
  }
}

spec fn reaches(blank: Rect, spot: Spot) -> Bool {
  blank.x.low <= spot.x <= blank.x.high and blank.y.low <= spot.y <= blank.y.high
}

spec fn used_crossings(edges: [Edge], is_used: [Bool], x: Int, y: Int) -> Int {
  range_list(0, min(edges.size, is_used.size))
    .sum(at => if is_used[at] { crossing(edges[at].start, edges[at].end, x, y) } else { 0 })
}

proof fn using_an_edge(edges: [Edge], was_used: [Bool], is_used: [Bool], at: Int, x: Int, y: Int) {
  require was_used.size == edges.size, 0 <= at < edges.size, not was_used[at]
  require is_used == was_used.with_item_at(at, true)
  claim used_crossings(edges, is_used, x, y)
    == used_crossings(edges, was_used, x, y) + crossing(edges[at].start, edges[at].end, x, y)
}
