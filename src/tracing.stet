// The terms and lemmas for proving that contours follow their material.
part of outline

// Whether there's material in the square of one micrometre whose top left is at (x, y).
pub spec fn is_solid(blank: Rect, gaps: [Rect], x: Int, y: Int) -> Bool {
  covers(blank, x, y) and every gap in gaps { not covers(gap, x, y) }
}

spec fn covers(rect: Rect, x: Int, y: Int) -> Bool {
  rect.x.low <= x < rect.x.high and rect.y.low <= y < rect.y.high
}

pub spec fn one_if(condition: Bool) -> Int {
  if condition { 1 } else { 0 }
}

// 1 if a line passes upward on the left of a square, -1 if it passes downward, and otherwise 0.
spec fn crossing(start: Spot, end: Spot, x: Int, y: Int) -> Int {
  if start.x <= x { one_if(end.y <= y) - one_if(start.y <= y) } else { 0 }
}

spec fn crossings(edges: [Edge], x: Int, y: Int) -> Int {
  edges.sum(edge => crossing(edge.start, edge.end, x, y))
}

// Whether material begins just to the right of x, in a row of squares. If not `begins`, whether it
// ends.
spec fn changes_at(blank: Rect, gaps: [Rect], x: Int, y: Int, begins: Bool) -> Bool {
  is_solid(blank, gaps, x, y) == begins and is_solid(blank, gaps, x - 1, y) != begins
}

// An edge runs up where material begins and down where it ends, for as far as that goes on.
spec fn is_true_edge(edge: Edge, blank: Rect, gaps: [Rect]) -> Bool {
  Edge { start, end } = edge
  is_up = end.y < start.y
  start.x == end.x
    and start.y != end.y
    and (every y in min(start.y, end.y)..max(start.y, end.y) {
      changes_at(blank, gaps, start.x, y, is_up)
    })
    and not changes_at(blank, gaps, start.x, if is_up { end.y - 1 } else { end.y }, is_up)
}

// None is empty, and each ends before the next begins.
spec fn are_separate(spans: [Span]) -> Bool {
  every later, span in spans {
    span.low < span.high and every earlier in 0..later { spans[earlier].high < span.low }
  }
}

spec fn begin_in_order(spans: [Span]) -> Bool {
  every later, span in spans {
    span.low < span.high and every earlier in 0..later { spans[earlier].low <= span.low }
  }
}

spec fn cover(spans: [Span], at: Int) -> Bool {
  any span in spans { span.low <= at < span.high }
}

spec fn is_subtracted(left: [Span], spans: [Span], removed: [Span], until: Int) -> Bool {
  every at: Int {
    cover(left, at) == (at < until and cover(spans, at) and not cover(removed, at))
  }
}

proof fn separate_spans_end(spans: [Span], index: Int) {
  require are_separate(spans), 0 <= index < spans.size
  claim not cover(spans, spans[index].low - 1) and not cover(spans, spans[index].high)
}

// Whether these spans are the material in a column of squares.
spec fn is_column(spans: [Span], blank: Rect, gaps: [Rect], x: Int) -> Bool {
  are_separate(spans) and every y: Int { cover(spans, y) == is_solid(blank, gaps, x, y) }
}

// If spans cover just the rows where material begins at x, or ends there, they make true edges.
proof fn edges_are_true(
  edges: [Edge],
  spans: [Span],
  blank: Rect,
  gaps: [Rect],
  x: Int,
  is_up: Bool,
) {
  require are_separate(spans), 0 <= blank.y.low
  require every y: Int { cover(spans, y) == changes_at(blank, gaps, x, y, is_up) }
  require edges.size == spans.size,
    every index, span in spans { edges[index] == edge_along(span, x, is_up) }
  claim every edge in edges { is_true_edge(edge, blank, gaps) }
  claim every column: Int {
    every y: Int {
      crossings(edges, column, y)
        == if column >= x and changes_at(blank, gaps, x, y, is_up) {
          if is_up { 1 } else { -1 }
        } else {
          0
        }
    }
  }

  prove every index, edge in edges { is_true_edge(edge, blank, gaps) } by {
    separate_spans_end(spans, index)
    prove cover(spans, spans[index].low)
    prove every y in spans[index].low..spans[index].high { cover(spans, y) }
  }

  prove every column: Int {
    every y: Int {
      crossings(edges, column, y)
        == if column >= x and cover(spans, y) {
          if is_up { 1 } else { -1 }
        } else {
          0
        }
    }
  } by {
    edges_cross_once(edges, spans, x, is_up, column, y)
  }
}

proof fn edges_cross_once(edges: [Edge], spans: [Span], x: Int, is_up: Bool, column: Int, y: Int) {
  require are_separate(spans), Int.min_value() <= x <= Int.max_value()
  require edges.size == spans.size,
    every index, span in spans { edges[index] == edge_along(span, x, is_up) }
  claim crossings(edges, column, y)
    == if column >= x and cover(spans, y) {
      if is_up { 1 } else { -1 }
    } else {
      0
    }

  if spans.size > 0 {
    edges_cross_once(edges[..edges.size - 1], spans[..spans.size - 1], x, is_up, column, y)
  }
}
