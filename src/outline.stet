// Finds the lines that the laser follows.
part tracing, burning

import ./length { Length }
import ./plane { Rect, Spot }
import ./space { Span }

// The corners of a closed cut, in order, with the material on the right of someone who follows it.
pub type Contour = List<Spot>

// An upright stretch of a contour.
data Edge { start: Spot, end: Spot }

// Returns the contours of a blank with gaps cut out of it. The gaps may overlap, but must not leave
// material that only touches at a corner. The outer contour comes last, since a piece may shift
// once that's cut.
fn contours(blank: Rect, gaps: [Rect]) -> List<Contour> {
  // Every line runs along an edge of the material, and together they go round all of it once.
  claim every contour in result { follows_material(contour, blank, gaps) }
  claim every spot: Spot {
    windings(result, spot.x, spot.y) == one_if(is_solid(blank, gaps, spot.x, spot.y))
  }

  edges = upright_edges(blank, gaps)
  next = successors(edges)
  prove every at in 0..edges.size {
    is_level_border(edges[at].end, edges[next[at]].start, blank, gaps)
  } by {
    link_is_border(edges, edges[at], edges[next[at]], blank, gaps)
  }

  var found = List<Contour>(), is_used = List.filled(edges.size, false)
  for first in 0..edges.size {
    // The contours that are finished account for just the edges that have been used.
    invariant every spot: Spot {
      windings(found, spot.x, spot.y) == used_crossings(edges, is_used, spot.x, spot.y)
    }

    var contour = List<Spot>(), at = first
    while not is_used[at] {
      invariant is_used.size == edges.size and every done in 0..first { is_used[done] }
      invariant contour.size % 2 == 0

      // Only one edge leads to each, so the first used edge that a contour meets is its own first.
      invariant if contour.is_empty() {
        at == first and every edge in 0..edges.size {
          if is_used[next[edge]] { is_used[edge] }
        }
      } else {
        is_used[first]
          and (at == first or not is_used[at])
          and contour[0] == edges[first].start
          and is_level_border(contour[contour.size - 1], edges[at].start, blank, gaps)
          and every edge in 0..edges.size {
            if next[edge] == at or (is_used[next[edge]] and next[edge] != first) { is_used[edge] }
          }
      }

      invariant every side in 1..contour.size {
        is_side(side - 1, contour[side - 1], contour[side], blank, gaps)
      }

      invariant every spot: Spot {
        windings(found, spot.x, spot.y) + path_crossings(contour, spot.x, spot.y)
          == used_crossings(edges, is_used, spot.x, spot.y)
      }

      spec (was_used, path) = (is_used, contour)
      is_used[at] = true
      contour.extend([edges[at].start, edges[at].end])
      prove every spot: Spot {
        used_crossings(edges, is_used, spot.x, spot.y)
            - used_crossings(edges, was_used, spot.x, spot.y)
          == path_crossings(contour, spot.x, spot.y) - path_crossings(path, spot.x, spot.y)
      } by {
        using_an_edge(edges, was_used, is_used, at, spot.x, spot.y)
      }

      at = next[at]
    }

    if not contour.is_empty() { found.push(contour) }
  }

  prove every spot: Spot {
    used_crossings(edges, is_used, spot.x, spot.y) == crossings(edges, spot.x, spot.y)
  }

  found.reverse()
  found
}

// Sweeps from left to right, and finds an edge wherever material begins or ends.
fn upright_edges(blank: Rect, gaps: [Rect]) -> List<Edge> {
  require 0 <= blank.x.low, 0 <= blank.y.low < blank.y.high
  claim every edge in result { is_true_edge(edge, blank, gaps) }
  claim every x: Int {
    every y: Int {
      crossings(result, x, y) == one_if(is_solid(blank, gaps, x, y))
    }
  }

  stops = sweep_stops(blank, gaps)
  var ahead = gaps.filter(gap => gap.overlaps(blank)).sorted_by(gap => -gap.x.low)
  var crossed = List<Rect>(), edges = List<Edge>(), before = List<Span>()
  for index, x in stops {
    spec passed = if index > 0 { stops[index - 1] } else { min(-1, stops[0] - 1) }

    invariant every later, gap in ahead {
      gaps.has(gap)
        and gap.y.low < gap.y.high
        and every earlier in 0..later { gap.x.low <= ahead[earlier].x.low }
    }

    invariant every gap in crossed {
      gaps.has(gap) and gap.y.low < gap.y.high and gap.x.low <= passed
    }

    // The edges so far describe the material up to the last stop, as if it went on unchanged.
    invariant is_column(before, blank, gaps, passed)
    invariant every column: Int {
      every y: Int {
        crossings(edges, column, y) == one_if(is_solid(blank, gaps, min(column, passed), y))
      }
    }

    while ahead.last() is some(gap) and gap.x.low <= x {
      invariant every other in crossed {
        gaps.has(other) and other.y.low < other.y.high and other.x.low <= x
      }

      invariant every other in gaps {
        if other.overlaps(blank) {
          ahead.has(other) or crossed.has(other) or other.x.high <= passed
        }
      }

      crossed.push(gap)
      _ = ahead.pop()
    }

    prove passed < x

    // Nothing changes between two stops.
    prove every column in passed..x {
      every y: Int {
        is_solid(blank, gaps, column, y) == is_solid(blank, gaps, passed, y)
      }
    }

    crossed.retain(gap => gap.x.has(x))
    prove every gap in gaps {
      if gap.overlaps(blank) and gap.x.has(x) { crossed.has(gap) }
    }

    removed = crossed.map(gap => gap.y).sorted_by(span => span.low)
    prove begin_in_order(removed)
    prove every y: Int {
      cover(removed, y) == any gap in crossed { gap.y.has(y) }
    }

    after = if blank.x.has(x) { subtract([blank.y], removed) } else { List<Span>() }
    prove is_column(after, blank, gaps, x)
    (begun, ended) = (subtract(after, before), subtract(before, after))
    upward = begun.map(span => edge_along(span, x, is_up: true))
    downward = ended.map(span => edge_along(span, x, is_up: false))
    proof edges_are_true(upward, begun, blank, gaps, x, true)
    proof edges_are_true(downward, ended, blank, gaps, x, false)
    edges.append(upward)
    edges.append(downward)
    before = after
  }

  edges
}

// Each place where the material may change, from left to right.
fn sweep_stops(blank: Rect, gaps: [Rect]) -> List<Int> {
  claim every later, x in result {
    every earlier in 0..later { result[earlier] < x }
  }

  claim result.has(blank.x.low) and result.has(blank.x.high)
  claim every gap in gaps {
    (if blank.x.has(gap.x.low) { result.has(gap.x.low) })
      and if blank.x.has(gap.x.high) { result.has(gap.x.high) }
  }

  sides = gaps.map(gap => gap.x.low) + gaps.map(gap => gap.x.high)
  var stops = sides.filter(x => blank.x.has(x))
  stops.extend([blank.x.low, blank.x.high])
  stops.sort()
  stops.dedup()
  stops
}

fn edge_along(span: Span, x: Int, is_up: Bool) -> Edge {
  (top, bottom) = (Spot { x, y: span.low }, Spot { x, y: span.high })
  if is_up { Edge { start: bottom, end: top } } else { Edge { start: top, end: bottom } }
}

// What's left of `spans` without `removed`. Both are in order, and only `removed` may overlap.
pub fn subtract(spans: [Span], removed: [Span]) -> List<Span> {
  spec is_orderly = are_separate(spans) and begin_in_order(removed)
  claim if is_orderly {
    are_separate(result) and every at: Int {
      cover(result, at) == (cover(spans, at) and not cover(removed, at))
    }
  }

  var left = List<Span>(), next = 0, removed_until = Int.min_value()
  for span in spans {
    invariant every passed in 0..next { removed[passed].high <= removed_until }

    while removed.get(next) is some(cut) and cut.low < span.high {
      invariant 0 <= next <= removed.size
      invariant if is_orderly {
        until = max(span.low, removed_until)
        are_separate(left)
          and (every kept in left { kept.high < until and kept.high <= span.high })
          and is_subtracted(left, spans, removed, until)
      }

      low = max(span.low, removed_until)
      if low < cut.low { left.push(Span(low, cut.low)) }
      removed_until = max(removed_until, cut.high)
      next += 1
    }

    low = max(span.low, removed_until)
    if low < span.high { left.push(Span(low, span.high)) }
  }

  left
}

// For each edge, the one that follows it. A level stretch joins one edge's end to another's start,
// and those stretches never overlap, so in reading order the nth end meets the nth start.
fn successors(edges: [Edge]) -> List<Int> {
  claim result.size == edges.size and every next in result { 0 <= next < edges.size }
  claim every later, next in result {
    every earlier in 0..later { result[earlier] != next }
  }

  claim every at, next in result { have_same_rank(edges, edges[at].end, edges[next].start) }

  indexes = List.filled_by(edges.size, at => Int(at))
  by_end = indexes.sorted_by(at => (edges[at].end.y, edges[at].end.x))
  by_start = indexes.sorted_by(at => (edges[at].start.y, edges[at].start.x))
  var next = List.filled(edges.size, 0)
  prove every later, at in by_end {
    0 <= at < edges.size and every earlier in 0..later { by_end[earlier] != at }
  }

  prove every later, at in by_start {
    0 <= at < edges.size and every earlier in 0..later { by_start[earlier] != at }
  }

  for rank, at in by_end {
    invariant next.size == edges.size
      and every done in 0..rank { next[by_end[done]] == by_start[done] }

    next[at] = by_start[rank]
  }

  prove every at in 0..edges.size { by_end.has(at) }
  spec ends = by_end.map(at => edges[at].end)
  spec starts = by_start.map(at => edges[at].start)
  prove is_permutation(ends, edges.map(edge => edge.end))
  prove is_permutation(starts, edges.map(edge => edge.start))
  prove every rank in 0..edges.size { have_same_rank(edges, ends[rank], starts[rank]) } by {
    ranks_in_order(edges, ends, starts, rank)
  }

  next
}

// Returns the lines for the beam to follow.
pub fn cut_lines(blank: Rect, gaps: [Rect], kerf: Length) -> List<Contour> {
  // Once it has burned along them, what's left is the material, no more and no less.
  claim if admits_beam(blank, gaps, kerf) {
    every spot: Spot {
      survives(result, kerf, spot.x, spot.y) == is_solid(blank, gaps, spot.x, spot.y)
    }
  }

  claim stay_within(result, blank.x.high + kerf, blank.y.high + kerf)

  exact = contours(blank, gaps)
  lines = exact.map(contour => allow_for_kerf(contour, kerf))
  prove if admits_beam(blank, gaps, kerf) {
    every spot: Spot {
      survives(lines, kerf, spot.x, spot.y) == is_solid(blank, gaps, spot.x, spot.y)
    }
  } by {
    prove every spot: Spot {
      survives(lines, kerf, spot.x, spot.y) == is_solid(blank, gaps, spot.x, spot.y)
    } by {
      moved_contours_leave_material(exact, lines, blank, gaps, kerf, spot.x, spot.y)
    }
  }

  proof moved_contours_stay_near(exact, lines, blank, gaps, kerf)
  lines
}

// Moves a contour half a kerf away from its material, so that the beam burns only waste. To keep to
// whole micrometres, it also shifts it half a kerf right and down: an edge that faces left or up
// stays, and one that faces right or down moves by the whole kerf. The kerf has to be narrower than
// every gap.
fn allow_for_kerf(contour: [Spot], kerf: Length) -> Contour {
  claim is_moved(contour, result, kerf)

  List.filled_by(contour.size, at => {
    before = contour[(at + contour.size - 1) % contour.size]
    after = contour[(at + 1) % contour.size]
    faces_right = before.y < after.y
    faces_down = before.x > after.x
    Spot {
      x: contour[at].x + if faces_right { kerf } else { 0 },
      y: contour[at].y + if faces_down { kerf } else { 0 },
    }
  })
}
