// Finds the lines that the laser follows. As in SVG, x runs to the right and y down.
import ./length { Length }
import ./space { Span }

pub data Spot { x: Int, y: Int }
pub data Rect { x: Span, y: Span }

pub fn Rect.middle(self) -> Spot { Spot { x: @x.middle(), y: @y.middle() } }

// Whether it covers the square of one micrometre whose top left is at this spot.
pub fn Rect.has(self, spot: Spot) -> Bool { @x.has(spot.x) and @y.has(spot.y) }

pub fn Rect.overlaps(self, other: Rect) -> Bool { @x.overlaps(other.x) and @y.overlaps(other.y) }

// The corners of a closed cut, in order, with the material on the right of someone who follows it.
pub type Contour = List<Spot>

// An upright stretch of a contour.
data Edge { start: Spot, end: Spot }

// Returns the contours of a blank with gaps cut out of it. The gaps may overlap, but must not leave
// material that only touches at a corner. The outer contour comes last, since a piece may shift
// once that's cut.
pub fn contours(blank: Rect, gaps: [Rect]) -> List<Contour> {
  edges = upright_edges(blank, gaps)
  next = successors(edges)
  var found = List<Contour>(), is_used = List.filled(edges.size, false)
  for first in 0..edges.size {
    var contour = List<Spot>(), at = first
    while not is_used[at] {
      is_used[at] = true
      contour.extend([edges[at].start, edges[at].end])
      at = next[at]
    }

    if not contour.is_empty() { found.push(contour) }
  }

  found.reverse()
  found
}

// Sweeps from left to right, and finds an edge wherever material begins or ends.
fn upright_edges(blank: Rect, gaps: [Rect]) -> List<Edge> {
  var stops = gaps.flat_map(gap => [gap.x.low, gap.x.high]).filter(x => blank.x.has(x))
  stops.extend([blank.x.low, blank.x.high])
  stops.sort()
  stops.dedup()

  var ahead = gaps.sorted_by(gap => -gap.x.low), crossed = List<Rect>()
  var edges = List<Edge>(), before = List<Span>()
  for x in stops {
    while ahead.last() is some(gap) and gap.x.low <= x {
      crossed.push(gap)
      _ = ahead.pop()
    }

    crossed.retain(gap => gap.x.has(x))
    removed = crossed.map(gap => gap.y).sorted_by(span => span.low)
    after = if blank.x.has(x) { subtract([blank.y], removed) } else { List<Span>() }
    for span in subtract(after, before) {
      edges.push(Edge { start: Spot { x, y: span.high }, end: Spot { x, y: span.low } })
    }

    for span in subtract(before, after) {
      edges.push(Edge { start: Spot { x, y: span.low }, end: Spot { x, y: span.high } })
    }

    before = after
  }

  edges
}

// What's left of `spans` without `removed`. Both are in order, and only `removed` may overlap.
pub fn subtract(spans: [Span], removed: [Span]) -> List<Span> {
  var left = List<Span>(), next = 0, removed_until = Int.min_value()
  for span in spans {
    while removed.get(next) is some(cut) and cut.low < span.high {
      low = max(span.low, removed_until)
      if low < cut.low { left.push(Span(low, cut.low)) }
      removed_until = max(removed_until, cut.high)
      next += 1
    }

    low = max(span.low, removed_until)
    if low < span.high { left.push(Span(low, span.high)) }
  }

  left
}

// For each edge, the one that follows it. A level stretch joins one edge's end to another's start,
// and those stretches never overlap, so in reading order the nth end meets the nth start.
fn successors(edges: [Edge]) -> List<Int> {
  indexes = List.filled_by(edges.size, at => Int(at))
  by_end = indexes.sorted_by(at => (edges[at].end.y, edges[at].end.x))
  by_start = indexes.sorted_by(at => (edges[at].start.y, edges[at].start.x))
  var next = List.filled(edges.size, 0)
  for rank, at in by_end { next[at] = by_start[rank] }
  next
}

// Moves a contour half a kerf away from its material, so that the beam burns only waste. To keep to
// whole micrometres, it also shifts it half a kerf right and down: an edge that faces left or up
// stays, and one that faces right or down moves by the whole kerf. The kerf has to be narrower than
// every gap.
pub fn allow_for_kerf(contour: [Spot], kerf: Length) -> Contour {
  List.filled_by(contour.size, at => {
    before = contour[(at + contour.size - 1) % contour.size]
    after = contour[(at + 1) % contour.size]
    faces_right = before.y < after.y
    faces_down = before.x > after.x
    Spot {
      x: contour[at].x + if faces_right { kerf } else { 0 },
      y: contour[at].y + if faces_down { kerf } else { 0 },
    }
  })
}
