// Divides an edge into fingers, which the two panels that meet there take in turn.
import ./length { Thickness }
import ./space { Span }

// Room for the longest length, and for what a lid adds to a wall.
pub type EdgeLength = Int where 0 <= it <= 100_000 * length.mm
type Positive = EdgeLength where it > 0

// `count` fingers of one width, side by side from `start`. They're counted on both panels together.
// The first and the last also take whatever lies beyond them, which is how corners get an owner.
pub data Fingers { start: EdgeLength, width: Positive, count: Positive }

// Returns the odd number of fingers that comes nearest to the wanted width. There are at least
// three, since one would be a butt joint, so this returns none for an edge that's too short.
pub fn choose(edge: EdgeLength, thickness: Thickness, wanted_width: EdgeLength) -> Fingers? {
  claim (result is none) == (edge < 3 * thickness)
  claim if result is some(fingers) { fingers.suit(edge, thickness) }
  claim if result is some(fingers) { is_nearest(fingers.count, edge, thickness, wanted_width) }

  if edge < 3 * thickness { return none }
  nearest = edge / (2 * max(wanted_width, thickness)) * 2 + 1
  most = (edge / thickness - 1) / 2 * 2 + 1
  count = min(max(nearest, 3), most)

  // The micrometres that don't divide evenly go to the two ends.
  Fingers { start: edge % count / 2, width: edge / count, count }
}

// Where two dividers cross, each keeps one half and has a slot in the other.
pub fn halves(height: EdgeLength) -> Fingers { Fingers { start: 0, width: height / 2, count: 2 } }

// The rule for an edge that runs from 0: an odd number of whole fingers, which share it equally,
// none of them narrower than the material is thick.
pub spec fn Fingers.suit(self, edge: Int, thickness: Int) -> Bool {
  @count % 2 == 1
    and @count >= 3
    and @width >= thickness
    and @start + @count * @width <= edge < @count * @width + @count
}

// Of the odd counts that the thickness allows, none is nearer to the edge's length over the wanted
// width. A tie goes to the larger count.
pub spec fn is_nearest(count: Int, edge: Int, thickness: Int, wanted_width: Int) -> Bool {
  every other: Int {
    if other % 2 == 1 and other >= 3 and other * thickness <= edge {
      miss = (count * wanted_width - edge).abs()
      other_miss = (other * wanted_width - edge).abs()
      miss < other_miss or (miss == other_miss and count >= other)
    }
  }
}

// Which finger a position on the edge is in.
pub spec fn Fingers.index_at(self, position: Int) -> Int {
  claim 0 <= result < @count

  if position < @start { 0 } else { min((position - @start) / @width, @count - 1) }
}

// The part of a whole edge that one finger takes.
pub fn Fingers.span(self, index: Int, edge: Span) -> Span {
  require 0 <= index < @count
  claim every position: Int {
    result.has(position) == (edge.has(position) and @index_at(position) == index)
  }

  low = if index == 0 { edge.low } else { @start + index * @width }
  high = if index == @count - 1 { edge.high } else { @start + (index + 1) * @width }
  edge.shared_with(Span(low, high))
}
