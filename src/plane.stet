// Spots and rectangles in a drawing. As in SVG, x runs to the right and y down.
import ./space { Span }

pub data Spot { x: Int, y: Int }
pub data Rect { x: Span, y: Span }

pub fn Rect.middle(self) -> Spot { Spot { x: @x.middle(), y: @y.middle() } }

// Whether it covers the square of one micrometre whose top left is at this spot.
pub fn Rect.has(self, spot: Spot) -> Bool { @x.has(spot.x) and @y.has(spot.y) }

pub fn Rect.overlaps(self, other: Rect) -> Bool { @x.overlaps(other.x) and @y.overlaps(other.y) }

pub fn Rect.encloses(self, other: Rect) -> Bool {
  @x.low <= other.x.low
    and other.x.high <= @x.high
    and @y.low <= other.y.low
    and other.y.high <= @y.high
}

// Whether it's wholly to one side of the other. They may touch.
pub fn Rect.is_clear_of(self, other: Rect) -> Bool {
  @x.high <= other.x.low
    or other.x.high <= @x.low
    or @y.high <= other.y.low
    or other.y.high <= @y.low
}

pub fn Rect.stretched_to(self, other: Rect) -> Rect {
  Rect { x: @x.stretched_to(other.x), y: @y.stretched_to(other.y) }
}

// Its mirror image in the diagonal, with x and y swapped.
pub fn Rect.flipped(self) -> Rect { Rect { x: @y, y: @x } }
