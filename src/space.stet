// Everything in a box is square to its walls, so its shapes are blocks.
//
// The origin is the inside corner at the left, front and bottom. x runs to the right, y to the back
// and z up.

pub type Axis = x | y | z

// The cube of one micrometre whose lowest corner is here.
pub data Point { x: Int, y: Int, z: Int }

pub fn Point.on(self, axis: Axis) -> Int {
  match axis {
    :x => @x
    :y => @y
    :z => @z
  }
}

// This point, moved along an axis until it's level with another.
pub spec fn Point.aligned(self, axis: Axis, source: Point) -> Point {
  match axis {
    :x => Point { ..self, x: source.x }
    :y => Point { ..self, y: source.y }
    :z => Point { ..self, z: source.z }
  }
}

// From low up to high, but not including it, so spans that only touch share nothing.
pub data Span { low: Int, high: Int }

pub fn Span.new(low: Int, high: Int) -> Span { Span { low, high } }

pub fn Span.length(self) -> Int { @high - @low }

pub fn Span.middle(self) -> Int { @low + @length() / 2 }

pub fn Span.inset(self, amount: Int) -> Span { Span(@low + amount, @high - amount) }

pub fn Span.overlaps(self, other: Span) -> Bool { max(@low, other.low) < min(@high, other.high) }

pub fn Span.has(self, position: Int) -> Bool { @low <= position < @high }

pub fn Span.shared_with(self, other: Span) -> Span {
  Span(max(@low, other.low), min(@high, other.high))
}

pub fn Span.stretched_to(self, other: Span) -> Span {
  Span(min(@low, other.low), max(@high, other.high))
}

pub data Block { x: Span, y: Span, z: Span }

pub fn Block.on(self, axis: Axis) -> Span {
  match axis {
    :x => @x
    :y => @y
    :z => @z
  }
}

pub fn Block.replacing(self, axis: Axis, span: Span) -> Block {
  match axis {
    :x => Block { ..self, x: span }
    :y => Block { ..self, y: span }
    :z => Block { ..self, z: span }
  }
}

pub fn Block.has(self, point: Point) -> Bool {
  @x.has(point.x) and @y.has(point.y) and @z.has(point.z)
}

pub fn Block.shared_with(self, other: Block) -> Block {
  claim every point: Point { result.has(point) == (@has(point) and other.has(point)) }

  Block { x: @x.shared_with(other.x), y: @y.shared_with(other.y), z: @z.shared_with(other.z) }
}

pub fn Block.stretched_to(self, other: Block) -> Block {
  Block { x: @x.stretched_to(other.x), y: @y.stretched_to(other.y), z: @z.stretched_to(other.z) }
}

expect Span(0, 5).has(0) and not Span(0, 5).has(5)
expect Span(0, 5).shared_with(Span(3, 9)) == Span(3, 5)
