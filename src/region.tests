import ./space { Span }

type Position = Int where 0 <= it < 40
type Extent = Int where 0 <= it < 8
data Tile { x: Position, y: Position, width: Extent, height: Extent }

fn Tile.rect(self) -> Rect { Rect { x: Span(@x, @x + @width), y: Span(@y, @y + @height) } }

test "a region overlaps a rectangle just when one of its own does" (
  tiles: List<Tile>,
  probe: Tile,
) {
  rects = tiles.map(tile => tile.rect())
  expect Region(rects).overlaps(probe.rect()) == rects.any(rect => rect.overlaps(probe.rect()))
}

test "the space between a row of holes is free" {
  holes = List.filled_by(100, at => Rect { x: Span(10 * at, 10 * at + 5), y: Span(0, 5) })
  region = Region(holes)
  for hole in holes {
    expect region.overlaps(hole)
    expect not region.overlaps(Rect { ..hole, x: Span(hole.x.high, hole.x.high + 5) })
  }
}
