// Does what a person at the laser would: reads a drawing, burns along its lines, and stands the
// pieces up. It calls none of the program's code.
//
// Lengths here are in quarters of a micrometre, so half a kerf is even, and a probe at an odd
// position is never on the edge of a cut.

pub const micrometre = 4

pub data Line { x1: Int, y1: Int, x2: Int, y2: Int }

// What's drawn for one piece.
pub data Drawn { id: Text, cuts: List<List<Line>>, engraving: List<Line> }

pub fn read_drawing(svg: Str) -> List<Drawn> {
  var pieces = List<Drawn>()
  for line in svg.lines() {
    words = line.split('"').list()
    if words is ["<g id=", id, ..] { pieces.push(Drawn { id, cuts: [], engraving: [] }) }
    if words is ["<path stroke=", "#0000ff", " d=", data, ..] {
      strokes = data[1..].split_text(" M").map(stroke => read_corners("M{stroke}"))
      pieces[pieces.size - 1].engraving.extend(strokes.flat_map(stroke => lines_through(stroke)))
    }

    if words is ["<path stroke=", "#ff0000", " d=", data, ..] {
      corners = read_corners(data.strip_suffix(" Z") else panic("a cut is closed"))
      pieces[pieces.size - 1].cuts.push(lines_through(corners + [corners[0]]))
    }
  }

  pieces
}

fn read_corners(data: Str) -> List<(Int, Int)> {
  data.words().map(word => {
    (x, some(y)) = word[1..].cut(',') else panic("a corner has two numbers")
    (read_length(x), read_length(y))
  })
}

fn read_length(text: Str) -> Int {
  millimetres = text.to_float() else panic("not a number")
  (millimetres * 1000.0).round().to_int().map(n => n * micrometre) else panic("too large")
}

fn lines_through(corners: [(Int, Int)]) -> List<Line> {
  List.filled_by(corners.size - 1, at => {
    Line { x1: corners[at].0, y1: corners[at].1, x2: corners[at + 1].0, y2: corners[at + 1].1 }
  })
}

// Whether a spot on the sheet is part of the piece, after the beam has burned along its cuts.
pub fn Drawn.survives(self, x: Int, y: Int, kerf: Int) -> Bool {
  var is_inside = false
  for cut in @cuts {
    for Line { x1, y1, x2, y2 } in cut {
      is_burned = min(x1, x2) - kerf / 2 <= x <= max(x1, x2) + kerf / 2
        and min(y1, y2) - kerf / 2 <= y <= max(y1, y2) + kerf / 2
      if is_burned { return false }
      if x1 < x and (y1 < y) != (y2 < y) { is_inside = not is_inside }
    }
  }

  is_inside
}

// Whether something is engraved, all of it on the piece, with no line that crosses a cut.
pub fn Drawn.keeps_its_engraving(self, kerf: Int) -> Bool {
  cut_lines = @cuts.flat_map(cut => copy cut)
  not @engraving.is_empty() and @engraving.all(line => {
    @survives(line.x1 + 1, line.y1 + 1, kerf)
      and @survives(line.x2 - 1, line.y2 - 1, kerf)
      and not cut_lines.any(cut => line.might_touch(cut))
  })
}

fn Line.might_touch(self, other: Line) -> Bool {
  min(@x1, @x2) <= max(other.x1, other.x2)
    and min(other.x1, other.x2) <= max(@x1, @x2)
    and min(@y1, @y2) <= max(other.y1, other.y2)
    and min(other.y1, other.y2) <= max(@y1, @y2)
}

// Whether the last cut goes round the outside, the others are holes, and no two corners meet.
pub fn Drawn.is_one_piece(self) -> Bool {
  areas = @cuts.map(cut => cut.sum(line => line.x1 * (line.y2 - line.y1)))
  corners = @cuts.flat_map(cut => cut.map(line => (line.x1, line.y1)))
  areas[areas.size - 1] > 0
    and areas[..areas.size - 1].all(area => area < 0)
    and Set.of(corners).size == corners.size
}

// The axes are numbered: 0 runs to the right, 1 to the back and 2 up.
pub table Direction | axis: Int | sign: Int {
  right             | 0         | 1
  left              | 0         | -1
  back              | 1         | 1
  front             | 1         | -1
  down              | 2         | -1
}

// Where a piece goes: the top left of its drawing is at `corner`, its drawing's axes run `across`
// and `down`, and its thickness runs from `corner` along the third axis.
pub data Pose { corner: [Int; 3], across: Direction, down: Direction }

data Standing { drawn: Drawn, pose: Pose, left: Int, top: Int }

pub type Assembly { thickness: Int, kerf: Int, pieces: List<Standing> }

pub fn Assembly.new(thickness: Int, kerf: Int) -> Assembly {
  Assembly { thickness, kerf, pieces: [] }
}

pub fn Assembly.add(edit self, drawn: Drawn, pose: Pose) {
  outline = drawn.cuts[drawn.cuts.size - 1]
  left = (outline.map(line => line.x1).min() else panic("no outline")) + @kerf / 2
  top = (outline.map(line => line.y1).min() else panic("no outline")) + @kerf / 2
  @pieces.push(Standing { drawn, pose, left, top })
}

// The pieces that have material at a point.
pub fn Assembly.owners(self, point: [Int; 3]) -> List<Text> {
  @pieces.filter_map(piece => {
    Pose { corner, across, down } = piece.pose
    through = 3 - across.axis - down.axis
    if not (0 < point[through] - corner[through] < @thickness) { return none }
    x = piece.left + (point[across.axis] - corner[across.axis]) * across.sign
    y = piece.top + (point[down.axis] - corner[down.axis]) * down.sign
    if piece.drawn.survives(x, y, @kerf) { some(copy piece.drawn.id) } else { none }
  })
}

// Every position on an axis where some material might begin or end, in order.
pub fn Assembly.stops(self, axis: Int) -> List<Int> {
  var stops = List<Int>()
  for Standing { drawn, pose, left, top } in @pieces {
    origin = pose.corner[axis]
    stops.extend([origin, origin + @thickness])
    for cut in drawn.cuts {
      for line in cut {
        for side in [-@kerf / 2, @kerf / 2] {
          if axis == pose.across.axis {
            stops.push(origin + (line.x1 + side - left) * pose.across.sign)
          }

          if axis == pose.down.axis { stops.push(origin + (line.y1 + side - top) * pose.down.sign) }
        }
      }
    }
  }

  Set.of(stops).keys().sorted()
}

// The lengths of the fingers that a line through a point passes along an axis, from 0 up to `end`.
pub fn Assembly.fingers(self, through: [Int; 3], axis: Int, end: Int) -> List<Int> {
  stops = [0] + @stops(axis).filter(stop => 0 < stop < end) + [end]
  var widths = List<Int>(), point = through, previous = List<Text>()
  for at in 1..stops.size {
    point[axis] = (stops[at - 1] + stops[at]) / 2
    owners = @owners(point)
    if widths.is_empty() or owners != previous { widths.push(0) }
    widths[widths.size - 1] += stops[at] - stops[at - 1]
    previous = owners
  }

  widths
}
