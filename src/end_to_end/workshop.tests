// Does what a person at the laser would: reads a drawing, burns along its lines, and stands the
// pieces up. It calls none of the program's code.
//
// Lengths here are in quarters of a micrometre, so half a kerf is even, and a probe at an odd
// position is never on the edge of a cut.

pub const micrometre = 4

pub data Line { x1: Int, y1: Int, x2: Int, y2: Int }

// What's drawn for one piece.
pub data Drawn { id: Text, cuts: List<List<Line>>, engraving: List<List<Line>> }

// The size is that of the page, as a laser's software would take it.
pub data Drawing { width: Int, height: Int, pieces: List<Drawn> }

// It accepts nothing that it doesn't understand, since a laser might obey that.
pub fn read_drawing(svg: Str) -> Drawing {
  lines = svg.lines()
  (width, height) = read_page_size(lines[0])
  expect lines[1].starts_with("<title>") and lines[1].ends_with("</title>")
  expect lines.last() == "</svg>"

  groups = lines[2..lines.size - 1].split_where(line => line == "</g>")
  expect groups[groups.size - 1].is_empty()
  Drawing { width, height, pieces: groups[..groups.size - 1].map(group => read_piece(group)) }
}

// The page has to be measured in millimetres, and the paths' unit has to be one of those.
fn read_page_size(tag: Str) -> (Int, Int) {
  words = tag.split('"').list()
  width = words[3].strip_suffix("mm") else panic("the width isn't in millimetres")
  height = words[5].strip_suffix("mm") else panic("the height isn't in millimetres")
  expect tag
    == "<svg xmlns=\"http://www.w3.org/2000/svg\" width=\"{width}mm\" height=\"{height}mm\" "
      + "viewBox=\"0 0 {width} {height}\" fill=\"none\" stroke-width=\"0.1\">"

  (read_length(width), read_length(height))
}

// A piece can shift once it's cut, so its engraving has to come first.
fn read_piece(group: [Str]) -> Drawn {
  ["<g id=", id, ">"] = group[0].split('"').list() else panic("a piece isn't a plain group")
  strokes = read_path(group[1], "#0000ff")[1..].split_text(" M")
  Drawn {
    id,
    engraving: strokes.map(stroke => lines_through(read_corners("M{stroke}"))),
    cuts: group[2..].map(tag => read_cut(read_path(tag, "#ff0000"))),
  }
}

fn read_path(tag: Str, expected_color: Str) -> Str {
  ["<path stroke=", color, " d=", data, "/>"] = tag.split('"').list() else panic("not a plain path")
  expect color == expected_color and data.starts_with("M")
  data
}

fn read_cut(data: Str) -> List<Line> {
  corners = read_corners(data.strip_suffix(" Z") else panic("a cut isn't closed"))
  lines = lines_through(corners + [corners[0]])
  expect lines.all(line => (line.x1 == line.x2) != (line.y1 == line.y2))
  lines
}

fn read_corners(data: Str) -> List<(Int, Int)> {
  var corners = List<(Int, Int)>()
  for word in data.words() {
    expect word.starts_with(if corners.is_empty() { "M" } else { "L" })
    (x, some(y)) = word[1..].cut(',') else panic("a corner has two numbers")
    corners.push((read_length(x), read_length(y)))
  }

  corners
}

fn read_length(text: Str) -> Int {
  millimetres = text.to_float() else panic("not a number")
  (millimetres * 1000.0).round().to_int().map(n => n * micrometre) else panic("too large")
}

pub fn lines_through(corners: [(Int, Int)]) -> List<Line> {
  List.filled_by(corners.size - 1, at => {
    Line { x1: corners[at].0, y1: corners[at].1, x2: corners[at + 1].0, y2: corners[at + 1].1 }
  })
}

pub data Bounds { left: Int, top: Int, right: Int, bottom: Int }

// The smallest rectangle that holds all the lines.
pub fn Bounds.new(lines: [Line]) -> Bounds {
  xs = lines.flat_map(line => [line.x1, line.x2]).sorted()
  ys = lines.flat_map(line => [line.y1, line.y2]).sorted()
  Bounds { left: xs[0], top: ys[0], right: xs[xs.size - 1], bottom: ys[ys.size - 1] }
}

pub fn Bounds.grown(self, margin: Int) -> Bounds {
  Bounds {
    left: @left - margin,
    top: @top - margin,
    right: @right + margin,
    bottom: @bottom + margin,
  }
}

// The clear distance between two rectangles, which is negative if they overlap.
pub fn Bounds.distance_to(self, other: Bounds) -> Int {
  max(max(other.left - @right, @left - other.right), max(other.top - @bottom, @top - other.bottom))
}

pub fn Bounds.encloses(self, other: Bounds) -> Bool {
  @left <= other.left and other.right <= @right and @top <= other.top and other.bottom <= @bottom
}

// All that the beam burns as it cuts the piece out.
pub fn Drawn.burned(self, kerf: Int) -> Bounds {
  Bounds(@cuts.flat_map(cut => copy cut)).grown(kerf / 2)
}

// The same piece, with the top left of its cut lines at the origin.
pub fn Drawn.at_origin(self) -> Drawn {
  Bounds { left, top, .. } = @burned(0)
  @redrawn((x, y) => (x - left, y - top))
}

// The same after a quarter turn, one way or the other.
pub fn Drawn.quarter_turns(self) -> List<Drawn> {
  [@redrawn((x, y) => (-y, x)).at_origin(), @redrawn((x, y) => (y, -x)).at_origin()]
}

fn Drawn.redrawn(self, move: fn(Int, Int) -> (Int, Int)) -> Drawn {
  [cuts, engraving] = [@cuts, @engraving].map(paths => paths.map(path => path.map(line => {
    ((x1, y1), (x2, y2)) = (move(line.x1, line.y1), move(line.x2, line.y2))
    Line { x1, y1, x2, y2 }
  }))) else panic("there are two kinds of line")

  Drawn { id: @id, cuts, engraving }
}

// Whether every piece is on the page, with 3 mm of waste all round it.
pub fn Drawing.is_well_spaced(self, kerf: Int) -> Bool {
  waste = 3000 * micrometre
  page = Bounds { left: 0, top: 0, right: @width, bottom: @height }
  burned = @pieces.map(drawn => drawn.burned(kerf))
  for index, bounds in burned {
    if not page.encloses(bounds.grown(waste)) { return false }
    if burned[..index].any(other => bounds.distance_to(other) < waste) { return false }
  }

  true
}

// Whether a spot on the sheet is part of the piece, after the beam has burned along its cuts.
pub fn Drawn.survives(self, x: Int, y: Int, kerf: Int) -> Bool {
  var is_inside = false
  for cut in @cuts {
    for Line { x1, y1, x2, y2 } in cut {
      is_burned = min(x1, x2) - kerf / 2 <= x <= max(x1, x2) + kerf / 2
        and min(y1, y2) - kerf / 2 <= y <= max(y1, y2) + kerf / 2
      if is_burned { return false }
      if x1 < x and (y1 < y) != (y2 < y) { is_inside = not is_inside }
    }
  }

  is_inside
}

// Whether something is engraved, all of it on the piece, with no line that crosses a cut.
pub fn Drawn.keeps_its_engraving(self, kerf: Int) -> Bool {
  cut_lines = @cuts.flat_map(cut => copy cut)
  not @engraving.is_empty() and @engraving.flat_map(stroke => copy stroke).all(line => {
    @survives(line.x1 + 1, line.y1 + 1, kerf)
      and @survives(line.x2 - 1, line.y2 - 1, kerf)
      and not cut_lines.any(cut => line.might_touch(cut))
  })
}

fn Line.might_touch(self, other: Line) -> Bool {
  min(@x1, @x2) <= max(other.x1, other.x2)
    and min(other.x1, other.x2) <= max(@x1, @x2)
    and min(@y1, @y2) <= max(other.y1, other.y2)
    and min(other.y1, other.y2) <= max(@y1, @y2)
}

// Whether the last cut goes round the outside, the others are holes, and no two corners meet.
pub fn Drawn.is_one_piece(self) -> Bool {
  areas = @cuts.map(cut => cut.sum(line => line.x1 * (line.y2 - line.y1)))
  corners = @cuts.flat_map(cut => cut.map(line => (line.x1, line.y1)))
  areas[areas.size - 1] > 0
    and areas[..areas.size - 1].all(area => area < 0)
    and Set.of(corners).size == corners.size
}

// The axes are numbered: 0 runs to the right, 1 to the back and 2 up.
pub table Direction | axis: Int | sign: Int {
  right             | 0         | 1
  left              | 0         | -1
  back              | 1         | 1
  front             | 1         | -1
  down              | 2         | -1
}

// Where a piece goes: the top left of its drawing is at `corner`, its drawing's axes run `across`
// and `down`, and its thickness runs from `corner` along the third axis.
pub data Pose { corner: [Int; 3], across: Direction, down: Direction }

data Standing { drawn: Drawn, pose: Pose, left: Int, top: Int }

pub type Assembly { thickness: Int, kerf: Int, pieces: List<Standing> }

pub fn Assembly.new(thickness: Int, kerf: Int) -> Assembly {
  Assembly { thickness, kerf, pieces: [] }
}

pub fn Assembly.add(edit self, drawn: Drawn, pose: Pose) {
  outline = drawn.cuts[drawn.cuts.size - 1]
  left = (outline.map(line => line.x1).min() else panic("no outline")) + @kerf / 2
  top = (outline.map(line => line.y1).min() else panic("no outline")) + @kerf / 2
  @pieces.push(Standing { drawn, pose, left, top })
}

// A block in the assembly, by its lowest and highest corners.
pub data Extent { low: [Int; 3], high: [Int; 3] }

// The clear distance between two blocks, which is negative if they overlap.
pub fn Extent.distance_to(self, other: Extent) -> Int {
  gaps = [0, 1, 2].map(axis => max(other.low[axis] - @high[axis], @low[axis] - other.high[axis]))
  gaps.max() else panic("there are three axes")
}

// Where a rectangle in a piece's drawing ends up, through the whole thickness.
pub fn Assembly.locate(self, id: Str, bounds: Bounds) -> Extent {
  Standing { pose, left, top, .. } = @piece(id)
  var extent = Extent { low: pose.corner, high: pose.corner }
  extent.high[3 - pose.across.axis - pose.down.axis] += @thickness
  for (direction, from, to) in [
    (pose.across, bounds.left - left, bounds.right - left),
    (pose.down, bounds.top - top, bounds.bottom - top),
  ] {
    extent.low[direction.axis] += min(from * direction.sign, to * direction.sign)
    extent.high[direction.axis] += max(from * direction.sign, to * direction.sign)
  }

  extent
}

// The block that a finished piece reaches to.
pub fn Assembly.extent(self, id: Str) -> Extent {
  @locate(id, @piece(id).drawn.burned(@kerf).grown(-@kerf))
}

pub fn Assembly.engraving(self, id: Str) -> List<List<Line>> { @piece(id).drawn.engraving }

fn Assembly.piece(self, id: Str) -> read Standing {
  @pieces.first_where(piece => piece.drawn.id == id) else panic("no such piece")
}

// The pieces that have material at a point.
pub fn Assembly.owners(self, point: [Int; 3]) -> List<Text> {
  @pieces.filter_map(piece => {
    Pose { corner, across, down } = piece.pose
    through = 3 - across.axis - down.axis
    if not (0 < point[through] - corner[through] < @thickness) { return none }
    x = piece.left + (point[across.axis] - corner[across.axis]) * across.sign
    y = piece.top + (point[down.axis] - corner[down.axis]) * down.sign
    if piece.drawn.survives(x, y, @kerf) { some(copy piece.drawn.id) } else { none }
  })
}

// Every position on an axis where some material might begin or end, in order.
pub fn Assembly.stops(self, axis: Int) -> List<Int> {
  var stops = List<Int>()
  for Standing { drawn, pose, left, top } in @pieces {
    origin = pose.corner[axis]
    stops.extend([origin, origin + @thickness])
    for cut in drawn.cuts {
      for line in cut {
        for side in [-@kerf / 2, @kerf / 2] {
          if axis == pose.across.axis {
            stops.push(origin + (line.x1 + side - left) * pose.across.sign)
          }

          if axis == pose.down.axis { stops.push(origin + (line.y1 + side - top) * pose.down.sign) }
        }
      }
    }
  }

  Set.of(stops).keys().sorted()
}

// The lengths of the fingers that a line through a point passes along an axis, from 0 up to `end`.
pub fn Assembly.fingers(self, through: [Int; 3], axis: Int, end: Int) -> List<Int> {
  stops = [0] + @stops(axis).filter(stop => 0 < stop < end) + [end]
  var widths = List<Int>(), point = through, previous = List<Text>()
  for at in 1..stops.size {
    point[axis] = (stops[at - 1] + stops[at]) / 2
    owners = @owners(point)
    if widths.is_empty() or owners != previous { widths.push(0) }
    widths[widths.size - 1] += stops[at] - stops[at - 1]
    previous = owners
  }

  widths
}
