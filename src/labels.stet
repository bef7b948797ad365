// Finds room on a panel for what's engraved on it.
import ./lettering { Stroke }
import ./outline { Rect, Spot }
import ./space { Span }

// Some text, and the spots where it would make sense, best first. A panel's own letter is framed,
// and is larger than those that name its neighbours.
pub data Wish { text: Text, is_framed: Bool = false, spots: List<Spot> }

// `area` includes some clear space all round. `step` is the size of the font's grid.
pub data Label { text: Text, is_framed: Bool, area: Rect, step: Int }

// This makes ordinary letters 4.2 mm tall.
const largest_step = 700

// The clear space around the text, in steps. A frame runs near its edge.
const padding = 2

// Places every label inside `field`, clear of the gaps and of each other. If they don't all fit,
// they shrink together until they do.
pub fn place(wishes: [Wish], field: Rect, gaps: [Rect]) -> List<Label> {
  obstacles = gaps.filter(gap => gap.overlaps(field))
  var step = largest_step
  while step > 0 {
    if place_at_size(wishes, field, obstacles, step) is some(labels) { return labels }
    step = step * 7 / 8
  }

  panic("the smallest letters are far narrower than the narrowest finger or compartment")
}

fn place_at_size(wishes: [Wish], field: Rect, obstacles: [Rect], step: Int) -> List<Label>? {
  var labels = List<Label>()
  for Wish { text, is_framed, spots } in wishes {
    own_step = if is_framed { step * 3 / 2 } else { step }
    width = (lettering.width(text) + 2 * padding) * own_step
    height = (lettering.height + 2 * padding) * own_step
    if width > field.x.length() or height > field.y.length() { return none }

    areas = spots.map(spot => Rect {
      x: around(spot.x, width, field.x),
      y: around(spot.y, height, field.y),
    })

    area = try areas.first_where(candidate => {
      not obstacles.any(gap => gap.overlaps(candidate))
        and not labels.any(label => label.area.overlaps(candidate))
    })

    labels.push(Label { text, is_framed, area, step: own_step })
  }

  labels
}

// A span that's centred as near to `middle` as it can be without leaving `limits`.
fn around(middle: Int, length: Int, limits: Span) -> Span {
  low = (middle - length / 2).clamp(limits.low, limits.high - length)
  Span(low, low + length)
}

pub fn Label.strokes(self) -> List<Stroke> {
  origin = Spot { x: @area.x.low + padding * @step, y: @area.y.low + padding * @step }
  var strokes = lettering.write(@text, origin, @step)
  if @is_framed {
    inset = @step.ceil_div(2)
    strokes.push(frame(Rect { x: @area.x.inset(inset), y: @area.y.inset(inset) }))
  }

  strokes
}

pub fn frame(rect: Rect) -> Stroke {
  Rect { x, y } = rect
  corners = [(x.low, y.low), (x.high, y.low), (x.high, y.high), (x.low, y.high), (x.low, y.low)]
  corners.map(corner => Spot { x: corner.0, y: corner.1 })
}
