// Finds room on a panel for what's engraved on it.
import ./lettering { Stroke }
import ./plane { Rect, Spot }
import ./region { Region }
import ./space { Span }

// Some text, and the sites where it would make sense, best first. A panel's own letter is framed,
// and is larger than those that name its neighbours.
pub data Wish { text: Text, is_framed: Bool = false, sites: List<Site> }

// A label is centred as near to `spot` as it can be, without reaching to the left or right of
// `room`.
pub data Site { spot: Spot, room: Span }

// `area` includes some clear space all round. `step` is the size of the font's grid.
pub data Label { text: Text, is_framed: Bool, area: Rect, step: Int }

// This makes ordinary letters 4.2 mm tall.
const largest_step = 700

// The clear space around the text, in steps. A frame runs near its edge.
const padding = 2

// Places every label inside `field`, clear of the gaps and of each other. If they don't all fit,
// they shrink together until they do.
pub fn place(wishes: [Wish], field: Rect, gaps: [Rect]) -> List<Label> {
  claim grant(result, wishes)
  claim are_clear(result, field)
  claim every label in result {
    every spot: Spot {
      if label.area.has(spot) { not gaps.any(gap => gap.has(spot)) }
    }
  }

  obstacles = Region(gaps.filter(gap => gap.overlaps(field)))
  var step = largest_step
  while step > 0 {
    if place_at_size(wishes, field, obstacles, step) is some(labels) { return labels }
    step = step * 7 / 8
  }

  panic("the smallest letters are far narrower than the narrowest finger or compartment")
}

fn place_at_size(wishes: [Wish], field: Rect, obstacles: Region, step: Int) -> List<Label>? {
  require step > 0
  claim if result is some(labels) {
    grant(labels, wishes) and are_clear(labels, field) and avoid(labels, obstacles)
  }

  var labels = List<Label>(), lettered = Region()
  for Wish { text, is_framed, sites } in wishes {
    invariant every spot: Spot {
      lettered.has(spot) == labels.any(label => label.area.has(spot))
    }

    own_step = if is_framed { step * 3 / 2 } else { step }
    width = (lettering.width(text) + 2 * padding) * own_step
    height = (lettering.height + 2 * padding) * own_step
    if height > field.y.length() { return none }

    areas = sites.filter_map(site => {
      room = site.room.shared_with(field.x)
      if width > room.length() { return none }
      some(Rect { x: around(site.spot.x, width, room), y: around(site.spot.y, height, field.y) })
    })

    area = try areas.first_where(candidate => {
      not obstacles.overlaps(candidate) and not lettered.overlaps(candidate)
    })

    lettered.add(area)
    labels.push(Label { text, is_framed, area, step: own_step })
  }

  labels
}

// Each wish has its label, with room for its text and two steps more on every side.
spec fn grant(labels: [Label], wishes: [Wish]) -> Bool {
  labels.size == wishes.size and every index, label in labels {
    label.text == wishes[index].text
      and label.is_framed == wishes[index].is_framed
      and label.step > 0
      and label.area.x.high - label.area.x.low == (6 * label.text.size + 2) * label.step
      and label.area.y.high - label.area.y.low == 10 * label.step
  }
}

// Every spot of a label is in the field, and not in another label.
spec fn are_clear(labels: [Label], field: Rect) -> Bool {
  every index, label in labels {
    every spot: Spot {
      if label.area.has(spot) {
        field.has(spot) and every earlier in 0..index { not labels[earlier].area.has(spot) }
      }
    }
  }
}

spec fn avoid(labels: [Label], obstacles: Region) -> Bool {
  every label in labels {
    every spot: Spot { not (label.area.has(spot) and obstacles.has(spot)) }
  }
}

// A span that's centred as near to `middle` as it can be without leaving `limits`.
fn around(middle: Int, length: Int, limits: Span) -> Span {
  low = (middle - length / 2).clamp(limits.low, limits.high - length)
  Span(low, low + length)
}

pub fn Label.strokes(self) -> List<Stroke> {
  origin = Spot { x: @area.x.low + padding * @step, y: @area.y.low + padding * @step }
  var strokes = lettering.write(@text, origin, @step)
  if @is_framed {
    inset = @step.ceil_div(2)
    strokes.push(frame(Rect { x: @area.x.inset(inset), y: @area.y.inset(inset) }))
  }

  strokes
}

pub fn frame(rect: Rect) -> Stroke {
  Rect { x, y } = rect
  corners = [(x.low, y.low), (x.high, y.low), (x.high, y.high), (x.low, y.high), (x.low, y.low)]
  corners.map(corner => Spot { x: corner.0, y: corner.1 })
}
