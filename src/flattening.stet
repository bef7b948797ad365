// The terms and lemmas for proving that a piece has its panel's shape.
part of piece

// Whether what's left of a piece after cutting is its panel, point for point.
pub spec fn Piece.leaves(self, panel: Panel, view: View, kerf: Int) -> Bool {
  every point: Point {
    every spot: Spot {
      if view.shows(panel, point, spot) {
        outline.survives(@cuts, kerf, spot.x, spot.y) == panel.has(point)
      }
    }
  }
}

// Whether a point in a panel's sheet of material is at this spot in its drawing.
pub spec fn View.shows(self, panel: Panel, point: Point, spot: Spot) -> Bool {
  panel.blank.on(@through()).has(point.on(@through()))
    and point.on(@right) == position(panel.blank.on(@right), spot.x, @right_sign)
    and point.on(@down) == position(panel.blank.on(@down), spot.y, @down_sign)
}

spec fn position(whole: Span, distance: Int, sign: Int) -> Int {
  if sign > 0 { whole.low + distance } else { whole.high - 1 - distance }
}

// The axis that it looks along.
pub spec fn View.through(self) -> Axis {
  match self {
    :from_right | :from_left => :x
    :from_front | :from_back => :y
    :from_above | :from_below => :z
  }
}

// Whether a flat blank with gaps has a panel's shape.
pub spec fn View.depicts(self, panel: Panel, blank: Rect, gaps: [Rect]) -> Bool {
  every point: Point {
    every spot: Spot {
      if @shows(panel, point, spot) {
        outline.is_solid(blank, gaps, spot.x, spot.y) == panel.has(point)
      }
    }
  }
}

pub spec fn View.is_flattened(self, panel: Panel, block: Block, rect: Rect) -> Bool {
  is_measured(panel.blank.on(@right), block.on(@right), @right_sign, rect.x)
    and is_measured(panel.blank.on(@down), block.on(@down), @down_sign, rect.y)
}

spec fn is_measured(whole: Span, part: Span, sign: Int, span: Span) -> Bool {
  if sign > 0 {
    return span.low == part.low - whole.low and span.high == part.high - whole.low
  }

  span.low == whole.high - part.high and span.high == whole.high - part.low
}

// A point that's shown at a spot in the blank.
spec fn View.point_at(self, panel: Panel, spot: Spot) -> Point {
  Point {
    x: @place_on(panel, spot, :x),
    y: @place_on(panel, spot, :y),
    z: @place_on(panel, spot, :z),
  }
}

spec fn View.place_on(self, panel: Panel, spot: Spot, axis: Axis) -> Int {
  whole = panel.blank.on(axis)
  if axis == @through() { return whole.low }
  exact = if axis == @right {
    position(whole, spot.x, @right_sign)
  } else {
    position(whole, spot.y, @down_sign)
  }

  max(whole.low, min(exact, whole.high))
}

proof fn flattening_admits_beam(view: View, panel: Panel, blank: Rect, gaps: [Rect], kerf: Int) {
  require view.is_flattened(panel, panel.blank, blank), view.depicts(panel, blank, gaps)
  require panel.is_flat(view.through()), panel.admits_beam(kerf)
  claim outline.admits_beam(blank, gaps, kerf)

  prove every a: Spot {
    every b: Spot {
      if are_close(blank, gaps, a, b, kerf) { outline.are_joined(blank, gaps, a, b) }
    }
  } by {
    close_spots_are_joined(view, panel, blank, gaps, kerf, a, b)
  }
}

spec fn are_close(blank: Rect, gaps: [Rect], a: Spot, b: Spot, kerf: Int) -> Bool {
  outline.is_solid(blank, gaps, a.x, a.y)
    and outline.is_solid(blank, gaps, b.x, b.y)
    and (a.x - b.x).abs() <= kerf
    and (a.y - b.y).abs() <= kerf
}

proof fn close_spots_are_joined(
  view: View,
  panel: Panel,
  blank: Rect,
  gaps: [Rect],
  kerf: Int,
  a: Spot,
  b: Spot,
) {
  require view.is_flattened(panel, panel.blank, blank), view.depicts(panel, blank, gaps)
  require panel.is_flat(view.through()), panel.admits_beam(kerf), are_close(blank, gaps, a, b, kerf)
  claim outline.are_joined(blank, gaps, a, b)

  (from, to) = (view.point_at(panel, a), view.point_at(panel, b))
  prove view.shows(panel, from, a) and view.shows(panel, to, b)
  prove panel.has(from) and panel.has(to) and are_near(from, to, kerf)
  prove view.shows(panel, from.aligned(view.down, to), Spot { x: a.x, y: b.y })
  prove every spot: Spot {
    if (a.y == b.y and spot.y == a.y and a.x <= spot.x < b.x)
        or (a.x == b.x and spot.x == a.x and a.y <= spot.y < b.y) {
      outline.is_solid(blank, gaps, spot.x, spot.y)
    }
  } by {
    between = view.point_at(panel, spot)
    prove view.shows(panel, between, spot) and is_on_line(between, from, to)
  }
}
