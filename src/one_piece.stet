// The proof that no panel falls apart: from anywhere in it, a route leads through solid material to
// one and the same point.
part of box

pub proof fn panels_are_in_one_piece(box: Box, part: Part, start: Point) {
  require box.parts().has(part), box.panel(part).has(start)
  claim leads_through(box, part, route(box, part, start), start, anchor(box, part))

  if is_level(part) {
    goes_inland(box, part, start)
  } else {
    first = off_the_fingers(box, part, start)
    second = beside_the_holes(box, part, first)
    leaves_the_fingers(box, part, start)
    steps_aside(box, part, first)
    reaches_the_spine(box, part, second)
    follows_the_spine(box, part, on_the_spine(box, part, second))
  }
}

spec fn leads_through(box: Box, part: Part, stops: [Point], start: Point, end: Point) -> Bool {
  stops.size >= 2
    and stops[0] == start
    and stops[stops.size - 1] == end
    and every leg in 1..stops.size { is_solid_between(box, part, stops[leg - 1], stops[leg]) }
}

// Whether a panel fills the whole block that has these two points at its corners.
spec fn is_solid_between(box: Box, part: Part, a: Point, b: Point) -> Bool {
  every point: Point {
    if is_between(point, a, b) { box.keeps(part, point) }
  }
}

spec fn is_between(point: Point, a: Point, b: Point) -> Bool {
  min(a.x, b.x) <= point.x <= max(a.x, b.x)
    and min(a.y, b.y) <= point.y <= max(a.y, b.y)
    and min(a.z, b.z) <= point.z <= max(a.z, b.z)
}

spec fn is_level(part: Part) -> Bool { part is :floor | :top | :cover | :plug | :slider }

// Whether an upright panel runs from left to right, and not from front to back.
spec fn runs_across(part: Part) -> Bool { part is :front | :back | :row_divider(_) }

spec fn route(box: Box, part: Part, start: Point) -> [Point] {
  if is_level(part) { return [start, inland(box, part, start), anchor(box, part)] }

  first = off_the_fingers(box, part, start)
  second = beside_the_holes(box, part, first)
  [start, first, second, on_the_spine(box, part, second), anchor(box, part)]
}

// The middle of a level panel, or the end of an upright one's spine.
spec fn anchor(box: Box, part: Part) -> Point {
  blank = box.blank(part)
  if is_level(part) {
    return Point { x: box.request.width / 2, y: box.request.depth / 2, z: blank.z.low }
  }

  if runs_across(part) {
    return on_the_spine(box, part, Point { x: 0, y: blank.y.low, z: 0 })
  }

  on_the_spine(box, part, Point { x: blank.x.low, y: 0, z: 0 })
}

// From a level panel's finger, runner or handle into its body.
spec fn inland(box: Box, part: Part, point: Point) -> Point {
  Request { width, depth, .. } = box.request
  if part == :slider { return Point { ..point, x: width / 2 } }
  Point { ..point, x: within(point.x, width), y: within(point.y, depth) }
}

// From an upright panel's finger or corner into its body. Only a closed box's walls have fingers
// on top.
spec fn off_the_fingers(box: Box, part: Part, point: Point) -> Point {
  Request { width, depth, height, lid, .. } = box.request
  z = if lid == :closed { within(point.z, height) } else { max(point.z, 0) }
  if runs_across(part) { return Point { ..point, x: within(point.x, width), z } }
  Point { ..point, y: within(point.y, depth), z }
}

// Out of line with any divider's holes or slot, or along a rail to where it joins its wall.
spec fn beside_the_holes(box: Box, part: Part, point: Point) -> Point {
  thickness = box.request.thickness
  if runs_across(part) {
    // A notch may come right up to a divider, but only on one side of it.
    left = Point { ..point, x: clear_of(box.column_dividers, point.x, thickness) }
    return if is_in_notch(box, left) { Point { ..left, x: left.x + thickness + 1 } } else { left }
  }

  if point.z >= box.request.height { return Point { ..point, y: box.request.depth - 1 } }
  Point { ..point, y: clear_of(box.row_dividers, point.y, thickness) }
}

// The spine is a line along an upright panel that nothing cuts into.
spec fn on_the_spine(box: Box, part: Part, point: Point) -> Point {
  Point { ..point, z: if part is :row_divider(_) { box.divider_height - 1 } else { 0 } }
}

spec fn within(position: Int, length: Int) -> Int { max(0, min(position, length - 1)) }

spec fn clear_of(dividers: [Length], position: Int, thickness: Int) -> Int {
  if dividers.first_where(at => at <= position < at + thickness) is some(at) {
    at - 1
  } else {
    position
  }
}

proof fn goes_inland(box: Box, part: Part, start: Point) {
  require box.includes(part), is_level(part), box.keeps(part, start)
  claim is_solid_between(box, part, start, inland(box, part, start))
  claim is_solid_between(box, part, inland(box, part, start), anchor(box, part))
}

spec fn is_in_body(box: Box, part: Part, point: Point) -> Bool {
  box.includes(part)
    and not is_level(part)
    and box.keeps(part, point)
    and off_the_fingers(box, part, point) == point
}

// Whether an upright line through a point misses every hole and slot.
spec fn is_clear(box: Box, part: Part, point: Point) -> Bool {
  thickness = box.request.thickness
  if runs_across(part) {
    every at in box.column_dividers { not (at <= point.x < at + thickness) }
  } else {
    (point.z < box.request.height or point.y == box.request.depth - 1)
      and every at in box.row_dividers { not (at <= point.y < at + thickness) }
  }
}

proof fn leaves_the_fingers(box: Box, part: Part, start: Point) {
  require box.includes(part), not is_level(part), box.keeps(part, start)
  claim is_solid_between(box, part, start, off_the_fingers(box, part, start))
  claim is_in_body(box, part, off_the_fingers(box, part, start))

  // The way out of a corner stays within the end fingers of the seams that meet there.
  end = off_the_fingers(box, part, start)
  prove every point: Point {
    every mate: Part {
      if is_between(point, start, end) and box.includes(mate) { not box.yields(part, mate, point) }
    }
  } by {
    prove not box.yields(part, mate, start)
    end_fingers(box, part, mate, start)
    end_fingers(box, part, mate, point)
  }
}

proof fn steps_aside(box: Box, part: Part, start: Point) {
  require is_in_body(box, part, start)
  claim is_solid_between(box, part, start, beside_the_holes(box, part, start))
  claim is_in_body(box, part, beside_the_holes(box, part, start))
  claim is_clear(box, part, beside_the_holes(box, part, start))
}

proof fn reaches_the_spine(box: Box, part: Part, start: Point) {
  require is_in_body(box, part, start), is_clear(box, part, start)
  claim is_solid_between(box, part, start, on_the_spine(box, part, start))
  claim is_in_body(box, part, on_the_spine(box, part, start))
}

proof fn follows_the_spine(box: Box, part: Part, start: Point) {
  require is_in_body(box, part, start), on_the_spine(box, part, start) == start
  claim is_solid_between(box, part, start, anchor(box, part))
}
