// What's proved of putting a box together, and of its lid.
part of box

// The order that README.md gives. Parts that share a turn can go on in any order.
spec fn turn(part: Part) -> Int {
  match part {
    :floor => 0
    :column_divider(_) => 1
    :row_divider(_) => 2
    :left | :right => 3
    :front | :back => 4
    :top | :cover | :plug | :slider => 5
  }
}

// Whether a point of a part passes through `passed`, as the part is pushed straight into place.
spec fn passes_through(part: Part, point: Point, passed: Point) -> Bool {
  match part {
    :left => passed.x <= point.x and passed.y == point.y and passed.z == point.z
    :right => passed.x >= point.x and passed.y == point.y and passed.z == point.z
    :front | :slider => passed.y <= point.y and passed.x == point.x and passed.z == point.z
    :back => passed.y >= point.y and passed.x == point.x and passed.z == point.z
    :floor => passed == point
    else => passed.z >= point.z and passed.x == point.x and passed.y == point.y
  }
}

// No part meets one that's already there on its way in. The plug is glued to the cover first, so
// those two move as one.
pub proof fn box_goes_together(box: Box, moving: Part, placed: Part, point: Point, passed: Point) {
  require box.parts().has(moving), box.parts().has(placed), moving != placed
  require turn(placed) <= turn(moving), not (is_loose(moving) and is_loose(placed))
  require passes_through(moving, point, passed)
  claim not (box.panel(moving).has(point) and box.panel(placed).has(passed))
}

// A lift-off lid comes straight up, and a sliding one straight out at the front, without binding:
// it may stray by a tenth of a thickness, to any side if it lifts, and up or sideways if it slides.
pub proof fn lids_come_off(box: Box, lid: Part, fixed: Part, point: Point, passed: Point) {
  require box.parts().has(lid), box.parts().has(fixed), is_loose(lid), not is_loose(fixed)

  spec play = box.request.thickness / 10

  require if lid == :slider {
    passed.y <= point.y
      and (passed.x - point.x).abs() <= play
      and point.z <= passed.z <= point.z + play
  } else {
    passed.z >= point.z
      and (passed.x - point.x).abs() <= play
      and (passed.y - point.y).abs() <= play
  }

  claim not (box.panel(lid).has(point) and box.panel(fixed).has(passed))
}

// A lift-off lid's plug lies right on the inside height, and fills the opening but for its play.
// The walls go all round it but for a thumb notch, and the cover lies on them and on it.
pub proof fn lift_off_lid_closes(box: Box, point: Point) {
  require box.request.lid == :lift

  spec (width, depth, thickness) = (box.request.width, box.request.depth, box.request.thickness)
  spec play = thickness / 10
  spec rise = point.z - box.request.height

  require -thickness <= point.x < width + thickness, -thickness <= point.y < depth + thickness

  claim box.panel(:plug).has(point)
    == (0 <= rise < thickness and play <= point.x < width - play and play <= point.y < depth - play)
  claim box.panel(:cover).has(point) == (thickness <= rise < 2 * thickness)
  claim if 0 <= rise < thickness and not (0 <= point.x < width and 0 <= point.y < depth) {
    box.panel(wall_at(box, point)).has(point) or is_in_notch(box, point)
  }

  if 0 <= rise < thickness and not (0 <= point.x < width and 0 <= point.y < depth) {
    // Above the inside height, the corners go with the last fingers, which the ends keep.
    first_and_last(box.up_front, point.z, box.request.front_edge(), thickness)
    first_and_last(box.up_back, point.z, box.request.back_edge(), thickness)
  }
}

// A sliding lid lies right on the inside height, and covers the opening but for its play. It has a
// handle, and at least its front runs through each side, under a rail.
pub proof fn sliding_lid_closes(box: Box, point: Point) {
  require box.request.lid == :slide

  spec (width, depth, thickness) = (box.request.width, box.request.depth, box.request.thickness)
  spec play = thickness / 10
  spec rise = point.z - box.request.height
  spec is_at_side = -thickness <= point.x < 0 or width <= point.x < width + thickness
  spec is_over_opening = play <= point.x < width - play and -thickness <= point.y < depth
  spec is_handle = width / 3 <= point.x < width - width / 3 and -4 * thickness <= point.y < 0
  spec is_runner = is_at_side and -thickness <= point.y < thickness
  claim if 0 <= rise < thickness and (is_over_opening or is_handle or is_runner) {
    box.panel(:slider).has(point)
  }

  claim if is_at_side
      and -thickness <= point.y < depth
      and 0 <= rise - thickness - play < 3 * thickness {
    box.panel(if point.x < 0 { :left } else { :right }).has(point)
  }
}

// A sliding lid fills its slots from end to end, so there's no opening beside it. The back of the
// box is solid right up to the top of the rails.
pub proof fn sliding_lid_is_walled_in(box: Box, point: Point) {
  require box.request.lid == :slide

  spec (width, depth, thickness) = (box.request.width, box.request.depth, box.request.thickness)
  spec rise = point.z - box.request.height
  spec side = if point.x < 0 { Part.left } else { Part.right }

  require -thickness <= point.x < width + thickness, -thickness <= point.y < depth + thickness

  claim if not (0 <= point.x < width) and point.y < depth and 0 <= rise < thickness {
    box.panel(:slider).has(point) or box.panel(side).has(point)
  }

  claim if point.y >= depth and 0 <= rise < 4 * thickness + thickness / 10 {
    box.panel(:back).has(point) or box.panel(side).has(point)
  }
}

spec fn is_loose(part: Part) -> Bool { part is :cover | :plug | :slider }

spec fn wall_at(box: Box, point: Point) -> Part {
  if point.y < 0 { return :front }
  if point.y >= box.request.depth { return :back }
  if point.x < 0 { :left } else { :right }
}
