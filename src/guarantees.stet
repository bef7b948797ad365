// What's proved of every box, once its panels are put together.
part of box

// No two panels claim the same spot.
pub proof fn panels_never_clash(box: Box, a: Part, b: Part, point: Point) {
  require box.parts().has(a), box.parts().has(b), a != b
  claim not (box.panel(a).has(point) and box.panel(b).has(point))
}

// The floor, the walls and a closed top have no holes: a panel fills every gap in another, apart
// from a thumb notch.
pub proof fn shell_is_whole(box: Box, point: Point) {
  require is_in_shell(box.request, point), not is_in_notch(box, point)
  claim any part in box.parts() { box.panel(part).has(point) }

  // Of the one to three blanks that reach the point, this picks the one that the seams favour.
  end: Part = if point.y < 0 { :front } else { :back }
  side: Part = if point.x < 0 { :left } else { :right }
  level: Part = if point.z < 0 { :floor } else { :top }
  at_end = not (0 <= point.y < box.request.depth)
  at_side = not (0 <= point.x < box.request.width)
  at_level = not (0 <= point.z < box.request.height)
  owner = if at_end
      and not (at_side and box.yields(end, side, point))
      and not (at_level and box.yields(end, level, point)) {
    end
  } else if at_side and not (at_level and box.yields(side, level, point)) {
    side
  } else {
    level
  }

  if is_in_corner(box.request, point) {
    corners_have_an_owner(box, point)
    prove owner == end
  }

  // That panel has the point, unless it has a hole there, which a divider's tab fills.
  tab = box.parts().first_where(mate => is_divider(mate) and box.yields(owner, mate, point))
  if tab is some(divider) {
    prove box.keeps(divider, point)
    prove box.parts().has(divider) and box.panel(divider).has(point)
  } else {
    prove box.keeps(owner, point)
  }
}

// Each corner belongs to the front or the back, and by `panels_never_clash` to nothing else.
pub proof fn corners_have_an_owner(box: Box, point: Point) {
  require is_in_corner(box.request, point)
  claim box.panel(if point.y < 0 { :front } else { :back }).has(point)

  owner: Part = if point.y < 0 { :front } else { :back }
  prove every mate: Part {
    if box.includes(mate) { not box.yields(owner, mate, point) }
  }
}

// Only a loose lid reaches beyond the walls, and they rise above the inside height only by what the
// lid needs. So an open tray is as high as was asked for.
pub proof fn nothing_sticks_out(box: Box, part: Part, point: Point) {
  require box.parts().has(part), not is_loose(part), box.panel(part).has(point)

  spec (width, depth, thickness) = (box.request.width, box.request.depth, box.request.thickness)
  spec rim = box.request.height + match box.request.lid {
    :open => 0
    :closed | :lift => thickness
    :slide => 4 * thickness + thickness / 10
  }

  claim -thickness <= point.x < width + thickness and -thickness <= point.y < depth + thickness
  claim -thickness <= point.z < rim
}

// Panels that meet are never just butted together. They have a seam, and take turns to fill its
// fingers, of which there are at least three unless both are dividers.
pub proof fn panels_interlock(box: Box, part: Part, mate: Part, index: Int, point: Point) {
  require box.parts().has(part), box.parts().has(mate), meet(part, mate)
  claim box.joint(part, mate) is some(Joint { seam, .. })
    and seam.fingers.count >= if is_divider(part) and is_divider(mate) { 2 } else { 3 }

  claim if box.joint(part, mate) is some(Joint { seam, is_leading })
      and 0 <= index < seam.fingers.count
      and seam.finger(index).has(point)
      and between_corners(box).on(seam.along).has(point.on(seam.along)) {
    box.panel(if (index % 2 == 0) == is_leading { part } else { mate }).has(point)
  }
}

// Every seam has an odd number of fingers, apart from the two halves where dividers cross. None is
// narrower than the sheet is thick, even without the corner that an end finger may take.
pub proof fn fingers_are_sound(box: Box, part: Part, mate: Part, index: Int) {
  claim if box.joint(part, mate) is some(Joint { seam, .. }) {
    (seam.fingers.count % 2 == 1 or (is_divider(part) and is_divider(mate)))
      and if 0 <= index < seam.fingers.count {
        finger = seam.finger(index).shared_with(between_corners(box)).on(seam.along)
        finger.high - finger.low >= box.request.thickness
      }
  }
}

// Each of those odd counts is the nearest to what the wanted finger width asks for, over the whole
// edge. The fingers share it equally, but for what's left when it's divided into whole micrometres.
pub proof fn fingers_are_as_wanted(box: Box, part: Part, mate: Part, index: Int) {
  require not (is_divider(part) and is_divider(mate))
  claim if box.joint(part, mate) is some(Joint { seam, .. }) {
    Request { thickness, finger_width, .. } = box.request
    fingers.is_nearest(seam.fingers.count, edge_length(box, seam), thickness, finger_width)
  }

  claim if box.joint(part, mate) is some(Joint { seam, .. }) and 0 <= index < seam.fingers.count {
    finger = seam.finger(index).shared_with(between_corners(box)).on(seam.along)
    share = edge_length(box, seam) / seam.fingers.count
    share <= finger.high - finger.low < share + seam.fingers.count
  }

  if box.joint(part, mate) is some(Joint { seam, .. }) and 0 <= index < seam.fingers.count {
    edge = edge_length(box, seam)
    prove seam.fingers.suit(edge, box.request.thickness)
    prove edge / seam.fingers.count == seam.fingers.width
    prove (index + 1) * seam.fingers.width <= seam.fingers.count * seam.fingers.width
  }
}

// Nothing but the dividers reaches into the space that was asked for.
pub proof fn inside_is_clear(box: Box, part: Part, point: Point) {
  require box.parts().has(part), is_inside(box.request, point)
  claim if box.panel(part).has(point) { is_in_divider(box, point) }
}

// The dividers have no holes, even where they cross.
pub proof fn dividers_are_whole(box: Box, point: Point) {
  require is_inside(box.request, point), is_in_divider(box, point)
  claim any part in box.parts() { box.panel(part).has(point) }

  thickness = box.request.thickness
  x = box.column_dividers.first_where(at => at <= point.x < at + thickness)
  y = box.row_dividers.first_where(at => at <= point.y < at + thickness)
  is_lower = point.z < box.divider_height / 2
  if x is some(at) and (y is none or is_lower) {
    // The column's divider keeps the lower half of a crossing.
    prove box.parts().has(:column_divider(at)) and box.panel(:column_divider(at)).has(point)
  } else if y is some(at) {
    // The row's divider keeps the upper half.
    prove box.keeps(:row_divider(at), point)
  }
}

// The inside is at least three thicknesses each way, and any dividers fit in it.
spec fn is_possible(request: Request) -> Bool {
  Request { width, depth, height, thickness, .. } = request
  divider_count = request.columns.size - 1 + request.rows.size - 1
  3 * thickness <= min(min(width, depth), height)
    and (divider_count == 0 or 3 * thickness <= (request.divider_height else height) <= height)
    and compartments.fits(request.columns, width, thickness)
    and compartments.fits(request.rows, depth, thickness)
}

spec fn is_divider(part: Part) -> Bool { part is :column_divider(_) | :row_divider(_) }

// Fixed panels meet if they're square to each other, but dividers only rest on the floor.
spec fn meet(a: Part, b: Part) -> Bool {
  through(a) != through(b)
    and not (is_loose(a) or is_loose(b))
    and not ((is_divider(a) and is_level(b)) or (is_level(a) and is_divider(b)))
}

spec fn between_corners(box: Box) -> Block {
  Request { width, depth, height, lid, .. } = box.request
  top = if lid == :closed { Int(height) } else { box.outside().z.high }
  Block { x: Span(0, width), y: Span(0, depth), z: Span(0, top) }
}

spec fn edge_length(box: Box, seam: Seam) -> Int {
  edge = seam.strip.shared_with(between_corners(box)).on(seam.along)
  edge.high - edge.low
}

spec fn is_inside(request: Request, point: Point) -> Bool {
  0 <= point.x < request.width and 0 <= point.y < request.depth and 0 <= point.z < request.height
}

// Within one thickness of the inside, but not above it unless the box is closed.
spec fn is_in_shell(request: Request, point: Point) -> Bool {
  thickness = request.thickness
  top = if request.lid == :closed { request.height + thickness } else { Int(request.height) }
  -thickness <= point.x < request.width + thickness
    and -thickness <= point.y < request.depth + thickness
    and -thickness <= point.z < top
    and not is_inside(request, point)
}

spec fn is_in_corner(request: Request, point: Point) -> Bool {
  is_in_shell(request, point)
    and not (0 <= point.x < request.width)
    and not (0 <= point.y < request.depth)
    and not (0 <= point.z < request.height)
}

spec fn is_in_divider(box: Box, point: Point) -> Bool {
  thickness = box.request.thickness
  point.z < (box.request.divider_height else box.request.height)
    and (box.column_dividers.any(at => at <= point.x < at + thickness)
      or box.row_dividers.any(at => at <= point.y < at + thickness))
}
