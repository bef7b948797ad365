// The proof that a laser can cut every panel from the sheet.
part of box

// The axis that runs through a part's thickness.
pub spec fn through(part: Part) -> Axis {
  match part {
    :left | :right | :column_divider(_) => :x
    :front | :back | :row_divider(_) => :y
    :floor | :top | :cover | :plug | :slider => :z
  }
}

// Each panel is as thick as the sheet, and is cut right through.
pub proof fn panels_are_flat(box: Box, part: Part) {
  require box.parts().has(part)

  spec side = box.panel(part).blank.on(through(part))
  claim side.high - side.low == box.request.thickness
  claim box.panel(part).is_flat(through(part))

  prove every mate: Part {
    if box.includes(mate) and box.joint(part, mate) is some(Joint { seam, .. }) {
      seam.along != through(part)
        and seam.strip.on(through(part)) == box.blank(part).on(through(part))
    }
  }
}

// Any beam that's narrower than the sheet is thick fits into every gap.
pub proof fn gaps_admit_the_beam(box: Box, part: Part, kerf: Int) {
  require box.parts().has(part), kerf < box.request.thickness
  claim box.panel(part).admits_beam(kerf)

  prove every a: Point {
    every b: Point {
      every axis: Axis {
        if are_close(box, part, a, b) {
          box.keeps(part, a.aligned(axis, b)) or box.keeps(part, b.aligned(axis, a))
        }
      }
    }
  } by {
    has_no_pinch(box, part, a, b, axis)
  }

  prove every a: Point {
    every b: Point {
      every between: Point {
        if are_close(box, part, a, b) and panel.is_on_line(between, a, b) {
          box.keeps(part, between)
        }
      }
    }
  } by {
    has_no_slit(box, part, a, b, between)
  }
}

// Two points of a panel that are less than a thickness apart.
spec fn are_close(box: Box, part: Part, a: Point, b: Point) -> Bool {
  box.includes(part)
    and box.keeps(part, a)
    and box.keeps(part, b)
    and panel.are_near(a, b, box.request.thickness - 1)
}

proof fn has_no_slit(box: Box, part: Part, a: Point, b: Point, between: Point) {
  require are_close(box, part, a, b), panel.is_on_line(between, a, b)
  claim box.keeps(part, between)

  prove every mate: Part {
    if box.includes(mate) { not box.yields(part, mate, between) }
  } by {
    prove not box.yields(part, mate, a) and not box.yields(part, mate, b)
    if box.joint(part, mate) is some(Joint { seam, .. }) {
      fingers_are_wide(seam.fingers, a.on(seam.along), between.on(seam.along), b.on(seam.along))
    }
  }
}

proof fn fingers_are_wide(division: Fingers, a: Int, between: Int, b: Int) {
  claim if min(a, b) <= between <= max(a, b) and (a - b).abs() <= division.width {
    division.index_at(between) == division.index_at(a)
      or division.index_at(between) == division.index_at(b)
  }
}

proof fn has_no_pinch(box: Box, part: Part, a: Point, b: Point, axis: Axis) {
  require are_close(box, part, a, b)

  spec (c, d) = (a.aligned(axis, b), b.aligned(axis, a))
  claim box.keeps(part, c) or box.keeps(part, d)

  prove every first: Part {
    every second: Part {
      if box.includes(first) and box.includes(second) {
        not (box.yields(part, first, c) and box.yields(part, second, d))
      }
    }
  } by {
    gaps_dont_pinch(box, part, first, second, a, b, axis)
  }

  prove every mate: Part {
    if box.includes(mate) { not (box.yields(part, mate, c) and is_cut_out(box, part, d)) }
  } by {
    cutouts_dont_pinch(box, part, mate, a, b, axis)
  }

  prove every mate: Part {
    if box.includes(mate) { not (box.yields(part, mate, d) and is_cut_out(box, part, c)) }
  } by {
    cutouts_dont_pinch(box, part, mate, b, a, axis)
  }
}

spec fn is_cut_out(box: Box, part: Part, point: Point) -> Bool {
  box.cutouts(part).any(cutout => cutout.has(point))
}

proof fn gaps_dont_pinch(
  box: Box,
  part: Part,
  first: Part,
  second: Part,
  a: Point,
  b: Point,
  axis: Axis,
) {
  require are_close(box, part, a, b), box.includes(first), box.includes(second)
  claim not (box.yields(part, first, a.aligned(axis, b))
    and box.yields(part, second, b.aligned(axis, a)))

  prove not box.yields(part, first, a) and not box.yields(part, first, b)
  prove not box.yields(part, second, a) and not box.yields(part, second, b)

  if first != second {
    // Two different seams only come this close at a corner, where both have their end fingers.
    end_fingers(box, part, first, a)
    end_fingers(box, part, first, b)
    end_fingers(box, part, second, a)
    end_fingers(box, part, second, b)
  }
}

// Within a thickness of either end of an edge, there's only its first or its last finger.
proof fn end_fingers(box: Box, part: Part, mate: Part, point: Point) {
  claim if box.joint(part, mate) is some(Joint { seam, .. }) {
    ends_are_wide(seam.fingers, point.on(seam.along), edge_end(box, seam), box.request.thickness)
  }

  if box.joint(part, mate) is some(Joint { seam, .. }) {
    first_and_last(seam.fingers, point.on(seam.along), edge_end(box, seam), box.request.thickness)
  }
}

spec fn edge_end(box: Box, seam: Seam) -> Int {
  min(seam.strip.on(seam.along).high, between_corners(box).on(seam.along).high)
}

spec fn ends_are_wide(division: Fingers, position: Int, end: Int, thickness: Int) -> Bool {
  (if position < thickness { division.index_at(position) == 0 })
    and if position >= end - thickness { division.index_at(position) == division.count - 1 }
}

proof fn first_and_last(division: Fingers, position: Int, end: Int, thickness: Int) {
  require division.width >= thickness, division.start + division.count * division.width <= end
  claim ends_are_wide(division, position, end, thickness)
}

proof fn cutouts_dont_pinch(box: Box, part: Part, mate: Part, a: Point, b: Point, axis: Axis) {
  require are_close(box, part, a, b), box.includes(mate)
  claim not (box.yields(part, mate, a.aligned(axis, b))
    and is_cut_out(box, part, b.aligned(axis, a)))
}
