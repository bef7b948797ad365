// A panel is a flat blank, less the gaps that its joints leave for other panels.
import ./fingers { Fingers }
import ./space { Axis, Block, Point, Span }

// Where two blanks overlap, and how that strip is shared out. Both panels hold the same Seam.
pub data Seam { strip: Block, along: Axis, fingers: Fingers }

// A seam as one of its panels sees it. The leading panel keeps the first finger, and every second
// one after it. Its mate keeps the rest.
pub data Joint { seam: Seam, is_leading: Bool }

pub data Panel {
  blank: Block,
  cutouts: List<Block> = [],  // What's cut away apart from the joints' gaps.
  joints: List<Joint> = [],
}

// The part of the strip that one finger fills.
pub fn Seam.finger(self, index: Int) -> Block {
  require 0 <= index < @fingers.count
  claim never panics

  @strip.replacing(@along, @fingers.span(index, @strip.on(@along)))
}

pub fn Joint.keeps(self, index: Int) -> Bool { (index % 2 == 0) == @is_leading }

// Whether this joint gives a point up to its mate.
pub spec fn Joint.yields(self, point: Point) -> Bool {
  index = @seam.fingers.index_at(point.on(@seam.along))
  @seam.strip.has(point) and (index % 2 == 0) != @is_leading
}

pub fn Joint.gaps(self) -> List<Block> {
  claim every point: Point { result.any(gap => gap.has(point)) == @yields(point) }
  claim every axis: Axis {
    if axis != @seam.along {
      every gap in result { gap.on(axis) == @seam.strip.on(axis) }
    }
  }

  var gaps = List<Block>()
  for index in 0..@seam.fingers.count {
    invariant every point: Point {
      gaps.any(gap => gap.has(point))
        == (@yields(point) and @seam.fingers.index_at(point.on(@seam.along)) < index)
    }

    if not @keeps(index) { gaps.push(@seam.finger(index)) }
  }

  gaps
}

// Whether the finished panel has material at a point.
pub spec fn Panel.has(self, point: Point) -> Bool {
  @blank.has(point)
    and not @cutouts.any(cutout => cutout.has(point))
    and not @joints.any(joint => joint.yields(point))
}

// Whether every cut goes right through the panel, along this axis, as a laser's does.
pub spec fn Panel.is_flat(self, through: Axis) -> Bool {
  @blank.on(through).low < @blank.on(through).high
    and (every cutout in @cutouts { cutout.on(through) == @blank.on(through) })
    and every joint in @joints {
      joint.seam.along != through and joint.seam.strip.on(through) == @blank.on(through)
    }
}

// Whether a beam of this width fits wherever the panel has no material. Two points that are that
// near to each other never have a slit between them, and never face each other across a corner.
pub spec fn Panel.admits_beam(self, kerf: Int) -> Bool {
  every a: Point {
    every b: Point {
      if @has(a) and @has(b) and are_near(a, b, kerf) {
        (every axis: Axis { @has(a.aligned(axis, b)) or @has(b.aligned(axis, a)) })
          and every between: Point {
            if is_on_line(between, a, b) { @has(between) }
          }
      }
    }
  }
}

pub spec fn are_near(a: Point, b: Point, distance: Int) -> Bool {
  (a.x - b.x).abs() <= distance and (a.y - b.y).abs() <= distance and (a.z - b.z).abs() <= distance
}

// Whether a point is on a line from a to b that runs along an axis.
pub spec fn is_on_line(point: Point, a: Point, b: Point) -> Bool {
  ((a.x == b.x and a.y == b.y) or (a.x == b.x and a.z == b.z) or (a.y == b.y and a.z == b.z))
    and min(a.x, b.x) <= point.x <= max(a.x, b.x)
    and min(a.y, b.y) <= point.y <= max(a.y, b.y)
    and min(a.z, b.z) <= point.z <= max(a.z, b.z)
}

// Everything that's cut out of the blank. The blocks may overlap.
pub fn Panel.gaps(self) -> List<Block> {
  claim every point: Point {
    @has(point) == (@blank.has(point) and not result.any(gap => gap.has(point)))
  }

  claim every through: Axis {
    if @is_flat(through) {
      every gap in result { gap.on(through) == @blank.on(through) }
    }
  }

  var gaps = copy @cutouts
  for joint in @joints { gaps.append(joint.gaps()) }
  gaps
}
