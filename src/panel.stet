// A panel is a flat blank, less the gaps that its joints leave for other panels.
import ./fingers { Fingers }
import ./space { Axis, Block, Point, Span }

// Where two blanks overlap, and how that strip is shared out. Both panels hold the same Seam.
pub data Seam { strip: Block, along: Axis, fingers: Fingers }

// A seam as one of its panels sees it. The leading panel keeps the first finger, and every second
// one after it. Its mate keeps the rest.
pub data Joint { seam: Seam, is_leading: Bool }

pub data Panel {
  blank: Block,
  cutouts: List<Block> = [],  // What's cut away apart from the joints' gaps.
  joints: List<Joint> = [],
}

// The part of the strip that one finger fills.
pub fn Seam.finger(self, index: Int) -> Block {
  @strip.replacing(@along, @fingers.span(index, @strip.on(@along)))
}

pub fn Joint.keeps(self, index: Int) -> Bool { (index % 2 == 0) == @is_leading }

// Whether this joint gives a point up to its mate.
pub spec fn Joint.yields(self, point: Point) -> Bool {
  index = @seam.fingers.index_at(point.on(@seam.along))
  @seam.strip.has(point) and (index % 2 == 0) != @is_leading
}

pub fn Joint.gaps(self) -> List<Block> {
  claim every point: Point { result.any(gap => gap.has(point)) == @yields(point) }

  var gaps = List<Block>()
  for index in 0..@seam.fingers.count {
    invariant every point: Point {
      gaps.any(gap => gap.has(point))
        == (@yields(point) and @seam.fingers.index_at(point.on(@seam.along)) < index)
    }

    if not @keeps(index) { gaps.push(@seam.finger(index)) }
  }

  gaps
}

// Whether the finished panel has material at a point.
pub spec fn Panel.has(self, point: Point) -> Bool {
  @blank.has(point)
    and not @cutouts.any(cutout => cutout.has(point))
    and not @joints.any(joint => joint.yields(point))
}

// Everything that's cut out of the blank. The blocks may overlap.
pub fn Panel.gaps(self) -> List<Block> {
  claim every point: Point {
    @has(point) == (@blank.has(point) and not result.any(gap => gap.has(point)))
  }

  var gaps = copy @cutouts
  for joint in @joints { gaps.append(joint.gaps()) }
  gaps
}
