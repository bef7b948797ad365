// Lays a panel flat, as a piece for the laser to cut.
part flattening

import ./length { Length }
import ./lettering { Stroke }
import ./outline { Contour }
import ./panel { Panel, are_near, is_on_line }
import ./plane { Rect, Spot }
import ./space { Axis, Block, Point, Span }

// Where a panel is seen from, and so which axes run to the right and down in its drawing.
pub table View | right: Axis | right_sign: Int | down: Axis | down_sign: Int {
  from_front   | :x          | 1               | :z         | -1
  from_back    | :x          | -1              | :z         | -1
  from_right   | :y          | 1               | :z         | -1
  from_left    | :y          | -1              | :z         | -1
  from_above   | :x          | 1               | :y         | -1
  from_below   | :x          | 1               | :y         | 1
}

// Its cuts lie between (0, 0) and (width, height).
pub data Piece {
  name: Text,
  width: Size,
  height: Size,
  cuts: List<Contour>,
  engraving: List<Stroke> = [],
}

// Where a block appears in the drawing of a panel, measured from the top left of its blank.
pub fn View.flatten(self, panel: Panel, block: Block) -> Rect {
  Rect {
    x: measured_from(panel.blank.on(@right), block.on(@right), @right_sign),
    y: measured_from(panel.blank.on(@down), block.on(@down), @down_sign),
  }
}

fn measured_from(whole: Span, part: Span, sign: Int) -> Span {
  if sign > 0 { return Span(part.low - whole.low, part.high - whole.low) }
  Span(whole.high - part.high, whole.high - part.low)
}

pub fn View.gaps(self, panel: Panel) -> List<Rect> {
  claim every blank: Rect {
    if panel.is_flat(@through()) and @is_flattened(panel, panel.blank, blank) {
      @depicts(panel, blank, result)
    }
  }

  panel.gaps().map(gap => @flatten(panel, gap))
}

pub fn Piece.new(
  name: Str,
  panel: Panel,
  view: View,
  kerf: Length,
  engraving: [Stroke] = [],
) -> Piece {
  claim outline.stay_within(result.cuts, result.width, result.height)
  claim if panel.is_flat(view.through()) and panel.admits_beam(kerf) {
    result.leaves(panel, view, kerf)
  }

  blank = view.flatten(panel, panel.blank)
  gaps = view.gaps(panel)
  prove if panel.is_flat(view.through()) and panel.admits_beam(kerf) {
    outline.admits_beam(blank, gaps, kerf)
  } by {
    flattening_admits_beam(view, panel, blank, gaps, kerf)
  }

  Piece {
    name,
    width: blank.x.length() + kerf,
    height: blank.y.length() + kerf,
    cuts: outline.cut_lines(blank, gaps, kerf),
    // Allowing for the kerf shifted the cuts, and the engraving has to follow.
    engraving: engraving.map(stroke => stroke.map(spot => Spot {
      x: spot.x + kerf / 2,
      y: spot.y + kerf / 2,
    })),
  }
}

// The same piece, after a quarter turn clockwise.
pub fn Piece.turned(self) -> Piece {
  claim result.is_turned_from(self)
  claim if outline.stay_within(@cuts, @width, @height) {
    outline.stay_within(result.cuts, result.width, result.height)
  }

  Piece {
    name: @name,
    width: @height,
    height: @width,
    cuts: turned_lines(@cuts, @height),
    engraving: turned_lines(@engraving, @height),
  }
}

fn turned_lines(lines: [List<Spot>], height: Size) -> List<List<Spot>> {
  lines.map(line => line.map(spot => Spot { x: height - spot.y, y: spot.x }))
}

// Whether it has the same lines in the same order, all given one quarter turn. Distances from the
// original's left are now from the top, and those from its top are now from the right.
pub spec fn Piece.is_turned_from(self, original: Piece) -> Bool {
  @name == original.name
    and @width == original.height
    and @height == original.width
    and are_turned(@cuts, original.cuts, @width)
    and are_turned(@engraving, original.engraving, @width)
}

spec fn are_turned(lines: [List<Spot>], originals: [List<Spot>], width: Int) -> Bool {
  lines.size == originals.size and every index, line in lines {
    line.size == originals[index].size and every at, spot in line {
      spot.y == originals[index][at].x and width - spot.x == originals[index][at].y
    }
  }
}
