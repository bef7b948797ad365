// Turns a request into panels. Every panel starts as a blank that reaches the outside of the box,
// and wherever two blanks overlap, a seam shares the overlap out.
part notch, guarantees, fitting, one_piece, cuttable

import ./compartments { Layout, Misfit, are_spaced, follow, share_equally }
import ./fingers { EdgeLength, Fingers }
import ./length { Length, Thickness }
import ./panel { Joint, Panel, Seam }
import ./space { Axis, Block, Point, Span }

pub type Lid = open | closed | lift | slide

pub data Request {
  width: Length,
  depth: Length,
  height: Length,
  thickness: Thickness,
  finger_width: EdgeLength,
  lid: Lid = :open,
  columns: Layout = [none],        // From left to right.
  rows: Layout = [none],           // From front to back.
  divider_height: Length? = none,  // They're as tall as the inside unless this is given.
}

// A divider is known by the distance to it from the left wall, or from the front.
pub type Part =
  | floor
  | front
  | back
  | left
  | right
  | top     // A closed box's, with fingers all round.
  | cover   // A lift-off lid, which rests on the walls.
  | plug    // It's glued under the cover, and keeps that from sliding off.
  | slider  // A sliding lid, which runs over the front, in a slot in each side.
  | column_divider(Length)
  | row_divider(Length)

pub table Dimension | words: Str {
  width             | "width"
  depth             | "depth"
  height            | "height"
  divider_height    | "dividers' height"
}

// Why a box can't be made.
pub type Refusal =
  | too_short(Dimension, minimum: Int)
  | columns(Misfit)
  | rows(Misfit)
  | dividers_too_tall
  | no_edge_for_notch
  | notch_out_of_range(smallest: Notch, largest: Notch)
  | notch_spoils_joint(divider: Length)

pub fn Refusal.message(self) -> Text {
  match self {
    :too_short(dimension, minimum) => {
      "the {dimension.words} has to be at least {length.show(minimum)} mm, "
        + "for three fingers as wide as the sheet is thick"
    }
    :columns(misfit) => "the columns {misfit.message()}"
    :rows(misfit) => "the rows {misfit.message()}"
    :dividers_too_tall => "the dividers can't be taller than the inside of the box"
    :no_edge_for_notch => "a closed box has no edge for a notch"
    :notch_out_of_range(smallest, largest) => "the notch has to be from {smallest} to {largest} mm"
    :notch_spoils_joint(at) => {
      "the notch would spoil the joint with the divider at {length.show(at)} mm: "
        + "make the notch smaller, or move or lower the divider"
    }
  }
}

pub type Box {
  pub readonly request: Request,
  pub readonly column_dividers: List<Length>,
  pub readonly row_dividers: List<Length>,
  pub readonly notch: Notch? = none,
  divider_height: Length,
  along_width: Fingers,
  along_depth: Fingers,
  up_front: Fingers,
  up_back: Fingers,
  up_dividers: Fingers,
}
  claim are_spaced(@column_dividers, @request.width, @request.thickness)
  claim are_spaced(@row_dividers, @request.depth, @request.thickness)
  claim follow(@column_dividers, @request.columns, @request.width, @request.thickness)
  claim follow(@row_dividers, @request.rows, @request.depth, @request.thickness)
  claim share_equally(@column_dividers, @request.columns, @request.width, @request.thickness)
  claim share_equally(@row_dividers, @request.rows, @request.depth, @request.thickness)
  claim if @request.has_dividers() {
    @divider_height == (@request.divider_height else @request.height)
  }

  claim 3 * @request.thickness <= @divider_height <= @request.height
  claim @up_dividers.suit(@divider_height, @request.thickness)
  claim @along_width.suit(@request.width, @request.thickness)
  claim @along_depth.suit(@request.depth, @request.thickness)
  claim @up_front.suit(@request.front_edge(), @request.thickness)
  claim @up_back.suit(@request.back_edge(), @request.thickness)
  claim @request.favours(@up_dividers, @divider_height)
  claim @request.favours(@along_width, @request.width)
  claim @request.favours(@along_depth, @request.depth)
  claim @request.favours(@up_front, @request.front_edge())
  claim @request.favours(@up_back, @request.back_edge())
  claim if @notch is some(notch) {
    notch.is_in_range(@request)
      and every at in @column_dividers { notch.clears(@request, at, @divider_height, @up_dividers) }
  }

pub fn Box.new(request: Request) -> Box {
  claim succeeds == is_possible(request)
  claim if succeeds { result.request == request and result.notch is none }

  Request { width, depth, height, thickness, .. } = request
  divider_height = if request.has_dividers() { request.divider_height else height } else { height }
  if divider_height > height { fail Refusal.dividers_too_tall }
  check_length(:width, width, thickness)
  check_length(:depth, depth, thickness)
  check_length(:height, height, thickness)
  check_length(:divider_height, divider_height, thickness)

  Box {
    request,
    divider_height,
    along_width: fingers_for(request, width),
    along_depth: fingers_for(request, depth),
    up_front: fingers_for(request, request.front_edge()),
    up_back: fingers_for(request, request.back_edge()),
    up_dividers: fingers_for(request, divider_height),
    column_dividers: compartments.place_dividers(request.columns, width, thickness) catch misfit {
      fail Refusal.columns(misfit)
    },
    row_dividers: compartments.place_dividers(request.rows, depth, thickness) catch misfit {
      fail Refusal.rows(misfit)
    },
  }
}

fn Request.has_dividers(self) -> Bool { @columns.size > 1 or @rows.size > 1 }

fn check_length(dimension: Dimension, size: Length, thickness: Thickness) {
  if size < 3 * thickness { fail Refusal.too_short(dimension, 3 * thickness) }
}

fn fingers_for(request: Request, edge: EdgeLength) -> Fingers {
  proved require edge >= 3 * request.thickness

  fingers.choose(edge, request.thickness, request.finger_width)
    else panic("the edge has room for three fingers")
}

spec fn Request.favours(self, division: Fingers, edge: Int) -> Bool {
  fingers.is_nearest(division.count, edge, @thickness, @finger_width)
}

spec fn Box.includes(self, part: Part) -> Bool {
  match part {
    :floor | :front | :back | :left | :right => true
    :top => @request.lid == :closed
    :cover | :plug => @request.lid == :lift
    :slider => @request.lid == :slide
    :column_divider(at) => @column_dividers.has(at)
    :row_divider(at) => @row_dividers.has(at)
  }
}

pub fn Box.parts(self) -> List<Part> {
  claim every part: Part { result.has(part) == @includes(part) }
  claim every later, part in result {
    every earlier in 0..later { result[earlier] != part }
  }

  var parts: List<Part> = [:floor, :front, :back, :left, :right]
  match @request.lid {
    :open => {}
    :closed => parts.push(:top)
    :lift => parts.extend([:cover, :plug])
    :slide => parts.push(:slider)
  }

  for at in @column_dividers { parts.push(:column_divider(at)) }
  for at in @row_dividers { parts.push(:row_divider(at)) }
  parts
}

// The room that a moving part is given, so that it doesn't bind.
fn Request.play(self) -> Length { @thickness / 10 }

// The walls grow by whatever the lid takes up, which leaves the inside height as it was asked for.
fn Request.wall_top(self) -> EdgeLength {
  match @lid {
    :open => @height
    :closed | :lift => @height + @thickness
    :slide => @slot().high + 3 * @thickness  // The rail above the slot holds the lid down.
  }
}

// How far the fingers go up the front corners. A closed top ends them, and so does a sliding lid,
// which runs over the front.
fn Request.front_edge(self) -> EdgeLength {
  if @lid is :closed | :slide { @height } else { @wall_top() }
}

// The same at the back, where they hold a sliding lid's rails too.
fn Request.back_edge(self) -> EdgeLength {
  if @lid == :closed { @height } else { @wall_top() }
}

fn Request.slot(self) -> Span { Span(@height, @height + @thickness + @play()) }

// The slots stop short of the back, which leaves each rail attached to its wall.
fn Request.slot_end(self) -> Int { @depth - max(2 * @thickness, @depth / 8) }

pub fn Box.inside(self) -> Block {
  Block { x: Span(0, @request.width), y: Span(0, @request.depth), z: Span(0, @request.height) }
}

// The block that the floor and the walls stand in.
pub fn Box.outside(self) -> Block {
  Request { width, depth, thickness, .. } = @request
  Block {
    x: Span(-thickness, width + thickness),
    y: Span(-thickness, depth + thickness),
    z: Span(-thickness, @request.wall_top()),
  }
}

pub fn Box.blank(self, part: Part) -> Block {
  outside = @outside()
  Request { width, depth, height, thickness, .. } = @request
  play = @request.play()
  match part {
    :floor => Block { ..outside, z: Span(outside.z.low, 0) }
    :front if @request.lid == :slide => Block {
      ..outside,
      y: Span(outside.y.low, 0),
      z: Span(outside.z.low, height),
    }
    :front => Block { ..outside, y: Span(outside.y.low, 0) }
    :back => Block { ..outside, y: Span(depth, outside.y.high) }
    :left => Block { ..outside, x: Span(outside.x.low, 0) }
    :right => Block { ..outside, x: Span(width, outside.x.high) }
    :top => Block { ..outside, z: Span(height, height + thickness) }
    :cover => Block { ..outside, z: Span(outside.z.high, outside.z.high + thickness) }
    :plug => Block {
      x: Span(play, width - play),
      y: Span(play, depth - play),
      z: Span(height, height + thickness),
    }
    // It sticks out at the front, for a handle.
    :slider => Block {
      ..outside,
      y: Span(-4 * thickness, depth),
      z: Span(height, height + thickness),
    }
    :column_divider(at) => Block {
      ..outside,
      x: Span(at, at + thickness),
      z: Span(0, @divider_height),
    }
    :row_divider(at) => Block {
      ..outside,
      y: Span(at, at + thickness),
      z: Span(0, @divider_height),
    }
  }
}

// Only a notched front, a sliding lid and its slots need more cut away than their joints' gaps.
fn Box.cutouts(self, part: Part) -> List<Block> {
  Request { width, depth, thickness, .. } = @request
  blank = @blank(part)
  play = @request.play()
  slot_end = @request.slot_end()
  match part {
    :front if @notch is some(notch) => [@cutout_for(notch)]
    :left | :right if @request.lid == :slide => [
      Block { ..blank, y: Span(blank.y.low, slot_end), z: @request.slot() },
    ]
    :slider => {
      beside_handle = Span(blank.y.low, -thickness)
      behind_slot = Span(slot_end, depth)
      [
        Block { ..blank, x: Span(blank.x.low, width / 3), y: beside_handle },
        Block { ..blank, x: Span(width - width / 3, blank.x.high), y: beside_handle },
        Block { ..blank, x: Span(blank.x.low, play), y: behind_slot },
        Block { ..blank, x: Span(width - play, blank.x.high), y: behind_slot },
      ]
    }
    else => []
  }
}

// The seam between two parts, if they meet and `leader` is the one that keeps its ends. The front
// and the back lead in all of their seams, so they own every corner. A wall leads a divider, so the
// gaps for its tabs are holes and not notches.
fn Box.seam(self, leader: Part, follower: Part) -> Seam? {
  (along, division) = match (leader, follower) {
    (:front, :left | :right) => (Axis.z, @up_front)
    (:back, :left | :right) => (Axis.z, @up_back)
    (:front | :back, :floor | :top) => (Axis.x, @along_width)
    (:left | :right, :floor | :top) => (Axis.y, @along_depth)
    (:front | :back, :column_divider(_)) => (Axis.z, @up_dividers)
    (:left | :right, :row_divider(_)) => (Axis.z, @up_dividers)
    (:column_divider(_), :row_divider(_)) => (Axis.z, fingers.halves(@divider_height))
    else => return none
  }

  Seam { strip: @blank(leader).shared_with(@blank(follower)), along, fingers: division }
}

pub fn Box.joint(self, part: Part, mate: Part) -> Joint? {
  if @seam(part, mate) is some(seam) { return Joint { seam, is_leading: true } }
  Joint { seam: try @seam(mate, part), is_leading: false }
}

// Whether a part keeps a point of its blank, and doesn't give it up to a mate.
spec fn Box.keeps(self, part: Part, point: Point) -> Bool {
  @blank(part).has(point)
    and not @cutouts(part).any(cutout => cutout.has(point))
    and every mate: Part {
      if @includes(mate) { not @yields(part, mate, point) }
    }
}

spec fn Box.yields(self, part: Part, mate: Part, point: Point) -> Bool {
  @joint(part, mate) is some(joint) and joint.yields(point)
}

pub fn Box.panel(self, part: Part) -> Panel {
  claim every point: Point { result.has(point) == @keeps(part, point) }

  Panel {
    blank: @blank(part),
    cutouts: @cutouts(part),
    joints: @parts().filter_map(mate => @joint(part, mate)),
  }
}
