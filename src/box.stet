// Turns a request into panels. Every panel starts as a blank that reaches the outside of the box,
// and wherever two blanks overlap, a seam shares the overlap out.
import ./fingers { EdgeLength, Fingers }
import ./length { Length, Thickness }
import ./panel { Joint, Panel, Seam }
import ./space { Axis, Block, Point, Span }

pub data Request {
  width: Length,
  depth: Length,
  height: Length,
  thickness: Thickness,
  finger_width: Length,
}

pub type Part = floor | front | back | left | right

pub type Dimension = width | depth | height

// Why a box can't be made.
pub type Refusal = too_short(Dimension, minimum: Int)

pub fn Refusal.message(self) -> Text {
  match self {
    :too_short(dimension, minimum) => "the {dimension.name} has to be at least {length.show(minimum)} mm, for three fingers as wide as the sheet is thick"
  }
}

pub type Box {
  pub readonly request: Request,
  along_width: Fingers,
  along_depth: Fingers,
  up_walls: Fingers,
}
  claim @along_width.suit(@request.width, @request.thickness)
  claim @along_depth.suit(@request.depth, @request.thickness)
  claim @up_walls.suit(@request.height, @request.thickness)

pub fn Box.new(request: Request) -> Box {
  claim if succeeds { result.request == request }

  Box {
    request,
    along_width: fingers_for(request, :width, request.width),
    along_depth: fingers_for(request, :depth, request.depth),
    up_walls: fingers_for(request, :height, request.height),
  }
}

fn fingers_for(request: Request, dimension: Dimension, edge: EdgeLength) -> Fingers {
  fingers.choose(edge, request.thickness, request.finger_width)
    else fail Refusal.too_short(dimension, 3 * request.thickness)
}

pub fn Box.parts(self) -> List<Part> { [:floor, :front, :back, :left, :right] }

pub fn Box.outside(self) -> Block {
  Request { width, depth, height, thickness, .. } = @request
  Block {
    x: Span(-thickness, width + thickness),
    y: Span(-thickness, depth + thickness),
    z: Span(-thickness, height),
  }
}

fn Box.blank(self, part: Part) -> Block {
  outside = @outside()
  match part {
    :floor => Block { ..outside, z: Span(outside.z.low, 0) }
    :front => Block { ..outside, y: Span(outside.y.low, 0) }
    :back => Block { ..outside, y: Span(@request.depth, outside.y.high) }
    :left => Block { ..outside, x: Span(outside.x.low, 0) }
    :right => Block { ..outside, x: Span(@request.width, outside.x.high) }
  }
}

// The seam between two parts, if they meet and `leader` is the one that keeps its ends. The front
// and the back lead in all of their seams, so they own every corner.
fn Box.seam(self, leader: Part, follower: Part) -> Seam? {
  (along, fingers) = match (leader, follower) {
    (:front | :back, :left | :right) => (Axis.z, @up_walls)
    (:front | :back, :floor) => (Axis.x, @along_width)
    (:left | :right, :floor) => (Axis.y, @along_depth)
    else => return none
  }

  Seam { strip: @blank(leader).shared_with(@blank(follower)), along, fingers }
}

pub fn Box.joint(self, part: Part, mate: Part) -> Joint? {
  if @seam(part, mate) is some(seam) { return Joint { seam, is_leading: true } }
  Joint { seam: try @seam(mate, part), is_leading: false }
}

pub fn Box.panel(self, part: Part) -> Panel {
  Panel { blank: @blank(part), joints: @parts().filter_map(mate => @joint(part, mate)) }
}
