// A thumb notch, which is cut down from the middle of the front's top edge.
part of box

pub data Notch { width: EdgeLength, depth: EdgeLength }

pub Notch is Shown {
  fn text(self) -> Text { "{length.show(@width)} x {length.show(@depth)}" }
}

pub fn Box.with_notch(self, notch: Notch) -> Box {
  claim succeeds == @takes(notch)
  claim if succeeds { result.notch == notch and result.is_alike(self) }

  Request { width, thickness, lid, .. } = @request
  if lid == :closed { fail Refusal.no_edge_for_notch }

  smallest = Notch { width: thickness, depth: thickness }
  largest = Notch { width: width - 2 * thickness, depth: @request.front_edge() - thickness }
  is_in_range = smallest.width <= notch.width <= largest.width
    and smallest.depth <= notch.depth <= largest.depth
  if not is_in_range { fail Refusal.notch_out_of_range(smallest, largest) }

  if @column_dividers.first_where(at => @spoils_joint(notch, at)) is some(at) {
    fail Refusal.notch_spoils_joint(at)
  }

  Box { ..self, notch }
}

// What the notch cuts out of a part, if that's the one that has it.
pub fn Box.notch_in(self, part: Part) -> Block? {
  if part == :front { @cutout_for(try @notch) } else { none }
}

fn Box.cutout_for(self, notch: Notch) -> Block {
  front = @blank(:front)
  left = (@request.width - notch.width) / 2
  top = front.z.high
  Block { ..front, x: Span(left, left + notch.width), z: Span(top - notch.depth, top) }
}

// Whether a notch cuts into the front's fingers for a column divider, or leaves less than a
// thickness round the holes for its tabs.
fn Box.spoils_joint(self, notch: Notch, divider: Length) -> Bool {
  thickness = @request.thickness
  cutout = @cutout_for(notch)
  seam = @blank(:column_divider(divider))
  top_finger = @up_dividers.span(@up_dividers.count - 1, seam.z)
  (cutout.x.overlaps(seam.x) and cutout.z.low < top_finger.high)
    or (cutout.x.overlaps(seam.x.inset(-thickness)) and cutout.z.low < top_finger.low + thickness)
}

spec fn Box.takes(self, notch: Notch) -> Bool {
  notch.is_in_range(@request)
    and every at in @column_dividers { notch.clears(@request, at, @divider_height, @up_dividers) }
}

// Whether two boxes differ in nothing but their notches.
spec fn Box.is_alike(self, other: Box) -> Bool {
  Box { ..self, notch: none } == Box { ..other, notch: none }
}

spec fn front_top(request: Request) -> Int {
  request.height + if request.lid == :lift { Int(request.thickness) } else { 0 }
}

spec fn Notch.is_in_range(self, request: Request) -> Bool {
  thickness = request.thickness
  request.lid != :closed
    and thickness <= @width <= request.width - 2 * thickness
    and thickness <= @depth <= front_top(request) - thickness
}

// Whether it's a thickness to one side of a divider, or just to one side and a thickness above its
// holes, or above all of it.
spec fn Notch.clears(self, request: Request, at: Int, height: Int, division: Fingers) -> Bool {
  thickness = request.thickness
  left = (request.width - @width) / 2
  distance = max(at - (left + @width), left - (at + thickness))
  bottom = front_top(request) - @depth
  holes_top = division.start + (division.count - 1) * division.width
  distance >= thickness or (distance >= 0 and bottom >= holes_top + thickness) or bottom >= height
}

// Whether a point in the front is in the notch, once that's grown by a margin. `off_centre` is
// twice the distance from the middle of the box to the middle of the point.
spec fn Notch.reaches(self, request: Request, point: Point, margin: Int) -> Bool {
  off_centre = 2 * point.x + 1 - request.width
  -(@width + 2 * margin) <= off_centre < @width + 2 * margin
    and -request.thickness <= point.y < 0
    and front_top(request) - @depth - margin <= point.z < front_top(request)
}

spec fn is_in_notch(box: Box, point: Point) -> Bool {
  box.notch is some(notch) and notch.reaches(box.request, point, 0)
}

// The front loses just the notch that was asked for, and every other part stays as it was.
pub proof fn only_the_notch_is_cut(plain: Box, notched: Box, part: Part, point: Point) {
  require plain.notch is none, notched.is_alike(plain)
  claim notched.parts().has(part) == plain.parts().has(part)
  claim notched.panel(part).blank == plain.panel(part).blank
  claim notched.panel(part).has(point)
    == (plain.panel(part).has(point) and not (part == :front and is_in_notch(notched, point)))
}

// Nothing stands in the notch, such as a divider's tab.
pub proof fn notch_is_open(box: Box, part: Part, point: Point) {
  require box.parts().has(part), is_in_notch(box, point)
  claim not box.panel(part).has(point)
}

// The front is solid for a thickness on each side of the notch, and under it.
pub proof fn notch_leaves_no_sliver(box: Box, notch: Notch, point: Point) {
  require box.notch == notch, notch.reaches(box.request, point, box.request.thickness)
  claim is_in_notch(box, point) or box.panel(:front).has(point)
}

// A notch that's in range is only refused if it would take some of a divider's joint, or come
// within a thickness of a hole for one of its tabs.
pub proof fn harmless_notches_are_taken(box: Box, notch: Notch) {
  require notch.is_in_range(box.request), not box.takes(notch)
  claim any at in box.column_dividers {
    any point: Point { does_harm(box, notch, at, point) }
  }

  Fingers { start, width, count } = box.up_dividers
  spoiled = box.column_dividers.first_where(at => {
    not notch.clears(box.request, at, box.divider_height, box.up_dividers)
  })

  // The harm is at the top of the joint or of its highest hole, on the side that faces the middle.
  if spoiled is some(at) {
    x = max(at, min((box.request.width - 1) / 2, at + box.request.thickness - 1))
    prove does_harm(box, notch, at, Point { x, y: -1, z: box.divider_height - 1 })
      or does_harm(box, notch, at, Point { x, y: -1, z: start + (count - 1) * width - 1 })
  }
}

spec fn does_harm(box: Box, notch: Notch, at: Length, point: Point) -> Bool {
  divider = Part.column_divider(at)
  margin = if box.yields(:front, divider, point) { Int(box.request.thickness) } else { 0 }
  box.blank(divider).has(point) and notch.reaches(box.request, point, margin)
}
