// A thumb notch, which is cut down from the middle of the front's top edge.
part of box

pub data Notch { width: EdgeLength, depth: EdgeLength }

pub Notch is Shown {
  fn text(self) -> Text { "{length.show(@width)} x {length.show(@depth)}" }
}

pub fn Box.with_notch(self, notch: Notch) -> Box {
  Request { width, thickness, lid, .. } = @request
  if lid == :closed { fail Refusal.no_edge_for_notch }

  smallest = Notch { width: thickness, depth: thickness }
  largest = Notch { width: width - 2 * thickness, depth: @request.front_edge() - thickness }
  is_in_range = smallest.width <= notch.width <= largest.width
    and smallest.depth <= notch.depth <= largest.depth
  if not is_in_range { fail Refusal.notch_out_of_range(smallest, largest) }

  if @column_dividers.first_where(at => @spoils_joint(notch, at)) is some(at) {
    fail Refusal.notch_spoils_joint(at)
  }

  Box { ..self, notch }
}

fn Box.cutout_for(self, notch: Notch) -> Block {
  front = @blank(:front)
  left = (@request.width - notch.width) / 2
  top = front.z.high
  Block { ..front, x: Span(left, left + notch.width), z: Span(top - notch.depth, top) }
}

// Whether a notch cuts into the front's fingers for a column divider, or leaves less than a
// thickness round the holes for its tabs.
fn Box.spoils_joint(self, notch: Notch, divider: Length) -> Bool {
  thickness = @request.thickness
  cutout = @cutout_for(notch)
  seam = @blank(:column_divider(divider))
  top_finger = @up_dividers.span(@up_dividers.count - 1, seam.z)
  (cutout.x.overlaps(seam.x) and cutout.z.low < top_finger.high)
    or (cutout.x.overlaps(seam.x.inset(-thickness)) and cutout.z.low < top_finger.low + thickness)
}
