// Draws every part of a box.
import ./box { Box, Part }
import ./length { Length }
import ./piece { Piece, View }

pub fn pieces(box: Box, kerf: Length) -> List<Piece> {
  box.parts().map(part => Piece(name(part), box.panel(part), view(part), kerf))
}

fn name(part: Part) -> Text {
  match part {
    :column_divider(at) => "column-divider-at-{length.show(at)}"
    :row_divider(at) => "row-divider-at-{length.show(at)}"
    else => "{part}"
  }
}

// Panels are drawn from inside the box, so the face that the laser marks is hidden.
table view(part: Part) -> View {
  :floor                             => :from_above
  :top or :cover or :plug or :slider => :from_below
  :front                             => :from_back
  :back or :row_divider(_)           => :from_front
  :left or :column_divider(_)        => :from_right
  :right                             => :from_left
}
