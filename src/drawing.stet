// Draws every part of a box.
import ./box { Box, Part }
import ./length { Length }
import ./piece { Piece, View }

pub fn pieces(box: Box, kerf: Length) -> List<Piece> {
  box.parts().map(part => Piece(part.name, box.panel(part), view(part), kerf))
}

// Panels are drawn from inside the box, so the face that the laser marks is hidden.
table view(part: Part) -> View {
  :floor => :from_above
  :front => :from_back
  :back  => :from_front
  :left  => :from_right
  :right => :from_left
}
