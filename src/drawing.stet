// Draws every part of a box, with its assembly letters.
import ./box { Box, Part, gaps_admit_the_beam, panels_are_flat }
import ./labels
import ./length { Length }
import ./marking { letters, view }
import ./outline
import ./piece { Piece }

pub fn pieces(box: Box, kerf: Length) -> List<Piece> {
  proved require kerf < box.request.thickness

  // Each part has a piece. Once the beam has burned along its cuts, what's left is exactly that
  // part's panel.
  claim result.size == box.parts().size
  claim every index, part in box.parts() {
    result[index].leaves(box.panel(part), view(part), kerf)
      and outline.stay_within(result[index].cuts, result[index].width, result[index].height)
  }

  box.parts().map(part => piece_for(box, part, kerf))
}

fn piece_for(box: Box, part: Part, kerf: Length) -> Piece {
  claim if box.parts().has(part) and kerf < box.request.thickness {
    result.leaves(box.panel(part), view(part), kerf)
  }

  claim outline.stay_within(result.cuts, result.width, result.height)

  panel = box.panel(part)
  var engraving = letters(box, part).flat_map(label => label.strokes())

  // The plug has no joints, so its outline shows where to glue it.
  if part == :cover {
    engraving.push(labels.frame(view(part).flatten(panel, box.blank(:plug))))
  }

  prove if box.parts().has(part) and kerf < box.request.thickness {
    panel.is_flat(view(part).through()) and panel.admits_beam(kerf)
  } by {
    panels_are_flat(box, part)
    gaps_admit_the_beam(box, part, kerf)
  }

  Piece(name(part), panel, view(part), kerf, engraving)
}

pub fn name(part: Part) -> Text {
  match part {
    :column_divider(at) => "column-divider-at-{length.show(at)}"
    :row_divider(at) => "row-divider-at-{length.show(at)}"
    else => "{part}"
  }
}
