// Two small pieces that meet in a corner. They're cut just as the box's panels are, so they show
// how its joints will fit before a whole sheet is spent.
import ./fingers { Fingers }
import ./labels { Site, Wish }
import ./length { Length, Thickness, mm }
import ./panel { Joint, Panel, Seam }
import ./piece { Piece, View }
import ./space { Block, Span }

const finger_count = 5

pub type TestJoint = [Piece; 2]

pub fn pieces(thickness: Thickness, kerf: Length) -> TestJoint {
  finger_width = max(2 * thickness, 6 * mm)
  edge = Span(0, finger_count * finger_width)
  joined = Span(-thickness, 0)
  free = Span(0, 2 * finger_width)
  whole = Span(joined.low, free.high)
  seam = Seam {
    strip: Block { x: edge, y: joined, z: joined },
    along: :x,
    fingers: Fingers { start: 0, width: finger_width, count: finger_count },
  }

  wall = Panel {
    blank: Block { ..seam.strip, z: whole },
    joints: [Joint { seam, is_leading: true }],
  }

  floor = Panel {
    blank: Block { ..seam.strip, y: whole },
    joints: [Joint { seam, is_leading: false }],
  }

  inside = Block { x: edge, y: free, z: free }
  [
    engraved("test-wall", "TEST", wall, :from_back, inside, kerf),
    engraved("test-floor", "KERF {length.show(kerf)}", floor, :from_above, inside, kerf),
  ]
}

fn engraved(name: Str, text: Str, panel: Panel, view: View, inside: Block, kerf: Length) -> Piece {
  field = view.flatten(panel, inside)
  wish = Wish { text, sites: [Site { spot: field.middle(), room: field.x }] }
  placed = labels.place([wish], field, [])
  Piece(name, panel, view, kerf, placed.flat_map(label => label.strokes()))
}
