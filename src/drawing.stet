// Draws every part of a box, with its assembly letters.
import ./box { Box, Part, gaps_admit_the_beam, panels_are_flat }
import ./labels { Label, Site, Wish }
import ./length { Length }
import ./lettering
import ./outline
import ./panel { Joint, Panel }
import ./piece { Piece, View }
import ./plane { Rect, Spot }
import ./space { Point, Span }

pub fn pieces(box: Box, kerf: Length) -> List<Piece> {
  proved require kerf < box.request.thickness

  // Each part has a piece. Once the beam has burned along its cuts, what's left is exactly that
  // part's panel.
  claim result.size == box.parts().size
  claim every index, part in box.parts() {
    result[index].leaves(box.panel(part), view(part), kerf)
      and outline.stay_within(result[index].cuts, result[index].width, result[index].height)
  }

  box.parts().map(part => piece_for(box, part, kerf))
}

pub type Copies = Int where 1 <= it <= 100

// The pieces for several boxes, with all the copies of one part before those of the next.
pub fn copied(take pieces: List<Piece>, copies: Copies) -> List<Piece> {
  claim result.size == old pieces.size * copies
  claim every index, piece in result { is_copy(piece, (old pieces)[index / copies]) }

  var all = List<Piece>()
  for done, piece in take pieces {
    invariant all.size == done * copies

    // Each piece so far is a copy of the part that its position stands for.
    invariant every index, other in all { is_copy(other, (old pieces)[index / copies]) }

    first = all.size
    all.push(piece)
    for number in 2..copies + 1 {
      all.push(Piece { ..all[first], name: all[first].name_of_copy(number) })
    }
  }

  all
}

spec fn is_copy(piece: Piece, original: Piece) -> Bool {
  piece == Piece { ..original, name: piece.name }
}

fn piece_for(box: Box, part: Part, kerf: Length) -> Piece {
  claim if box.parts().has(part) and kerf < box.request.thickness {
    result.leaves(box.panel(part), view(part), kerf)
  }

  claim outline.stay_within(result.cuts, result.width, result.height)

  panel = box.panel(part)
  var engraving = letters(box, part).flat_map(label => label.strokes())

  // The plug has no joints, so its outline shows where to glue it.
  if part == :cover {
    engraving.push(labels.frame(view(part).flatten(panel, box.blank(:plug))))
  }

  prove if box.parts().has(part) and kerf < box.request.thickness {
    panel.is_flat(view(part).through()) and panel.admits_beam(kerf)
  } by {
    panels_are_flat(box, part)
    gaps_admit_the_beam(box, part, kerf)
  }

  Piece(name(part), panel, view(part), kerf, engraving)
}

// Beside each joint, the letter of the part that goes there. Then the part's own letter, framed.
fn letters(box: Box, part: Part) -> List<Label> {
  // There's a label for each joint and one more, and each lies wholly on the panel's material.
  claim result.size == box.parts().count(mate => box.joint(part, mate) is not none) + 1
  claim if box.parts().has(part) {
    every label in result {
      every point: Point {
        every spot: Spot {
          if label.area.has(spot) and view(part).shows(box.panel(part), point, spot) {
            box.panel(part).has(point)
          }
        }
      }
    }
  }

  panel = box.panel(part)
  side = view(part)
  field = side.flatten(panel, panel.blank.shared_with(box.inside()))
  bays = bays(panel, side, field)
  var wishes = List<Wish>(), own_letter = ""
  for index, mate in box.parts() {
    if mate == part { own_letter = lettering.letter(index) }
    joint = box.joint(part, mate) else continue
    wishes.push(Wish {
      text: lettering.letter(index),
      sites: sites_beside(joint, panel, side, field, bays),
    })
  }

  // With its frame, this one can't be taken for a divider's, so it may reach beyond its bay.
  wishes.push(Wish {
    text: own_letter,
    is_framed: true,
    sites: sites_in(bays, field, field.y.middle()).map(site => Site { ..site, room: field.x }),
  })

  gaps = side.gaps(panel)
  if part == :front and panel.cutouts is [cutout] {
    // The letters only move if the notch is in their way.
    notch = side.flatten(panel, cutout)
    usual = labels.place(wishes, field, gaps.filter(gap => gap != notch))
    if not usual.any(label => label.area.overlaps(notch)) { return usual }
    add_sites_around(notch, edit wishes, bays, field)
  }

  labels.place(wishes, field, gaps)
}

// Each stretch of a panel that's between two upright seams, from left to right.
fn bays(panel: Panel, side: View, field: Rect) -> List<Span> {
  seams = panel.joints.filter_map(joint => {
    if joint.seam.along == side.down { some(side.flatten(panel, joint.seam.strip).x) } else { none }
  })

  outline.subtract([field.x], seams.sorted_by(span => span.low))
}

// The middle of each bay at some level, from the centre of the panel outward.
fn sites_in(bays: [Span], field: Rect, y: Int) -> List<Site> {
  sites = bays.map(bay => Site { spot: Spot { x: bay.middle(), y }, room: bay })
  sites.sorted_by(site => (site.spot.x - field.x.middle()).abs())
}

// The first wish is for the floor's letter, and the last for the front's own. Both may go beside
// the notch. The front's may also go under it, to one side of the floor's.
fn add_sites_around(notch: Rect, edit wishes: [Wish], bays: [Span], field: Rect) {
  beside = outline.subtract(bays, [notch.x])
  halves = bays.flat_map(bay => [Span(bay.low, bay.middle()), Span(bay.middle(), bay.high)])
  wishes[0].sites.append(sites_in(beside, field, field.y.high))

  edit own_sites = wishes[wishes.size - 1].sites
  own_sites.append(sites_in(beside, field, field.y.middle()))
  own_sites.append(sites_in(halves, field, Span(notch.y.high, field.y.high).middle()))
}

// A seam's letter keeps out of line with any other divider, where it could be taken for that one's.
// An upright seam's goes at its middle, or if that's a hole or a slot, on a finger that the panel
// keeps.
fn sites_beside(joint: Joint, panel: Panel, side: View, field: Rect, bays: [Span]) -> List<Site> {
  strip = side.flatten(panel, joint.seam.strip)
  middle = strip.middle()
  if joint.seam.along == side.right { return sites_in(bays, field, middle.y) }

  var spots: List<Spot> = [middle]
  for index in 0..joint.seam.fingers.count {
    if joint.keeps(index) {
      spots.push(side.flatten(panel, joint.seam.finger(index)).middle())
    }
  }

  room = room_beside(strip.x, bays)
  spots.sorted_by(spot => (spot.y - middle.y).abs()).map(spot => Site { spot, room })
}

// An edge's letter has the bay beside it. A divider's has as much on one side as on the other, so
// that it stays centred.
fn room_beside(seam: Span, bays: [Span]) -> Span {
  next = bays.partition_point(bay => bay.high <= seam.low)
  if next == 0 { return bays[next] }
  if next == bays.size { return bays[next - 1] }
  seam.inset(-min(bays[next - 1].length(), bays[next].length()))
}

pub fn name(part: Part) -> Text {
  match part {
    :column_divider(at) => "column-divider-at-{length.show(at)}"
    :row_divider(at) => "row-divider-at-{length.show(at)}"
    else => "{part}"
  }
}

// Panels are drawn from inside the box, so the face that the laser marks is hidden.
table view(part: Part) -> View {
  :floor                             => :from_above
  :top or :cover or :plug or :slider => :from_below
  :front                             => :from_back
  :back or :row_divider(_)           => :from_front
  :left or :column_divider(_)        => :from_right
  :right                             => :from_left
}
