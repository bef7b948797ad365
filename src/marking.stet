// Chooses the face of a panel that's marked, and where its assembly letters go.
import ./box { Box, Part }
import ./labels { Label, Site, Wish }
import ./lettering
import ./outline
import ./panel { Joint, Panel }
import ./piece { View }
import ./plane { Rect, Spot }
import ./space { Point, Span }

// Panels are drawn from inside the box, so the face that the laser marks is hidden.
pub table view(part: Part) -> View {
  :floor                             => :from_above
  :top or :cover or :plug or :slider => :from_below
  :front                             => :from_back
  :back or :row_divider(_)           => :from_front
  :left or :column_divider(_)        => :from_right
  :right                             => :from_left
}

// Beside each joint, the letter of the part that goes there. Then the part's own letter, framed.
pub fn letters(box: Box, part: Part) -> List<Label> {
  // There's a label for each joint and one more, and each lies wholly on the panel's material.
  claim result.size == box.parts().count(mate => box.joint(part, mate) is not none) + 1
  claim if box.parts().has(part) {
    every label in result {
      every point: Point {
        every spot: Spot {
          if label.area.has(spot) and view(part).shows(box.panel(part), point, spot) {
            box.panel(part).has(point)
          }
        }
      }
    }
  }

  panel = box.panel(part)
  side = view(part)
  field = side.flatten(panel, panel.blank.shared_with(box.inside()))
  bays = bays(panel, side, field)
  var wishes = List<Wish>(), own_letter = ""
  for index, mate in box.parts() {
    if mate == part { own_letter = lettering.letter(index) }
    joint = box.joint(part, mate) else continue
    wishes.push(Wish {
      text: lettering.letter(index),
      sites: sites_beside(joint, panel, side, field, bays),
    })
  }

  // With its frame, this one can't be taken for a divider's, so it may reach beyond its bay.
  wishes.push(Wish {
    text: own_letter,
    is_framed: true,
    sites: sites_in(bays, field, field.y.middle()).map(site => Site { ..site, room: field.x }),
  })

  gaps = side.gaps(panel)
  if part == :front and panel.cutouts is [cutout] {
    // The letters only move if the notch is in their way.
    notch = side.flatten(panel, cutout)
    usual = labels.place(wishes, field, gaps.filter(gap => gap != notch))
    if not usual.any(label => label.area.overlaps(notch)) { return usual }
    add_sites_around(notch, edit wishes, bays, field)
  }

  labels.place(wishes, field, gaps)
}

// Each stretch of a panel that's between two upright seams, from left to right.
fn bays(panel: Panel, side: View, field: Rect) -> List<Span> {
  seams = panel.joints.filter_map(joint => {
    if joint.seam.along == side.down { some(side.flatten(panel, joint.seam.strip).x) } else { none }
  })

  outline.subtract([field.x], seams.sorted_by(span => span.low))
}

// The middle of each bay at some level, from the centre of the panel outward.
fn sites_in(bays: [Span], field: Rect, y: Int) -> List<Site> {
  sites = bays.map(bay => Site { spot: Spot { x: bay.middle(), y }, room: bay })
  sites.sorted_by(site => (site.spot.x - field.x.middle()).abs())
}

// The first wish is for the floor's letter, and the last for the front's own. Both may go beside
// the notch. The front's may also go under it, to one side of the floor's.
fn add_sites_around(notch: Rect, edit wishes: [Wish], bays: [Span], field: Rect) {
  beside = outline.subtract(bays, [notch.x])
  halves = bays.flat_map(bay => [Span(bay.low, bay.middle()), Span(bay.middle(), bay.high)])
  wishes[0].sites.append(sites_in(beside, field, field.y.high))

  edit own_sites = wishes[wishes.size - 1].sites
  own_sites.append(sites_in(beside, field, field.y.middle()))
  own_sites.append(sites_in(halves, field, Span(notch.y.high, field.y.high).middle()))
}

// A seam's letter keeps out of line with any other divider, where it could be taken for that one's.
// An upright seam's goes at its middle, or if that's a hole or a slot, on a finger that the panel
// keeps.
fn sites_beside(joint: Joint, panel: Panel, side: View, field: Rect, bays: [Span]) -> List<Site> {
  strip = side.flatten(panel, joint.seam.strip)
  middle = strip.middle()
  if joint.seam.along == side.right { return sites_in(bays, field, middle.y) }

  var spots: List<Spot> = [middle]
  for index in 0..joint.seam.fingers.count {
    if joint.keeps(index) {
      spots.push(side.flatten(panel, joint.seam.finger(index)).middle())
    }
  }

  room = room_beside(strip.x, bays)
  spots.sorted_by(spot => (spot.y - middle.y).abs()).map(spot => Site { spot, room })
}

// An edge's letter has the bay beside it. A divider's has as much on one side as on the other, so
// that it stays centred.
fn room_beside(seam: Span, bays: [Span]) -> Span {
  next = bays.partition_point(bay => bay.high <= seam.low)
  if next == 0 { return bays[next] }
  if next == bays.size { return bays[next - 1] }
  seam.inset(-min(bays[next - 1].length(), bays[next].length()))
}
