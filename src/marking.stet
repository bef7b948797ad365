// Chooses the face of a panel that's marked, and where its assembly letters go.
import ./box { Box, Part }
import ./labels { Label, Site, Wish }
import ./lettering
import ./outline
import ./panel { Joint, Panel }
import ./piece { View }
import ./plane { Rect, Spot }
import ./space { Block, Point, Span }

// Panels are drawn from inside the box, so the face that the laser marks is hidden.
pub table view(part: Part) -> View {
  :floor                             => :from_above
  :top or :cover or :plug or :slider => :from_below
  :front                             => :from_back
  :back or :row_divider(_)           => :from_front
  :left or :column_divider(_)        => :from_right
  :right                             => :from_left
}

// Beside each joint, the letter of the part that goes there. Then the part's own letter, framed.
pub fn letters(box: Box, part: Part) -> List<Label> {
  // There's a label for each joint and one more, and each lies wholly on the panel's material.
  claim result.size == box.parts().count(mate => box.joint(part, mate) is not none) + 1
  claim if box.parts().has(part) {
    every label in result {
      every point: Point {
        every spot: Spot {
          if label.area.has(spot) and view(part).shows(box.panel(part), point, spot) {
            box.panel(part).has(point)
          }
        }
      }
    }
  }

  panel = box.panel(part)
  face = Face(panel, view(part), box.inside())
  gaps = face.view.gaps(panel)
  cutout = box.notch_in(part) else return labels.place(wishes(box, part, face), face.field, gaps)

  // The letters only move if the notch is in their way.
  notch = face.flatten(cutout)
  usual = labels.place(wishes(box, part, face), face.field, gaps.filter(gap => gap != notch))
  if not usual.any(label => label.area.overlaps(notch)) { return usual }
  labels.place(wishes(box, part, Face { ..face, notch }), face.field, gaps)
}

fn wishes(box: Box, part: Part, face: Face) -> List<Wish> {
  claim result.size == box.parts().count(mate => box.joint(part, mate) is not none) + 1

  var all = List<Wish>(), own_letter = ""
  for index, mate in box.parts() {
    if mate == part { own_letter = lettering.letter(index) }
    joint = box.joint(part, mate) else continue
    all.push(Wish { text: lettering.letter(index), sites: face.sites_beside(joint) })
  }

  all.push(Wish { text: own_letter, is_framed: true, sites: face.own_sites() })
  all
}

// The marked side of a panel, as it's drawn.
data Face {
  panel: read Panel,
  view: View,
  field: Rect,          // What shows inside the box.
  bays: List<Span>,     // The stretches between upright seams, from left to right.
  notch: Rect? = none,  // A notch that the letters have to go round.
}

fn Face.new(panel: Panel, view: View, inside: Block) -> Face {
  field = view.flatten(panel, panel.blank.shared_with(inside))
  seams = panel.joints.filter_map(joint => {
    if joint.seam.along == view.down { some(view.flatten(panel, joint.seam.strip).x) } else { none }
  })

  Face { panel, view, field, bays: outline.subtract([field.x], seams.sorted_by(span => span.low)) }
}

fn Face.flatten(self, block: Block) -> Rect { @view.flatten(@panel, block) }

// The framed letter goes halfway up. It may also go beside a notch, or under it, to one side of the
// floor's letter.
fn Face.own_sites(self) -> List<Site> {
  level = @field.y.middle()

  // With its frame, it can't be taken for a divider's letter, so it may reach beyond its bay.
  usual = @sites_in(@bays, level).map(site => Site { ..site, room: @field.x })
  notch = @notch else return usual
  halves = @bays.flat_map(bay => [Span(bay.low, bay.middle()), Span(bay.middle(), bay.high)])
  under = @sites_in(halves, Span(notch.y.high, @field.y.high).middle())
  usual + @sites_beside_notch(level) + under
}

// A seam's letter keeps out of line with any other divider, where it could be taken for that one's.
// An upright seam's goes at its middle, or if that's a hole or a slot, on a finger that the panel
// keeps.
fn Face.sites_beside(self, joint: Joint) -> List<Site> {
  strip = @flatten(joint.seam.strip)
  middle = strip.middle()
  if joint.seam.along == @view.right {
    return @sites_in(@bays, middle.y) + @sites_beside_notch(middle.y)
  }

  var spots: List<Spot> = [middle]
  for index in 0..joint.seam.fingers.count {
    if joint.keeps(index) { spots.push(@flatten(joint.seam.finger(index)).middle()) }
  }

  room = room_beside(strip.x, @bays)
  spots.sorted_by(spot => (spot.y - middle.y).abs()).map(spot => Site { spot, room })
}

fn Face.sites_beside_notch(self, y: Int) -> List<Site> {
  notch = @notch else return []
  @sites_in(outline.subtract(@bays, [notch.x]), y)
}

// The middle of each stretch at some level, from the centre of the panel outward.
fn Face.sites_in(self, stretches: [Span], y: Int) -> List<Site> {
  sites = stretches.map(room => Site { spot: Spot { x: room.middle(), y }, room })
  sites.sorted_by(site => (site.spot.x - @field.x.middle()).abs())
}

// An edge's letter has the bay beside it. A divider's has as much on one side as on the other, so
// that it stays centred.
fn room_beside(seam: Span, bays: [Span]) -> Span {
  next = bays.partition_point(bay => bay.high <= seam.low)
  if next == 0 { return bays[next] }
  if next == bays.size { return bays[next - 1] }
  seam.inset(-min(bays[next - 1].length(), bays[next].length()))
}
