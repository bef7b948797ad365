// A sheet of material as the packer sees it: the rectangles on it, and the room that's left.
import ./plane { Rect }
import ./space { Span }

pub data Shape { width: Size, height: Size } where width > 0, height > 0

// Something to place. The index says which it is.
pub data Item { index: Size, shape: Shape }

pub data Slot { item: Item, left: Size, top: Size, is_turned: Bool }

pub fn Slot.rect(self) -> Rect {
  Shape { width, height } = @item.shape
  (across, down) = if @is_turned { (height, width) } else { (width, height) }
  Rect { x: Span(@left, @left + across), y: Span(@top, @top + down) }
}

// The same item in the flipped rectangle. It gets there by a turn, and is never mirrored.
pub fn Slot.flipped(self) -> Slot {
  Slot { item: @item, left: @top, top: @left, is_turned: not @is_turned }
}

// A slot at the top left of a gap.
pub data Opening { slot: Slot, gap: Rect }

// The gaps are the largest empty rectangles. They overlap, so that no room is ever overlooked.
pub type Sheet { pub readonly area: Rect, pub readonly slots: List<Slot>, gaps: List<Rect> }
  claim every later, slot in @slots {
    @area.encloses(slot.rect())
      and every earlier in 0..later { slot.rect().is_clear_of(@slots[earlier].rect()) }
  }

  claim every rect: Rect {
    if has_area(rect) { is_in_any(rect, @gaps) == @is_free(rect) }
  }

spec fn has_area(rect: Rect) -> Bool { rect.x.low < rect.x.high and rect.y.low < rect.y.high }

spec fn is_in_any(rect: Rect, gaps: [Rect]) -> Bool {
  any gap in gaps { gap.encloses(rect) }
}

pub spec fn Sheet.is_free(self, rect: Rect) -> Bool {
  @area.encloses(rect) and every slot in @slots { rect.is_clear_of(slot.rect()) }
}

pub spec fn Shape.fills(self, rect: Rect, may_turn: Bool) -> Bool {
  (across, down) = (rect.x.high - rect.x.low, rect.y.high - rect.y.low)
  (across == @width and down == @height) or (may_turn and across == @height and down == @width)
}

// Whether there's nowhere at all to put a shape.
pub spec fn Sheet.is_full_for(self, shape: Shape, may_turn: Bool) -> Bool {
  every rect: Rect {
    if shape.fills(rect, may_turn) { not @is_free(rect) }
  }
}

pub spec fn Sheet.accepts(self, slot: Slot, item: Item, may_turn: Bool) -> Bool {
  slot.item == item and (may_turn or not slot.is_turned) and @is_free(slot.rect())
}

pub fn Sheet.new(area: Rect) -> Sheet { Sheet { area, slots: [], gaps: [area] } }

// The places for an item that are worth trying. There's one if it fits anywhere.
pub fn Sheet.openings(self, item: Item, may_turn: Bool) -> List<Opening> {
  claim every opening in result { @accepts(opening.slot, item, may_turn) }
  claim if result.is_empty() { @is_full_for(item.shape, may_turn) }

  var openings = List<Opening>()
  for index, gap in @gaps {
    invariant if openings.is_empty() {
      every rect: Rect {
        every tried in 0..index {
          not (item.shape.fills(rect, may_turn) and @gaps[tried].encloses(rect))
        }
      }
    }

    upright = Slot { item, left: gap.x.low, top: gap.y.low, is_turned: false }
    turned = Slot { ..upright, is_turned: true }
    if gap.encloses(upright.rect()) { openings.push(Opening { slot: upright, gap }) }
    if may_turn and gap.encloses(turned.rect()) { openings.push(Opening { slot: turned, gap }) }
  }

  openings
}

pub fn Sheet.add(edit self, slot: Slot) {
  proved require @is_free(slot.rect())
  claim @slots == old @slots + [slot] and @area == old @area
  claim every shape: Shape {
    every may_turn: Bool {
      if (old self).is_full_for(shape, may_turn) { @is_full_for(shape, may_turn) }
    }
  }

  @gaps = gaps_around(slot.rect(), @gaps)
  @slots.push(slot)
}

// The same layout, on a sheet whose sides are swapped.
pub fn Sheet.flipped(self) -> Sheet {
  claim result.area == @area.flipped() and result.slots == @slots.map(slot => slot.flipped())
  claim every shape: Shape {
    if @is_full_for(shape, true) { result.is_full_for(shape, true) }
  }

  slots = @slots.map(slot => slot.flipped())
  gaps = @gaps.map(gap => gap.flipped())
  prove every rect: Rect { is_in_any(rect, gaps) == is_in_any(rect.flipped(), @gaps) }

  Sheet { area: @area.flipped(), slots, gaps }
}

// A slot for each item, in either order, or none if there's no room for the two together.
pub fn Sheet.room_for_pair(self, pair: [Item; 2], may_turn: Bool) -> [Slot; 2]? {
  claim if result is some(slots) {
    slots[1].rect().is_clear_of(slots[0].rect())
      and ((@accepts(slots[0], pair[0], may_turn) and @accepts(slots[1], pair[1], may_turn))
        or (@accepts(slots[0], pair[1], may_turn) and @accepts(slots[1], pair[0], may_turn)))
  }

  // If they fit, one is above the other or to its left, and can move to the top left of its gap.
  for (first, second) in [(pair[0], pair[1]), (pair[1], pair[0])] {
    for opening in @openings(first, may_turn) {
      var trial = copy self
      trial.add(opening.slot)
      next = trial.openings(second, may_turn).first() else continue
      return some([opening.slot, next.slot])
    }
  }

  none
}

fn gaps_around(taken: Rect, gaps: [Rect]) -> List<Rect> {
  claim every rect: Rect {
    if has_area(rect) {
      is_in_any(rect, result) == (is_in_any(rect, gaps) and rect.is_clear_of(taken))
    }
  }

  var left = gaps.filter(gap => gap.is_clear_of(taken))
  for index, gap in gaps {
    invariant every rect: Rect {
      if has_area(rect) and is_in_any(rect, left) {
        is_in_any(rect, gaps) and rect.is_clear_of(taken)
      }
    }

    invariant every rect: Rect {
      every at, other in gaps {
        is_done = at < index or other.is_clear_of(taken)
        if is_done and has_area(rect) and other.encloses(rect) and rect.is_clear_of(taken) {
          is_in_any(rect, left)
        }
      }
    }

    if gap.is_clear_of(taken) { continue }
    keep_largest(edit left, Rect { ..gap, x: Span(gap.x.low, taken.x.low) })
    keep_largest(edit left, Rect { ..gap, x: Span(taken.x.high, gap.x.high) })
    keep_largest(edit left, Rect { ..gap, y: Span(gap.y.low, taken.y.low) })
    keep_largest(edit left, Rect { ..gap, y: Span(taken.y.high, gap.y.high) })
  }

  left
}

// Adds a gap, and leaves out any that's empty or inside another.
fn keep_largest(edit gaps: List<Rect>, new: Rect) {
  claim every rect: Rect {
    if has_area(rect) {
      is_in_any(rect, gaps) == (is_in_any(rect, old gaps) or new.encloses(rect))
    }
  }

  if new.x.high <= new.x.low or new.y.high <= new.y.low { return }
  if gaps.any(gap => gap.encloses(new)) { return }
  gaps.retain(gap => not new.encloses(gap))
  gaps.push(new)
}
