// Rectangles that share an area, and the room that's left among them.
import ./outline { Rect, Spot }
import ./space { Span }

pub data Shape { width: Int, height: Int } where width > 0, height > 0

// Something to place. The index says which it is.
pub data Item { index: Size, shape: Shape }

pub data Slot { item: Item, at: Spot, is_turned: Bool }

pub fn Slot.rect(self) -> Rect {
  Shape { width, height } = @item.shape
  (across, down) = if @is_turned { (height, width) } else { (width, height) }
  Rect { x: Span(@at.x, @at.x + across), y: Span(@at.y, @at.y + down) }
}

// A slot at the top left of a gap.
pub data Opening { slot: Slot, gap: Rect }

// The gaps are the largest empty rectangles. They overlap, so that no room is ever overlooked.
pub type Page { pub readonly area: Rect, pub readonly slots: List<Slot>, gaps: List<Rect> }

pub fn Page.new(area: Rect) -> Page { Page { area, slots: [], gaps: [area] } }

// The places for an item that are worth trying. There's one if it fits anywhere.
pub fn Page.openings(self, item: Item, may_turn: Bool) -> List<Opening> {
  var openings = List<Opening>()
  for gap in @gaps {
    upright = Slot { item, at: Spot { x: gap.x.low, y: gap.y.low }, is_turned: false }
    turned = Slot { ..upright, is_turned: true }
    if gap.encloses(upright.rect()) { openings.push(Opening { slot: upright, gap }) }
    if may_turn and gap.encloses(turned.rect()) { openings.push(Opening { slot: turned, gap }) }
  }

  openings
}

// The slot has to be free.
pub fn Page.add(edit self, slot: Slot) {
  @gaps = gaps_around(slot.rect(), @gaps)
  @slots.push(slot)
}

// Adds both items, or neither if there's no room for the two together.
pub fn Page.add_pair(edit self, a: Item, b: Item, may_turn: Bool) -> Bool {
  // If they fit, one is above the other or to its left, and can move to the top left of its gap.
  for (first, second) in [(a, b), (b, a)] {
    for opening in @openings(first, may_turn) {
      var trial = copy self
      trial.add(opening.slot)
      next = trial.openings(second, may_turn).first() else continue
      trial.add(next.slot)
      self = trial
      return true
    }
  }

  false
}

fn gaps_around(taken: Rect, gaps: [Rect]) -> List<Rect> {
  var left = gaps.filter(gap => gap.is_clear_of(taken))
  for gap in gaps {
    if gap.is_clear_of(taken) { continue }
    keep_largest(edit left, Rect { ..gap, x: Span(gap.x.low, taken.x.low) })
    keep_largest(edit left, Rect { ..gap, x: Span(taken.x.high, gap.x.high) })
    keep_largest(edit left, Rect { ..gap, y: Span(gap.y.low, taken.y.low) })
    keep_largest(edit left, Rect { ..gap, y: Span(taken.y.high, gap.y.high) })
  }

  left
}

// Adds a gap, and leaves out any that's empty or inside another.
fn keep_largest(edit gaps: List<Rect>, new: Rect) {
  if new.x.high <= new.x.low or new.y.high <= new.y.low { return }
  if gaps.any(gap => gap.encloses(new)) { return }
  gaps.retain(gap => not new.encloses(gap))
  gaps.push(new)
}
