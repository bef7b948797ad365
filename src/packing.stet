// Shares rectangles out among few pages. No one way of doing that is always the best, so it tries
// several.
import ./outline { Rect }
import ./page { Item, Opening, Page, Shape, Slot }

pub fn fits(item: Item, area: Rect, may_turn: Bool) -> Bool {
  not Page(area).openings(item, may_turn).is_empty()
}

// Each item has to fit on an empty page.
pub fn pack(items: [Item], area: Rect, may_turn: Bool) -> List<Page> {
  pages = best_attempt(items, area, may_turn)
  if not may_turn or not items.all(item => fits(item, area, false)) { return pages }

  // A turn that looked good at the time can cost a page later, so also start from no turns at all.
  upright = tightened(best_attempt(items, area, false), area, true, :snug)
  if upright.size < pages.size { upright } else { pages }
}

// Which items go first.
type Order = largest | longest | broadest

// Which of a page's openings an item takes.
type Aim = top | left | snug

fn Order.rank(self, shape: Shape) -> (Int, Int) {
  (long, short) = (max(shape.width, shape.height), min(shape.width, shape.height))
  match self {
    :largest => (-long * short, -long)
    :longest => (-long, -short)
    :broadest => (-short, -long)
  }
}

fn Aim.rank(self, opening: Opening) -> (Int, Int) {
  Rect { x, y } = opening.slot.rect()
  (beside, below) = (opening.gap.x.high - x.high, opening.gap.y.high - y.high)
  match self {
    :top => (y.high, x.low)
    :left => (x.high, y.low)
    :snug => (min(beside, below), max(beside, below))
  }
}

fn Aim.choose(self, page: Page, item: Item, may_turn: Bool) -> Slot? {
  page.openings(item, may_turn).min_by(opening => @rank(opening))?.slot
}

fn best_attempt(items: [Item], area: Rect, may_turn: Bool) -> List<Page> {
  var best: List<Page>? = none
  for order in Order.all {
    sorted = items.sorted_by(item => order.rank(item.shape))
    for aim in Aim.all {
      pages = tightened(one_on_each(sorted, area, may_turn, aim), area, may_turn, aim)
      if best is none or (best is some(fewest) and pages.size < fewest.size) { best = pages }
    }
  }

  best else panic("there's been an attempt")
}

fn one_on_each(items: [Item], area: Rect, may_turn: Bool, aim: Aim) -> List<Page> {
  items.map(item => {
    var page = Page(area)
    page.add(aim.choose(page, item, may_turn) else panic("each item fits on an empty page"))
    page
  })
}

// Moves each item to the first page that has room for it, and drops the pages that end up empty.
fn tightened(draft: [Page], area: Rect, may_turn: Bool, aim: Aim) -> List<Page> {
  var pages = List<Page>()

  // Pages only get fuller, so those that had no room for a shape needn't be tried for it again.
  var full_pages = Map<Shape, Size>()
  for drafted in draft {
    var kept = Page(area)
    for slot in drafted.slots {
      edit full = full_pages.get_or_insert(slot.item.shape, 0)
      if not place(slot.item, edit pages, edit full, may_turn, aim) { kept.add(slot) }
    }

    if not kept.slots.is_empty() { pages.push(kept) }
  }

  pages
}

// Adds an item to the first page that has room. `full` counts the pages before that one.
fn place(item: Item, edit pages: List<Page>, edit full: Size, may_turn: Bool, aim: Aim) -> Bool {
  while full < pages.size {
    if aim.choose(pages[full], item, may_turn) is some(slot) {
      pages[full].add(slot)
      return true
    }

    full += 1
  }

  false
}
