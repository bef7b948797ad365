// Shares rectangles out among few pages. No one way of doing that is always the best, so it tries
// several.
import ./page { Item, Opening, Page, Shape, Slot }
import ./plane { Rect }

pub fn fits(item: Item, area: Rect, may_turn: Bool) -> Bool {
  Shape { width, height } = item.shape
  (across, down) = (area.x.length(), area.y.length())
  (width <= across and height <= down) or (may_turn and height <= across and width <= down)
}

// How many times an item has been placed.
pub spec fn times_placed(item: Item, pages: [Page]) -> Int {
  pages.sum(page => page.slots.count(slot => slot.item == item))
}

// Each page has this area and something on it, turned only if that's allowed.
pub spec fn are_in_use(pages: [Page], area: Rect, may_turn: Bool) -> Bool {
  every page in pages {
    page.area == area
      and page.slots.size > 0
      and every slot in page.slots { may_turn or not slot.is_turned }
  }
}

// No item is on a later page while an earlier one has room for it.
pub spec fn are_tight(pages: [Page], may_turn: Bool) -> Bool {
  every later, page in pages {
    every slot in page.slots { are_full_for(pages, later, slot.item.shape, may_turn) }
  }
}

spec fn are_full_for(pages: [Page], count: Int, shape: Shape, may_turn: Bool) -> Bool {
  count <= pages.size and every number in 0..count { pages[number].is_full_for(shape, may_turn) }
}

spec fn is_packing(pages: [Page], items: [Item], area: Rect, may_turn: Bool) -> Bool {
  are_in_use(pages, area, may_turn)
    and are_tight(pages, may_turn)
    and every item: Item { times_placed(item, pages) == items.count_of(item) }
}

// Each item has to fit on an empty page.
pub fn pack(items: [Item], area: Rect, may_turn: Bool) -> List<Page> {
  claim is_packing(result, items, area, may_turn)
  claim every page in result {
    every slot in page.slots { items.has(slot.item) }
  }

  pages = pack_as_given(items, area, may_turn)
  if not may_turn { return pages }

  // If items may turn, a layout for the page's sides the other way round serves just as well.
  other = pack_as_given(items, area.flipped(), true)
  if other.size < pages.size { flipped(other) } else { pages }
}

pub fn flipped(pages: [Page]) -> List<Page> {
  claim every area: Rect {
    if are_in_use(pages, area, true) { are_in_use(result, area.flipped(), true) }
  }

  claim if are_tight(pages, true) { are_tight(result, true) }
  claim every item: Item { times_placed(item, result) == times_placed(item, pages) }
  claim result.size == pages.size

  pages.map(page => page.flipped())
}

fn pack_as_given(items: [Item], area: Rect, may_turn: Bool) -> List<Page> {
  claim is_packing(result, items, area, may_turn)

  pages = best_attempt(items, area, may_turn)
  if not may_turn or not items.all(item => fits(item, area, false)) { return pages }

  // A turn that looked good at the time can cost a page later, so also start from no turns at all.
  upright = tightened(best_attempt(items, area, false), area, true, :snug)
  if upright.size < pages.size { upright } else { pages }
}

pub proof fn turns_never_cost_a_page(items: [Item], area: Rect) {
  claim if items.all(item => fits(item, area, false)) {
    pack(items, area, true).size <= pack(items, area, false).size
  }
}

pub proof fn swapping_sides_saves_nothing(items: [Item], area: Rect) {
  claim pack(items, area, true).size == pack(items, area.flipped(), true).size
}

// Which items go first.
type Order = largest | longest | broadest

// Which of a page's openings an item takes.
pub type Aim = top | left | snug

fn Order.rank(self, shape: Shape) -> (Int, Int) {
  (long, short) = (max(shape.width, shape.height), min(shape.width, shape.height))
  match self {
    :largest => (-long * short, -long)
    :longest => (-long, -short)
    :broadest => (-short, -long)
  }
}

fn Aim.rank(self, opening: Opening) -> (Int, Int) {
  Rect { x, y } = opening.slot.rect()
  (beside, below) = (opening.gap.x.high - x.high, opening.gap.y.high - y.high)
  match self {
    :top => (y.high, x.low)
    :left => (x.high, y.low)
    :snug => (min(beside, below), max(beside, below))
  }
}

fn Aim.choose(self, page: Page, item: Item, may_turn: Bool) -> Slot? {
  claim if result is some(slot) {
    page.accepts(slot, item, may_turn)
  } else {
    page.is_full_for(item.shape, may_turn)
  }

  page.openings(item, may_turn).min_by(opening => @rank(opening))?.slot
}

fn best_attempt(items: [Item], area: Rect, may_turn: Bool) -> List<Page> {
  claim is_packing(result, items, area, may_turn)

  var best: List<Page>? = none
  for order in Order.all {
    sorted = items.sorted_by(item => order.rank(item.shape))
    for aim in Aim.all {
      pages = tightened(one_on_each(sorted, area, may_turn, aim), area, may_turn, aim)
      if pages.size <= 1 { return pages }  // Nothing could beat that.
      if best is none or (best is some(fewest) and pages.size < fewest.size) { best = pages }
    }
  }

  best else panic("there's been an attempt")
}

fn one_on_each(items: [Item], area: Rect, may_turn: Bool, aim: Aim) -> List<Page> {
  claim are_in_use(result, area, may_turn)
  claim every item: Item { times_placed(item, result) == items.count_of(item) }

  var pages = List<Page>()
  for item in items {
    // Each page so far has had its item.
    invariant are_in_use(pages, area, may_turn)

    var page = Page(area)
    page.add(aim.choose(page, item, may_turn) else panic("each item fits on an empty page"))
    pages.push(page)
  }

  pages
}

// Moves each item to the first page that has room for it, and drops the pages that end up empty.
pub fn tightened(draft: [Page], area: Rect, may_turn: Bool, aim: Aim) -> List<Page> {
  proved require are_in_use(draft, area, may_turn)
  claim are_in_use(result, area, may_turn) and are_tight(result, may_turn)
  claim every item: Item { times_placed(item, result) == times_placed(item, draft) }
  claim result.size <= draft.size

  var pages = List<Page>()

  // Pages only get fuller, so those that had no room for a shape needn't be tried for it again.
  var full_pages = Map<Shape, Size>()
  for number, drafted in draft {
    // What's remembered of each shape stays true from page to page.
    invariant every shape, full in full_pages { are_full_for(pages, full, shape, may_turn) }

    var kept = Page(area)
    for index, slot in drafted.slots {
      invariant are_in_use(pages, area, may_turn) and are_tight(pages, may_turn)

      // Pages that had no room for a shape still have none.
      invariant every shape, full in full_pages { are_full_for(pages, full, shape, may_turn) }
      invariant every other in kept.slots {
        (may_turn or not other.is_turned)
          and are_full_for(pages, pages.size, other.item.shape, may_turn)
          and every later in index..drafted.slots.size {
            drafted.slots[later].rect().is_clear_of(other.rect())
          }
      }

      // Each item so far has either moved to an earlier page or stayed on this one.
      invariant every item: Item {
        times_placed(item, pages) + kept.slots.count(other => other.item == item)
          == times_placed(item, draft[..number])
            + drafted.slots[..index].count(other => other.item == item)
      }

      var full = full_pages.get(slot.item.shape) else 0
      if not place(slot.item, edit pages, edit full, may_turn, aim) { kept.add(slot) }
      full_pages[slot.item.shape] = full
    }

    if not kept.slots.is_empty() { pages.push(kept) }
  }

  pages
}

// Adds an item to the first page that has room. `full` counts the pages before that one.
fn place(item: Item, edit pages: List<Page>, edit full: Size, may_turn: Bool, aim: Aim) -> Bool {
  proved require are_full_for(pages, full, item.shape, may_turn)
  claim are_full_for(pages, full, item.shape, may_turn) and pages.size == old pages.size
  claim if not result { full == pages.size and identical(pages, old pages) }
  claim every area: Rect {
    if are_in_use(old pages, area, may_turn) { are_in_use(pages, area, may_turn) }
  }

  claim if are_tight(old pages, may_turn) { are_tight(pages, may_turn) }
  claim every shape: Shape {
    every count: Int {
      if are_full_for(old pages, count, shape, may_turn) {
        are_full_for(pages, count, shape, may_turn)
      }
    }
  }

  claim every other: Item {
    times_placed(other, pages)
      == times_placed(other, old pages) + if result and other == item { 1 } else { 0 }
  }

  while full < pages.size {
    invariant identical(pages, old pages) and are_full_for(pages, full, item.shape, may_turn)

    if aim.choose(pages[full], item, may_turn) is some(slot) {
      pages[full].add(slot)
      return true
    }

    full += 1
  }

  false
}
