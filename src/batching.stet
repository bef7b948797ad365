// Packs several copies of a set of items, on no more pages than separate runs would take.
//
// A job is packed in batches. First come the runs of 1, 2, 3 … copies, each on as many pages as it
// would take by itself, and last comes the whole job. Any batch may be made up of those before it.
import ./drawing { Copies }
import ./outline { Rect }
import ./packing { are_in_use, are_tight, times_placed }
import ./page { Item, Page }

const longest_run = 12

// Each item has to fit on an empty page.
pub fn pack(items: [Item], copies: Copies, area: Rect, may_turn: Bool) -> List<Page> {
  claim are_in_use(result, area, may_turn) and are_tight(result, may_turn)
  claim every item: Item { times_placed(item, result) == copies * items.count_of(item) }
  claim every page in result {
    every slot in page.slots { items.has(slot.item) }
  }

  job = Job { items, copies, area, may_turn }
  if not may_turn { return job.upright()[job.whole()] }
  if is_wide(area) { return job.turning()[job.whole()] }

  // The search is always on the wide page, so the count is the same either way round.
  usual = job.unsplit(job.whole())
  wide = Job { ..job, area: area.flipped() }.turning()[job.whole()]
  if wide.size < usual.size { packing.flipped(wide) } else { usual }
}

pub proof fn turns_never_cost_a_page(items: [Item], copies: Copies, area: Rect) {
  claim if items.all(item => packing.fits(item, area, false)) {
    pack(items, copies, area, true).size <= pack(items, copies, area, false).size
  }
}

pub proof fn swapping_sides_saves_nothing(items: [Item], copies: Copies, area: Rect) {
  claim pack(items, copies, area, true).size == pack(items, copies, area.flipped(), true).size

  packing.swapping_sides_saves_nothing(repeated(items, copies), area)
}

fn is_wide(area: Rect) -> Bool { (area.x.high, area.x.low) >= (area.y.high, area.y.low) }

data Job { items: List<Item>, copies: Copies, area: Rect, may_turn: Bool }

// The last batch.
fn Job.whole(self) -> Size { min(@copies - 1, longest_run) }

fn Job.copies_in(self, batch: Size) -> Size {
  if batch < longest_run { batch + 1 } else { @copies }
}

spec fn Job.is_draft(self, pages: [Page], copies: Int) -> Bool {
  are_in_use(pages, @area, @may_turn)
    and every item: Item { times_placed(item, pages) == copies * @items.count_of(item) }
}

spec fn Job.are_batches(self, batches: [List<Page>]) -> Bool {
  batches.size == @whole() + 1 and every at, pages in batches {
    @is_draft(pages, @copies_in(at)) and are_tight(pages, @may_turn)
  }
}

fn Job.upright(self) -> List<List<Page>> {
  claim @are_batches(result)

  var batches = List.filled_by(@whole() + 1, at => @unsplit(at))
  @try_splits(edit batches)
  batches
}

fn Job.turning(self) -> List<List<Page>> {
  proved require @may_turn
  claim @are_batches(result)

  var batches = List.filled_by(@whole() + 1, at => @unsplit(at))

  // Runs without turns may join up on fewer pages than those with them.
  along = Job { ..self, may_turn: false }
  across = Job { ..along, area: @area.flipped() }
  if along.fits() { @try_drafts(edit batches, along.upright()) }
  if across.fits() {
    @try_drafts(edit batches, across.upright().map(pages => packing.flipped(pages)))
  }

  @try_splits(edit batches)
  batches
}

fn Job.fits(self) -> Bool { @items.all(item => packing.fits(item, @area, @may_turn)) }

fn Job.unsplit(self, batch: Size) -> List<Page> {
  claim @is_draft(result, @copies_in(batch)) and are_tight(result, @may_turn)

  packing.pack(repeated(@items, @copies_in(batch)), @area, @may_turn)
}

fn repeated(items: [Item], copies: Size) -> List<Item> {
  claim every item: Item { result.count_of(item) == copies * items.count_of(item) }

  var all = List<Item>()
  for index, next in items {
    invariant every item: Item { all.count_of(item) == copies * items[..index].count_of(item) }

    all.grow_by(copies, next)
  }

  all
}

fn Job.try_drafts(self, edit batches: List<List<Page>>, drafts: [List<Page>]) {
  proved require @are_batches(batches) and drafts.size == batches.size
  proved require every at, draft in drafts { @is_draft(draft, @copies_in(at)) }
  claim @are_batches(batches)
  claim batches[@whole()].size <= min((old batches)[@whole()].size, drafts[@whole()].size)

  for at, draft in drafts {
    invariant @are_batches(batches) and batches[@whole()].size <= (old batches)[@whole()].size
    invariant every done in 0..at { batches[done].size <= drafts[done].size }

    @keep_fewer(edit batches, at, draft)
  }
}

fn Job.try_splits(self, edit batches: List<List<Page>>) {
  proved require @are_batches(batches)
  claim @are_batches(batches) and batches[@whole()].size <= (old batches)[@whole()].size

  for at in 1..@whole() + 1 {
    invariant @are_batches(batches) and batches[@whole()].size <= (old batches)[@whole()].size

    runs = batches[..at]
    draft = @joined(runs, best_split(runs, @copies_in(at)))
    @keep_fewer(edit batches, at, draft)
  }
}

// A batch stays as it is unless the draft saves a page.
fn Job.keep_fewer(self, edit batches: List<List<Page>>, at: Size, draft: [Page]) {
  proved require @are_batches(batches) and at <= @whole() and @is_draft(draft, @copies_in(at))
  claim @are_batches(batches) and batches[at].size <= draft.size
  claim every other, pages in batches {
    if other == at {
      pages.size <= (old batches)[at].size
    } else {
      pages.size == (old batches)[other].size
    }
  }

  if draft.size < batches[at].size {
    batches[at] = packing.tightened(draft, @area, @may_turn, :snug)
  }
}

// A split lists runs by their position, so the run at 0 has one copy.
spec fn is_split(split: [Size], run_count: Int, copies: Int) -> Bool {
  split.sum(run => run + 1) == copies and every run in split { run < run_count }
}

// The runs that make up the copies on the fewest pages.
fn best_split(runs: [List<Page>], copies: Size) -> List<Size> {
  claim is_split(result, runs.size, copies)

  var best: List<List<Size>> = [[]]
  for total in 1..copies + 1 {
    invariant best.size == total and every done, split in best { is_split(split, runs.size, done) }

    splits = List.filled_by(min(total, runs.size), run => best[total - run - 1] + [run])
    best.push(splits.min_by(split => split.sum(run => runs[run].size)) else panic("there's a run"))
  }

  best[copies]
}

fn Job.joined(self, runs: [List<Page>], split: [Size]) -> List<Page> {
  proved require every run in split { run < runs.size and @is_draft(runs[run], run + 1) }
  claim @is_draft(result, split.sum(run => run + 1))

  var pages = List<Page>()
  for done, run in split {
    invariant @is_draft(pages, split[..done].sum(other => other + 1))

    pages.extend(runs[run])
  }

  pages
}
