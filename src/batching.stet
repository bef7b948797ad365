// Packs several copies of a set of items, on no more sheets than separate runs would take.
//
// A job is packed in batches. First come the runs of 1, 2, 3 … copies, each on as many sheets as it
// would take by itself, and last comes the whole job. Any batch may be made up of those before it.
import ./copying { Copies, repeated }
import ./packing { are_in_use, are_tight, times_placed }
import ./plane { Rect }
import ./sheet { Item, Sheet }

const longest_run = 12

// Each item has to fit on an empty sheet.
pub fn pack(items: [Item], copies: Copies, area: Rect, may_turn: Bool) -> List<Sheet> {
  claim are_in_use(result, area, may_turn) and are_tight(result, may_turn)
  claim every item: Item { times_placed(item, result) == copies * items.count_of(item) }
  claim every sheet in result {
    every slot in sheet.slots { items.has(slot.item) }
  }

  job = Job { items, copies, area, may_turn }
  if not may_turn { return job.upright()[job.whole()] }
  if is_wide(area) { return job.turning()[job.whole()] }

  // The search is always on the wide sheet, so the count is the same either way round.
  usual = job.unsplit(job.whole())
  wide = Job { ..job, area: area.flipped() }.turning()[job.whole()]
  if wide.size < usual.size { packing.flipped(wide) } else { usual }
}

pub proof fn turns_never_cost_a_sheet(items: [Item], copies: Copies, area: Rect) {
  claim if items.all(item => packing.fits(item, area, false)) {
    pack(items, copies, area, true).size <= pack(items, copies, area, false).size
  }
}

pub proof fn swapping_sides_saves_nothing(items: [Item], copies: Copies, area: Rect) {
  claim pack(items, copies, area, true).size == pack(items, copies, area.flipped(), true).size

  packing.swapping_sides_saves_nothing(repeated(items, copies), area)
}

fn is_wide(area: Rect) -> Bool { (area.x.high, area.x.low) >= (area.y.high, area.y.low) }

data Job { items: List<Item>, copies: Copies, area: Rect, may_turn: Bool }

// The last batch.
fn Job.whole(self) -> Size { min(@copies - 1, longest_run) }

fn Job.copies_in(self, batch: Size) -> Size {
  if batch < longest_run { batch + 1 } else { @copies }
}

spec fn Job.is_draft(self, sheets: [Sheet], copies: Int) -> Bool {
  are_in_use(sheets, @area, @may_turn)
    and every item: Item { times_placed(item, sheets) == copies * @items.count_of(item) }
}

spec fn Job.are_batches(self, batches: [List<Sheet>]) -> Bool {
  batches.size == @whole() + 1 and every at, sheets in batches {
    @is_draft(sheets, @copies_in(at)) and are_tight(sheets, @may_turn)
  }
}

// None of the first batches has more sheets than any split of it into the runs before it.
spec fn Job.beat_every_split(self, batches: [List<Sheet>], count: Int) -> Bool {
  count <= batches.size and every at in 1..count {
    every split: List<Size> {
      if is_split(split, at, @copies_in(at)) {
        batches[at].size <= sheet_count(split, batches[..at])
      }
    }
  }
}

// The batches of a job that allows no turns.
fn Job.upright(self) -> List<List<Sheet>> {
  claim @are_batches(result) and @beat_every_split(result, result.size)

  var batches = List.filled_by(@whole() + 1, at => @unsplit(at))
  @try_splits(edit batches)
  batches
}

// The batches of one that does.
fn Job.turning(self) -> List<List<Sheet>> {
  proved require @may_turn
  claim @are_batches(result) and @beat_every_split(result, result.size)

  var batches = List.filled_by(@whole() + 1, at => @unsplit(at))

  // Runs without turns may join up on fewer sheets than those with them.
  along = Job { ..self, may_turn: false }
  across = Job { ..along, area: @area.flipped() }
  if along.fits() { @try_drafts(edit batches, along.upright()) }
  if across.fits() {
    @try_drafts(edit batches, across.upright().map(sheets => packing.flipped(sheets)))
  }

  @try_splits(edit batches)
  batches
}

fn Job.fits(self) -> Bool { @items.all(item => packing.fits(item, @area, @may_turn)) }

fn Job.unsplit(self, batch: Size) -> List<Sheet> {
  claim @is_draft(result, @copies_in(batch)) and are_tight(result, @may_turn)

  packing.pack(repeated(@items, @copies_in(batch)), @area, @may_turn)
}

fn Job.try_drafts(self, edit batches: List<List<Sheet>>, drafts: [List<Sheet>]) {
  proved require @are_batches(batches) and drafts.size == batches.size
  proved require every at, draft in drafts { @is_draft(draft, @copies_in(at)) }
  claim @are_batches(batches)
  claim batches[@whole()].size <= min((old batches)[@whole()].size, drafts[@whole()].size)

  for at, draft in drafts {
    invariant @are_batches(batches) and batches[@whole()].size <= (old batches)[@whole()].size

    @keep_fewer(edit batches, at, draft)
  }
}

fn Job.try_splits(self, edit batches: List<List<Sheet>>) {
  proved require @are_batches(batches)
  claim @are_batches(batches) and batches[@whole()].size <= (old batches)[@whole()].size
  claim @beat_every_split(batches, batches.size)

  for at in 1..@whole() + 1 {
    // The runs before this one are settled, so it's split into them as they'll stay.
    invariant @beat_every_split(batches, at)
    invariant @are_batches(batches) and batches[@whole()].size <= (old batches)[@whole()].size

    runs = batches[..at]
    draft = @joined(runs, best_split(runs, @copies_in(at)))
    @keep_fewer(edit batches, at, draft)
  }
}

// A batch stays as it is unless the draft saves a sheet.
fn Job.keep_fewer(self, edit batches: List<List<Sheet>>, at: Size, draft: [Sheet]) {
  proved require @are_batches(batches) and at <= @whole() and @is_draft(draft, @copies_in(at))
  claim @are_batches(batches) and batches[at].size <= draft.size
  claim every other, sheets in batches {
    if other == at {
      sheets.size <= (old batches)[at].size
    } else {
      identical(sheets, (old batches)[other])
    }
  }

  if draft.size < batches[at].size {
    batches[at] = packing.tightened(draft, @area, @may_turn, :snug)
  }
}

// A split lists runs by their position, so the run at 0 has one copy.
spec fn is_split(split: [Size], run_count: Int, copies: Int) -> Bool {
  split.sum(run => run + 1) == copies and every run in split { run < run_count }
}

spec fn sheet_count(split: [Size], runs: [List<Sheet>]) -> Int {
  split.sum(run => if run < runs.size { runs[run].size } else { 0 })
}

spec fn is_best(split: [Size], runs: [List<Sheet>], copies: Int) -> Bool {
  is_split(split, runs.size, copies) and every other: List<Size> {
    if is_split(other, runs.size, copies) { sheet_count(split, runs) <= sheet_count(other, runs) }
  }
}

// The runs that make up the copies on the fewest sheets.
fn best_split(runs: [List<Sheet>], copies: Size) -> List<Size> {
  claim is_best(result, runs, copies)

  // The best split of each smaller number of copies, and how many sheets it takes.
  var best: List<List<Size>> = [[]], fewest: List<Int> = [0]
  for total in 1..copies + 1 {
    invariant best.size == total and fewest.size == total
    invariant every done, split in best {
      is_best(split, runs, done) and fewest[done] == sheet_count(split, runs)
    }

    // How many sheets it takes to end with each run.
    counts = List.filled_by(min(total, runs.size), run => fewest[total - run - 1] + runs[run].size)
    last = counts.find_min_by(count => count) else panic("there's a run of one copy")
    prove every other: List<Size> {
      if is_split(other, runs.size, total) { counts[last] <= sheet_count(other, runs) }
    } by {
      ends_with_a_run(other, runs, total)
    }

    best.push(best[total - last - 1] + [last])
    fewest.push(counts[last])
  }

  best[copies]
}

// Any split is one of fewer copies, and one more run.
proof fn ends_with_a_run(split: [Size], runs: [List<Sheet>], copies: Int) {
  claim if copies > 0 and is_split(split, runs.size, copies) {
    split.size > 0 and {
      (rest, run) = (split[..split.size - 1], split[split.size - 1])
      run < copies
        and is_split(rest, runs.size, copies - run - 1)
        and sheet_count(split, runs) == sheet_count(rest, runs) + runs[run].size
    }
  }
}

fn Job.joined(self, runs: [List<Sheet>], split: [Size]) -> List<Sheet> {
  proved require every run in split { run < runs.size and @is_draft(runs[run], run + 1) }
  claim @is_draft(result, split.sum(run => run + 1)) and result.size == sheet_count(split, runs)

  var sheets = List<Sheet>()
  for done, run in split {
    invariant @is_draft(sheets, split[..done].sum(other => other + 1))

    sheets.extend(runs[run])
  }

  sheets
}
