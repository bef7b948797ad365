// Packs several copies of a set of items, on no more sheets than separate runs would take.
//
// It lays out the runs of 1, 2, 3 … copies, each on as many sheets as it would take by itself, and
// last the whole job. Any run may be made up of those before it.
import ./copying { Copies, repeated }
import ./packing { are_in_use, are_tight, times_placed }
import ./plane { Rect }
import ./sheet { Item, Sheet }
import ./splitting { Run, best_split, copy_count, is_split, sheet_count }

// The most copies in a run that's part of a larger job.
const longest_run = 12

// Each item has to fit on an empty sheet.
pub fn pack(items: [Item], copies: Copies, area: Rect, may_turn: Bool) -> List<Sheet> {
  claim are_in_use(result, area, may_turn) and are_tight(result, may_turn)
  claim every item: Item { times_placed(item, result) == copies * items.count_of(item) }
  claim every sheet in result {
    every slot in sheet.slots { items.has(slot.item) }
  }

  job = Job { items, copies, area, may_turn }
  if not may_turn { return whole_job(job.upright()) }
  if is_wide(area) { return whole_job(job.turning()) }

  // The search is always on the wide sheet, so the count is the same either way round.
  usual = packing.pack(repeated(items, copies), area, may_turn)
  wide = whole_job(Job { ..job, area: area.flipped() }.turning())
  if wide.size < usual.size { packing.flipped(wide) } else { usual }
}

pub proof fn turns_never_cost_a_sheet(items: [Item], copies: Copies, area: Rect) {
  claim if items.all(item => packing.fits(item, area, false)) {
    pack(items, copies, area, true).size <= pack(items, copies, area, false).size
  }
}

pub proof fn swapping_sides_saves_nothing(items: [Item], copies: Copies, area: Rect) {
  claim pack(items, copies, area, true).size == pack(items, copies, area.flipped(), true).size

  packing.swapping_sides_saves_nothing(repeated(items, copies), area)
}

// Both orders of a sheet's sides have to agree on which is the wide one, unless they're the same.
// The far edges tell, and the near ones settle a tie, which only unequal margins could need.
fn is_wide(area: Rect) -> Bool {
  if area.x.high != area.y.high { area.x.high > area.y.high } else { area.x.low >= area.y.low }
}

fn whole_job(runs: [Run]) -> List<Sheet> { runs[runs.size - 1].sheets }

data Job { items: List<Item>, copies: Copies, area: Rect, may_turn: Bool }

fn Job.fits(self) -> Bool { @items.all(item => packing.fits(item, @area, @may_turn)) }

// How many copies each run has. The last is the whole job.
fn Job.run_sizes(self) -> List<Copies> {
  var sizes = List.filled_by(min(@copies - 1, longest_run), index => Copies(index + 1))
  sizes.push(@copies)
  sizes
}

// Each run, with all its copies packed together.
fn Job.together(self) -> List<Run> {
  claim @are_runs(result)

  @run_sizes().map(copies => {
    Run { copies, sheets: packing.pack(repeated(@items, copies), @area, @may_turn) }
  })
}

// The runs of a job that allows no turns.
fn Job.upright(self) -> List<Run> { @with_joins(@together()) }

// The runs of one that does.
fn Job.turning(self) -> List<Run> {
  proved require @may_turn
  claim @are_runs(result) and beat_every_split(result, result.size)

  var runs = @together()

  // Runs without turns may join up on fewer sheets than those with them.
  along = Job { ..self, may_turn: false }
  across = Job { ..along, area: @area.flipped() }
  if along.fits() {
    for at, run in along.upright() { @keep_fewer(edit runs[at].sheets, run.sheets) }
  }

  if across.fits() {
    for at, run in across.upright() {
      @keep_fewer(edit runs[at].sheets, packing.flipped(run.sheets))
    }
  }

  @with_joins(runs)
}

// Makes each run up of those before it, where that saves a sheet.
fn Job.with_joins(self, take runs: List<Run>) -> List<Run> {
  proved require @are_runs(runs)
  claim @are_runs(result) and beat_every_split(result, result.size)
  claim result[result.size - 1].sheets.size <= (old runs)[result.size - 1].sheets.size

  for at in 1..runs.size {
    // The runs before this one are settled, so it's split into them as they'll stay.
    invariant @are_runs(runs) and beat_every_split(runs, at)
    invariant runs[runs.size - 1].sheets.size <= (old runs)[runs.size - 1].sheets.size

    draft = @joined(runs[..at], best_split(runs[..at], runs[at].copies))
    @keep_fewer(edit runs[at].sheets, draft)
  }

  runs
}

fn Job.joined(self, runs: [Run], split: [Size]) -> List<Sheet> {
  proved require every at in split {
    at < runs.size and @is_draft(runs[at].sheets, runs[at].copies)
  }

  claim @is_draft(result, copy_count(split, runs)) and result.size == sheet_count(split, runs)

  var sheets = List<Sheet>()
  for done, at in split {
    invariant @is_draft(sheets, copy_count(split[..done], runs))

    sheets.extend(runs[at].sheets)
  }

  sheets
}

// A layout stays as it is unless the draft saves a sheet.
fn Job.keep_fewer(self, edit best: List<Sheet>, draft: [Sheet]) {
  proved require are_in_use(draft, @area, @may_turn)

  if draft.size < best.size { best = packing.tightened(draft, @area, @may_turn, :snug) }
}

// Whether the sheets have this many copies of every item, though some may have room to move up.
spec fn Job.is_draft(self, sheets: [Sheet], copies: Int) -> Bool {
  are_in_use(sheets, @area, @may_turn)
    and every item: Item { times_placed(item, sheets) == copies * @items.count_of(item) }
}

// Whether these are finished layouts of 1, 2, 3 … copies, and then of the whole job.
spec fn Job.are_runs(self, runs: [Run]) -> Bool {
  runs.size == min(@copies, longest_run + 1) and every at, run in runs {
    run.copies == (if at == runs.size - 1 { Int(@copies) } else { at + 1 })
      and @is_draft(run.sheets, run.copies)
      and are_tight(run.sheets, @may_turn)
  }
}

// None of the first runs has more sheets than any split of it into the runs before it.
spec fn beat_every_split(runs: [Run], count: Int) -> Bool {
  count <= runs.size and every at in 1..count {
    every split: List<Size> {
      if is_split(split, runs[..at], runs[at].copies) {
        runs[at].sheets.size <= sheet_count(split, runs[..at])
      }
    }
  }
}
