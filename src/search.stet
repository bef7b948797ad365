// The search for a layout that takes few sheets.
//
// Packing is greedy, so a turn that looked good at the time can cost a sheet later, and so can the
// order of the sheet's sides, or packing many copies at once. Nobody should be able to save a sheet
// by typing the job differently, so these are all tried, in this order:
//
// 1. All the copies together, on the sheet as it was typed: with turns, and then without.
// 2. The same, with the sheet's sides swapped.
// 3. What --keep-grain would give, which may be joined from smaller runs: on the wide sheet, and
//    then on the tall one.
// 4. Smaller runs, joined up.
//
// A later layout only replaces an earlier one if it saves a sheet, so the first wins a tie. If no
// turns are allowed, there's just 1 and 4. The smaller runs are laid out by this same search, so it
// works on a list of them: 1, 2, 3 … copies, and last the whole job.
import ./copying { Copies, repeated }
import ./packing { are_in_use, are_tight, times_placed }
import ./plane { Rect }
import ./sheet { Item, Sheet }
import ./splitting { Run, best_split, copy_count, is_split, sheet_count }

// The most copies in a run that's part of a larger job.
const longest_run = 12

// Each item has to fit on an empty sheet.
pub fn pack(items: [Item], copies: Copies, area: Rect, may_turn: Bool) -> List<Sheet> {
  claim are_in_use(result, area, may_turn) and are_tight(result, may_turn)
  claim every item: Item { times_placed(item, result) == copies * items.count_of(item) }
  claim every sheet in result {
    every slot in sheet.slots { items.has(slot.item) }
  }

  job = Job { items, copies, area, may_turn }
  if not may_turn { return whole_job(job.with_joins(job.together())) }

  swapped = job.swapped()
  (as_typed, as_swapped) = (job.trials(), swapped.trials())
  if is_wide(area) { return whole_job(job.best_runs(as_typed, as_swapped)) }

  // Drafts may tighten differently on a tall sheet. So the choice is always made for the wide one,
  // and the count is the same either way round. The sheet as it was typed still wins a tie.
  wide = whole_job(swapped.best_runs(as_swapped, as_typed))
  var best = as_typed[as_typed.size - 1].together
  keep_fewer(edit best, packing.flipped(wide))
  best
}

pub proof fn turns_never_cost_a_sheet(items: [Item], copies: Copies, area: Rect) {
  claim if items.all(item => packing.fits(item, area, false)) {
    pack(items, copies, area, true).size <= pack(items, copies, area, false).size
  }
}

pub proof fn swapping_sides_saves_nothing(items: [Item], copies: Copies, area: Rect) {
  claim pack(items, copies, area, true).size == pack(items, copies, area.flipped(), true).size
}

// Both orders of a sheet's sides have to agree on which is the wide one, unless they're the same.
// The far edges tell, and the near ones settle a tie, which only unequal margins could need.
fn is_wide(area: Rect) -> Bool {
  if area.x.high != area.y.high { area.x.high > area.y.high } else { area.x.low >= area.y.low }
}

fn whole_job(runs: [Run]) -> List<Sheet> { runs[runs.size - 1].sheets }

data Job { items: List<Item>, copies: Copies, area: Rect, may_turn: Bool }

fn Job.swapped(self) -> Job { Job { ..self, area: @area.flipped() } }

fn Job.unturned(self) -> Job { Job { ..self, may_turn: false } }

fn Job.fits(self) -> Bool { @items.all(item => packing.fits(item, @area, @may_turn)) }

// How many copies each run has. The last is the whole job.
fn Job.run_sizes(self) -> List<Copies> {
  var sizes = List.filled_by(min(@copies - 1, longest_run), index => Copies(index + 1))
  sizes.push(@copies)
  sizes
}

// Each run, with all its copies packed together.
fn Job.together(self) -> List<Run> {
  claim @are_runs(result)

  @run_sizes().map(copies => {
    Run { copies, sheets: packing.pack(repeated(copy @items, copies), @area, @may_turn) }
  })
}

// What one order of the sheet's sides gives for a run, with turns and without.
data Trial {
  copies: Copies,
  together: List<Sheet>,  // The best with all the copies packed together.
  upright: List<Sheet>?,  // What --keep-grain would give, if every item fits without a turn.
}

fn Job.trials(self) -> List<Trial> {
  proved require @may_turn
  claim @are_trials(result)

  turning = @together()
  unturned = @unturned()
  if not unturned.fits() {
    return turning.map(run => Trial { copies: run.copies, together: run.sheets, upright: none })
  }

  plain = unturned.together()
  upright = unturned.with_joins(plain)
  List.filled_by(turning.size, at => {
    var together = turning[at].sheets
    keep_fewer(edit together, @tightened(plain[at].sheets))
    Trial { copies: turning[at].copies, together, upright: upright[at].sheets }
  })
}

// Chooses among the trials on this job's sheet, and those with its sides swapped.
fn Job.best_runs(self, own: [Trial], swapped: [Trial]) -> List<Run> {
  proved require @may_turn and @are_trials(own) and @swapped().are_trials(swapped)
  claim @are_runs(result) and beat_every_split(result, result.size)

  spec last = result.size - 1
  claim matches_or_beats(result[last], own[last]) and matches_or_beats(result[last], swapped[last])

  @with_joins(List.filled_by(own.size, at => @best_of(own[at], swapped[at])))
}

fn Job.best_of(self, own: Trial, swapped: Trial) -> Run {
  proved require @may_turn and own.copies == swapped.copies
  proved require @is_trial(own) and @swapped().is_trial(swapped)
  claim result.copies == own.copies and @is_layout(result.sheets, own.copies)
  claim matches_or_beats(result, own) and matches_or_beats(result, swapped)

  var sheets = own.together
  keep_fewer(edit sheets, packing.flipped(swapped.together))
  if own.upright is some(draft) { @try_draft(edit sheets, draft) }
  if swapped.upright is some(draft) { @try_draft(edit sheets, packing.flipped(draft)) }
  Run { copies: own.copies, sheets }
}

// Makes each run up of those before it, where that saves a sheet.
fn Job.with_joins(self, take runs: List<Run>) -> List<Run> {
  proved require @are_runs(runs)
  claim @are_runs(result) and beat_every_split(result, result.size)
  claim result[result.size - 1].sheets.size <= (old runs)[result.size - 1].sheets.size

  for at in 1..runs.size {
    // The runs before this one are settled, so it's split into them as they'll stay.
    invariant @are_runs(runs) and beat_every_split(runs, at)

    draft = @joined(runs[..at], best_split(runs[..at], runs[at].copies))
    @try_draft(edit runs[at].sheets, draft)
  }

  runs
}

fn Job.joined(self, runs: [Run], split: [Size]) -> List<Sheet> {
  proved require every at in split {
    at < runs.size and @is_draft(runs[at].sheets, runs[at].copies)
  }

  claim @is_draft(result, copy_count(split, runs)) and result.size == sheet_count(split, runs)

  var sheets = List<Sheet>()
  for done, at in split {
    invariant @is_draft(sheets, copy_count(split[..done], runs))

    sheets.extend(runs[at].sheets)
  }

  sheets
}

// A layout stays as it is unless the other saves a sheet.
fn keep_fewer(edit best: List<Sheet>, take other: List<Sheet>) {
  if other.size < best.size { best = other }
}

// The same choice, for a draft whose items may have room on earlier sheets. It's counted as it is,
// and only tightened if it wins.
fn Job.try_draft(self, edit best: List<Sheet>, draft: [Sheet]) {
  proved require are_in_use(draft, @area, @may_turn)

  if draft.size < best.size { best = @tightened(draft) }
}

fn Job.tightened(self, draft: [Sheet]) -> List<Sheet> {
  proved require are_in_use(draft, @area, @may_turn)

  packing.tightened(draft, @area, @may_turn, :snug)
}

// Whether the sheets have this many copies of every item, though some may have room to move up.
spec fn Job.is_draft(self, sheets: [Sheet], copies: Int) -> Bool {
  are_in_use(sheets, @area, @may_turn)
    and every item: Item { times_placed(item, sheets) == copies * @items.count_of(item) }
}

spec fn Job.is_layout(self, sheets: [Sheet], copies: Int) -> Bool {
  @is_draft(sheets, copies) and are_tight(sheets, @may_turn)
}

// Whether these are the numbers of copies to lay out: 1, 2, 3 …, and then the whole job's.
spec fn Job.are_run_sizes(self, sizes: [Copies]) -> Bool {
  sizes.size == min(@copies, longest_run + 1) and every at, size in sizes {
    size == if at == sizes.size - 1 { Int(@copies) } else { at + 1 }
  }
}

spec fn Job.are_runs(self, runs: [Run]) -> Bool {
  @are_run_sizes(runs.map(run => run.copies))
    and every run in runs { @is_layout(run.sheets, run.copies) }
}

spec fn Job.are_trials(self, trials: [Trial]) -> Bool {
  @are_run_sizes(trials.map(trial => trial.copies)) and every trial in trials { @is_trial(trial) }
}

spec fn Job.is_trial(self, trial: Trial) -> Bool {
  @is_layout(trial.together, trial.copies)
    and if trial.upright is some(sheets) { @is_draft(sheets, trial.copies) }
}

spec fn matches_or_beats(run: Run, trial: Trial) -> Bool {
  run.sheets.size <= trial.together.size
    and if trial.upright is some(sheets) { run.sheets.size <= sheets.size }
}

// None of the first runs has more sheets than any split of it into the runs before it.
spec fn beat_every_split(runs: [Run], count: Int) -> Bool {
  count <= runs.size and every at in 1..count {
    every split: List<Size> {
      if is_split(split, runs[..at], runs[at].copies) {
        runs[at].sheets.size <= sheet_count(split, runs[..at])
      }
    }
  }
}
