// Finds which smaller runs add up to a number of copies on the fewest sheets.
import ./copying { Copies }
import ./sheet { Sheet }

// Some copies of the box, and the sheets that they take.
pub data Run { copies: Copies, sheets: List<Sheet> }

// A split lists positions in `runs`, each as many times as that run is cut.
pub spec fn is_split(split: [Size], runs: [Run], copies: Int) -> Bool {
  copy_count(split, runs) == copies and every at in split { at < runs.size }
}

pub spec fn copy_count(split: [Size], runs: [Run]) -> Int {
  split.sum(at => if at < runs.size { Int(runs[at].copies) } else { 0 })
}

pub spec fn sheet_count(split: [Size], runs: [Run]) -> Int {
  split.sum(at => if at < runs.size { runs[at].sheets.size } else { 0 })
}

spec fn is_best(split: [Size], runs: [Run], copies: Int) -> Bool {
  is_split(split, runs, copies) and every other: List<Size> {
    if is_split(other, runs, copies) { sheet_count(split, runs) <= sheet_count(other, runs) }
  }
}

// One of the runs has to be of a single copy. Of equally good splits, this takes the one that ends
// with the earliest run.
pub fn best_split(runs: [Run], copies: Size) -> List<Size> {
  claim is_best(result, runs, copies)

  positions = List.filled_by(runs.size, at => at)

  // The best split of each smaller number of copies, and how many sheets it takes.
  var best: List<List<Size>> = [[]], fewest: List<Int> = [0]
  for total in 1..copies + 1 {
    invariant best.size == total and fewest.size == total
    invariant every done, split in best {
      is_best(split, runs, done) and fewest[done] == sheet_count(split, runs)
    }

    endings = positions.filter(at => runs[at].copies <= total)
    last = endings.min_by(at => fewest[total - runs[at].copies] + runs[at].sheets.size)
      else panic("there's a run of one copy")
    rest = total - runs[last].copies
    count = fewest[rest] + runs[last].sheets.size
    prove every at, run in runs {
      if run.copies <= total { count <= fewest[total - run.copies] + run.sheets.size }
    } by {
      prove positions[at] == at
      prove if run.copies <= total { endings.has(at) }
    }

    prove every other: List<Size> {
      if is_split(other, runs, total) { count <= sheet_count(other, runs) }
    } by {
      ends_with_a_run(other, runs, total)
    }

    best.push(best[rest] + [last])
    fewest.push(count)
  }

  best[copies]
}

// Any split is one of fewer copies, and one more run.
proof fn ends_with_a_run(split: [Size], runs: [Run], copies: Int) {
  claim if copies > 0 and is_split(split, runs, copies) {
    split.size > 0 and {
      (rest, last) = (split[..split.size - 1], split[split.size - 1])
      runs[last].copies <= copies
        and is_split(rest, runs, copies - runs[last].copies)
        and sheet_count(split, runs) == sheet_count(rest, runs) + runs[last].sheets.size
    }
  }
}
