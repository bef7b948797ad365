// What --sheet puts on each sheet, and what it refuses. thrift.tests looks at how many sheets a job
// takes, and folder.tests at how they're saved.
import server/scenarios { CommandResult, read_file, run_command }
import ./order { Order, typed }
import ./tool { listed_parts, refusal, with_tool }
import ./workshop { Bounds, Drawing, Drawn, micrometre }

// In hundredths of the smallest sheet that takes every part.
type Slack = Int where 0 <= it <= 200
type FewCopies = Int where 1 <= it <= 4

data Job { order: Order, copies: FewCopies, slack: [Slack; 2], is_upright: Bool }

// What came of a job. `plain` is what's drawn without --sheet, to compare the sheets with.
data Outcome { plain: Drawing, width: Int, height: Int, sheets: List<Drawing>, stderr: Text }

fn Job.spacing(self) -> Int { 3000 * micrometre + @order.kerf() }

fn is_test(drawn: Drawn) -> Bool { drawn.id.starts_with("test-") }

fn size_of(drawn: Drawn) -> (Int, Int) {
  Bounds { left, top, right, bottom } = drawn.burned(0)
  (right - left, bottom - top)
}

// With turns, it may be too narrow for a part that isn't turned.
fn Job.sheet_size(self, plain: Drawing, may_turn: Bool) -> (Int, Int) {
  sizes = plain.pieces.filter(drawn => not is_test(drawn)).map(drawn => {
    (width, height) = size_of(drawn)
    if may_turn and @is_upright {
      (min(width, height), max(width, height))
    } else {
      (width, height)
    }
  })

  [width, height] = [0, 1].map(axis => {
    longest =
      sizes.map(size => if axis == 0 { size.0 } else { size.1 }).max() else panic("no parts")
    (longest + 2 * @spacing()) / micrometre * (100 + @slack[axis]) / 100 * micrometre
  }) else panic("a sheet has two sides")

  (width, height)
}

fn Job.run(self, may_turn: Bool) -> Outcome {
  var outcome: Outcome? = none
  with_tool(() => {
    command = "{@order.command()} --copies {@copies}"
    plain = workshop.read_drawing(run_command(command).stdout)
    (width, height) = @sheet_size(plain, may_turn)
    grain = if may_turn { "" } else { " --keep-grain" }
    result = run_command("{command} --sheet {typed(width)}x{typed(height)}{grain} -o box.svg")
    expect result == CommandResult { stderr: result.stderr }

    var sheets = List<Drawing>()
    while read_file("box-{sheets.size + 1}.svg") is some(svg) {
      sheets.push(workshop.read_drawing(svg))
    }

    outcome = Outcome { plain, width, height, sheets, stderr: result.stderr }
  })

  outcome else panic("the scene has run")
}

test "the sheets hold every part once, just as it's drawn without them, or turned" (job: Job)
    with scenarios {
  set_time_limit(120s)
  may_turn = each(true, false)
  Outcome { plain, width, height, sheets, .. } = job.run(may_turn)
  var missing = Map.of(plain.pieces, drawn => (copy drawn.id, drawn.at_origin()))
  for sheet in sheets {
    expect (sheet.width, sheet.height) == (width, height)
    expect sheet.is_well_spaced(job.order.kerf())
    expect sheet.pieces.any(drawn => not is_test(drawn))
    expect sheet.pieces.count(drawn => is_test(drawn)) is 0 | 2
    for drawn in sheet.pieces {
      original = missing.swap_remove(drawn.id) else panic("it's unknown, or was drawn twice")
      expect drawn.at_origin() == original
        or (may_turn and original.quarter_turns().has(drawn.at_origin()))
    }
  }

  expect missing.values().all(drawn => is_test(drawn))
}

// Where a piece could go. Slid to the left and up, it would stop at the edge or at another piece.
fn Job.room_for(
  self,
  drawn: Drawn,
  outcome: Outcome,
  taken: [Bounds],
  may_turn: Bool,
) -> List<Bounds> {
  spacing = @spacing()
  page = Bounds { left: 0, top: 0, right: outcome.width, bottom: outcome.height }
  (width, height) = size_of(drawn)
  var found = List<Bounds>()
  for (across, down) in [(width, height), (height, width)][..if may_turn { 2 } else { 1 }] {
    for left in [spacing] + taken.map(other => other.right + spacing) {
      for top in [spacing] + taken.map(other => other.bottom + spacing) {
        bounds = Bounds { left, top, right: left + across, bottom: top + down }
        is_free = page.encloses(bounds.grown(spacing))
          and taken.all(other => bounds.distance_to(other) >= spacing)
        if is_free { found.push(bounds) }
      }
    }
  }

  found
}

test "no part, and no test joint that was left out, has room on an earlier sheet" (job: Job)
    with scenarios {
  set_time_limit(120s)
  may_turn = each(true, false)
  outcome = job.run(may_turn)
  has_joint = outcome.sheets.any(sheet => sheet.pieces.any(drawn => is_test(drawn)))
  expect outcome.stderr.contains("No room for the test joint") == not has_joint

  [wall, floor] = outcome.plain.pieces.filter(drawn => is_test(drawn)) else panic("no test joint")
  for number, sheet in outcome.sheets {
    taken = sheet.pieces.filter(drawn => not is_test(drawn)).map(drawn => drawn.burned(0))
    for later in outcome.sheets[number + 1..] {
      for part in later.pieces.filter(drawn => not is_test(drawn)) {
        expect job.room_for(part, outcome, taken, may_turn).is_empty()
      }
    }

    if has_joint { continue }
    for first in job.room_for(wall, outcome, taken, may_turn) {
      expect job.room_for(floor, outcome, taken + [first], may_turn).is_empty()
    }
  }
}

test "each sheet's line has the letters of the parts on it, in order" (job: Job) with scenarios {
  set_time_limit(120s)
  Outcome { width, height, sheets, stderr, .. } = job.run(true)
  var expected = List<Text>()
  for number, sheet in sheets {
    var letters = List<Text>()
    for letter, name in listed_parts(stderr) {
      letters.grow_by(sheet.pieces.count(drawn => drawn.id.cut_text("-copy-").0 == name), letter)
    }

    if sheet.pieces.any(drawn => is_test(drawn)) { letters.push("test joint") }
    expected.push("Sheet {number + 1}: {letters.join(", ")}\n")
  }

  expected.push("Sheets: {sheets.size} of {typed(width)} x {typed(height)} mm. ")
  expect stderr.contains(expected.join("")) and not stderr.contains("Drawing:")
}

test "each sheet is listed after the sizes, and a test joint with no room is left out"
    with scenarios {
  with_tool(() => {
    result = run_command("50x50x50 -t 3 -k 0.15 --lid closed --sheet 62.45x62.45 -o cube.svg")
    expect result == CommandResult {
      stderr: """
        A  floor
        B  front
        C  back
        D  left
        E  right
        F  top
        Inside: 50 x 50 x 50 mm
        Outside: 56 x 56 x 56 mm
        Sheet 1: A
        Sheet 2: B
        Sheet 3: C
        Sheet 4: D
        Sheet 5: E
        Sheet 6: F
        Sheets: 6 of 62.45 x 62.45 mm. Engrave the blue lines, then cut the red.
        No room for the test joint: use --test-only.

        """,
    }
  })
}

test "a part that can't fit is named, and nothing is written" with scenarios {
  with_tool(() => {
    expect run_command("120x80x30 -t 3 -k 0.15 --sheet 132.449x92.45 -o tray.svg")
      == refusal(1, "floor doesn't fit: this box needs a sheet of 132.45 x 92.45 mm")
    expect run_command("30x40x90 -t 3 -k 0 --copies 2 --sheet 90x60 --keep-grain -o tray.svg")
      == refusal(1, "front doesn't fit: this box needs a sheet of 52 x 99 mm")
    expect read_file("tray-1.svg") is none
  })
}

test "with --test-only, just the joint has to fit" with scenarios {
  with_tool(() => {
    expect run_command("300x200x90 -t 3 -k 0 --test-only --copies 9 --sheet 36x39").stderr == """
      Sheet 1: test joint
      Sheets: 1 of 36 x 39 mm. Engrave the blue lines, then cut the red.

      """
    expect run_command("300x200x90 -t 3 -k 0 --test-only --sheet 36x38.999 -o joint.svg")
      == refusal(1, "the test joint doesn't fit on one sheet")
  })
}

test "--keep-grain does nothing without --sheet" with scenarios {
  with_tool(() => {
    expect run_command("30x20x9 -t 3 -k 0 --keep-grain") == run_command("30x20x9 -t 3 -k 0")
  })
}
