// How many sheets a job takes, and whether typing it differently would save one.
import server/scenarios { read_file, run_command }
import ./order { Style }
import ./tool { with_tool }

// In centimetres. Every such box fits the sheet either way round.
type Span = Int where 7 <= it <= 25
type Rows = Int where 1 <= it <= 3
type ManyCopies = Int where 13 <= it <= 100

data Job { inside: [Span; 3], lid: Style, rows: Rows }

// Without -o, the command says how many sheets it needs, and doesn't draw them all.
fn Job.sheets(self, copies: Int, options: Str) -> Int {
  size = @inside.map(span => "{10 * span}").join("x")
  box = "{size} -t 3 -k 0.15 --finger 99 --lid {@lid} --rows {@rows}"
  result = run_command("{box} --copies {copies} {options}")
  if result.exit_code == 0 { return 1 }
  rest = result.stderr.strip_prefix("fingerbox: this takes ") else panic("it was refused")
  rest.cut(' ').0.to_int() else panic("there's no count")
}

test "no split into runs of up to 12 copies saves a sheet" (
  job: Job,
  many: ManyCopies,
  keeps_grain: Bool,
) with scenarios {
  set_time_limit(120s)
  options = if keeps_grain { "--sheet 600x400 --keep-grain" } else { "--sheet 400x600" }
  with_tool(() => {
    runs = List.filled_by(12, index => job.sheets(index + 1, options))

    // The fewest sheets that any runs take, for each number of copies.
    var fewest: List<Int> = [0]
    for copies in 1..=many {
      totals = List.filled_by(min(copies, 12), index => runs[index] + fewest[copies - index - 1])
      fewest.push(totals.min() else panic("there's a run of one"))
    }

    expect runs == fewest[1..13]
    expect job.sheets(many, options) <= fewest[many]
  })
}

const drawer = "400x280x50 -t 3 -k 0.15 --lid lift --columns 5 --rows 3 --sheet 600x400"

test "a drawer tray takes four sheets along the grain, and three if it may turn" with scenarios {
  with_tool(() => {
    upright = run_command("{drawer} --keep-grain -o tray.svg")
    expect upright.exit_code == 0 and upright.stdout == ""
    expect upright.stderr.contains("Sheets: 4 of 600 x 400 mm.")
    expect not upright.stderr.contains("Left over")
    fourth = read_file("tray-4.svg") else panic("there's no fourth sheet")

    turned = run_command("{drawer} -o tray.svg")
    expect turned.exit_code == 0 and turned.stdout == ""
    expect turned.stderr.ends_with("\nLeft over from before: tray-4.svg\n")
    expect read_file("tray-4.svg") == fourth and read_file("tray.svg") is none
    for number in 1..=3 {
      expect read_file("tray-{number}.svg")?.contains("kerf, sheet {number} of 3</title>") == true
    }
  })
}

test "the sheets are no more than the workshop expects" with scenarios {
  (arguments, total) = each(
    ("120x80x30 --sheet 92.45x132.45", "Sheets: 3 of 92.45 x 132.45 mm."),
    (
      "120x80x40 --lid slide --columns 3 --rows 2 --copies 12 --sheet 600x400",
      "Sheets: 4 of 600 x 400 mm.",
    ),
  )

  with_tool(() => {
    result = run_command("{arguments} -t 3 -k 0.15 -o tray.svg")
    expect result.exit_code == 0 and result.stdout == "" and result.stderr.contains(total)
  })
}

test "the order of the sheet's sides doesn't cost a sheet" with scenarios {
  (width, height) = each((600, 400), (400, 600))
  with_tool(() => {
    result = run_command(
      "190x160x100 -t 3 -k 0.15 --lid slide -c 3 -r 2 --sheet {width}x{height} -o box.svg"
    )

    expect result.exit_code == 0 and result.stderr.contains("Sheets: 1 of {width} x {height} mm.")
    expect read_file("box-1.svg")?.contains("width=\"{width}mm\" height=\"{height}mm\"") == true
  })
}

test "copies take no more sheets together than they would in two runs" with scenarios {
  (arguments, count) = each(
    ("210x170x90 --lid lift --copies 2", 2),
    ("80x50x80 --lid closed --copies 12", 2),
    ("80x120x90 --rows 2 --keep-grain --copies 13", 4),
  )

  with_tool(() => {
    result = run_command("{arguments} -t 3 -k 0.15 --sheet 600x400 -o box.svg")
    expect result.exit_code == 0 and result.stderr.contains("Sheets: {count} of 600 x 400 mm.")
  })
}
