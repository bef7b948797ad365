// Looks for a way to save a sheet by typing the same job differently.
import server/scenarios { run_command }
import ./order { Style }
import ./tool { with_tool }

// In centimetres. Every such box fits the sheet either way round.
type Span = Int where 7 <= it <= 25
type Rows = Int where 1 <= it <= 3
type ManyCopies = Int where 13 <= it <= 100

data Job { inside: [Span; 3], lid: Style, rows: Rows }

// Without -o, the command says how many sheets it needs, and doesn't draw them all.
fn Job.sheets(self, copies: Int, options: Str) -> Int {
  size = @inside.map(span => "{10 * span}").join("x")
  box = "{size} -t 3 -k 0.15 --finger 99 --lid {@lid} --rows {@rows}"
  result = run_command("{box} --copies {copies} {options}")
  if result.exit_code == 0 { return 1 }
  rest = result.stderr.strip_prefix("fingerbox: this takes ") else panic("it was refused")
  rest.cut(' ').0.to_int() else panic("there's no count")
}

test "no split into runs of up to 12 copies saves a sheet" (
  job: Job,
  many: ManyCopies,
  keeps_grain: Bool,
) with scenarios {
  set_time_limit(120s)
  options = if keeps_grain { "--sheet 600x400 --keep-grain" } else { "--sheet 400x600" }
  with_tool(() => {
    runs = List.filled_by(12, index => job.sheets(index + 1, options))

    // The fewest sheets that any runs take, for each number of copies.
    var fewest: List<Int> = [0]
    for copies in 1..=many {
      totals = List.filled_by(min(copies, 12), index => runs[index] + fewest[copies - index - 1])
      fewest.push(totals.min() else panic("there's a run of one"))
    }

    expect runs == fewest[1..13]
    expect job.sheets(many, options) <= fewest[many]
  })
}
