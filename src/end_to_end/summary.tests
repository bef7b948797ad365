// The parts and the sizes that the command lists on standard error.
import server/scenarios { run_command }
import ./order { Order, Style, typed }
import ./tool { run, with_tool }
import ./workshop

test "the parts and their sizes are listed on standard error" with scenarios {
  with_tool(() => {
    expect run_command("120x80x40 -t 3 -k 0.15 -c 30,auto,auto -r 2 --lid lift").stderr == """
      A  floor
      B  front
      C  back
      D  left
      E  right
      F  cover
      G  plug
      H  column-divider-at-30
      I  column-divider-at-75
      J  row-divider-at-38.5
      Inside: 120 x 80 x 40 mm
      Outside: 126 x 86 x 49 mm
      Columns: 30, 42, 42 mm
      Rows: 38.5, 38.5 mm
      Drawing: 351.05 x 267.75 mm. Engrave the blue lines, then cut the red.

      """
  })
}

test "README.md's example prints what it shows" with scenarios {
  expect run("120x80x40 --thickness 3 --kerf 0.15 --columns 3 -o tray.svg").stderr == """
    A  floor
    B  front
    C  back
    D  left
    E  right
    F  column-divider-at-38
    G  column-divider-at-79
    Inside: 120 x 80 x 40 mm
    Outside: 126 x 86 x 43 mm
    Columns: 38, 38, 38 mm
    Drawing: 271.05 x 203.35 mm. Engrave the blue lines, then cut the red.

    """
}

fn listed(lengths: [Int], separator: Str) -> Text {
  lengths.map(length => typed(length)).join(separator) + " mm"
}

test "the sizes on standard error are those of the drawing, and of the box that it makes" (
  generated: Order,
) with scenarios {
  set_time_limit(120s)
  order = Order { ..generated, lid: each(Style.all) }
  result = run(order.command())
  drawing = workshop.read_drawing(result.stdout)
  assembly = order.build_from(drawing)
  extents = order.poses().keys().map(name => assembly.extent(name))
  outside = [0, 1, 2].map(axis => {
    ends = extents.flat_map(extent => [extent.low[axis], extent.high[axis]]).sorted()
    ends[ends.size - 1] - ends[0]
  })

  var expected: List<Text> = [
    "Inside: {listed(order.inside(), " x ")}",
    "Outside: {listed(outside, " x ")}",
  ]
  if order.notch() is some(notch) { expected.push("Notch: {listed(notch.size(), " x ")}") }
  for axis, title in ["Columns", "Rows"] {
    sizes = order.compartments(axis)
    if sizes.size > 1 { expected.push("{title}: {listed(sizes, ", ")}") }
  }

  page = listed([drawing.width, drawing.height], " x ")
  expected.push("Drawing: {page}. Engrave the blue lines, then cut the red.")
  expect result.stderr.lines()[extents.size..].join("\n") == expected.join("\n")
}
