// Runs the command, builds the box from its SVG, and measures what was built.
import server/scenarios
import ./order { Order, Style, typed }
import ./tool { draw }
import ./workshop { Assembly, Pose, micrometre }

// A position just past each place where the assembly, or the box that was ordered, might change.
fn probes(assembly: Assembly, order: Order, axis: Int) -> List<Int> {
  ordered = [-order.thickness(), 0, order.inside()[axis], order.inside()[axis] + order.thickness()]
  var stops = Set.of(assembly.stops(axis) + ordered)
  if order.notch() is some(notch) {
    if axis == 0 { stops.extend([notch.left, notch.right]) }
    if axis == 2 { stops.add(notch.bottom) }
  }

  stops.keys().sorted().map(stop => stop + 1)
}

test "the pieces fill the ordered box exactly once, corners included, and nothing else" (
  generated: Order,
) with scenarios {
  set_time_limit(120s)
  order = Order { ..generated, lid: each(Style.all) }
  assembly = order.build()
  ys = probes(assembly, order, 1)
  zs = probes(assembly, order, 2)
  for x in probes(assembly, order, 0) {
    for y in ys {
      for z in zs {
        expect assembly.owners([x, y, z]).size == if order.is_solid([x, y, z]) { 1 } else { 0 }
      }
    }
  }
}

test "each edge has the nearest odd number of fingers, none narrower than the sheet is thick" (
  generated: Order,
) with scenarios {
  set_time_limit(120s)
  order = Order { ..generated, lid: each(Style.all) }
  assembly = order.build()
  [w, d, h] = order.inside()
  var edges = List<([Int; 3], Int, Int)>()
  for z in [-1, h + 1] {
    if z > h and order.lid != :closed { continue }
    for y in [-1, d + 1] { edges.push(([0, y, z], 0, w)) }
    for x in [-1, w + 1] { edges.push(([x, 0, z], 1, d)) }
  }

  // An upright edge goes on for as long as both walls do, unless a closed top makes a corner.
  for (y, end) in [(-1, "front"), (d + 1, "back")] {
    for (x, side) in [(-1, "left"), (w + 1, "right")] {
      top = min(assembly.extent(end).high[2], assembly.extent(side).high[2])
      edges.push(([x, y, 0], 2, if order.lid == :closed { h } else { top }))
    }
  }

  for x in order.dividers(0) {
    for y in [-1, d + 1] { edges.push(([x + 1, y, 0], 2, order.divider_top())) }
  }

  for y in order.dividers(1) {
    for x in [-1, w + 1] { edges.push(([x, y + 1, 0], 2, order.divider_top())) }
  }

  for (through, axis, end) in edges {
    widths = assembly.fingers(through, axis, end)
    expect widths.size % 2 == 1 and widths.size >= 3
    expect widths.all(width => width >= order.thickness())
    expect widths.size == order.finger_count(end)

    // They're of one width, apart from the micrometres that are left over for the two ends.
    expect widths[1..widths.size - 1].all(width => width == widths[1])
    expect widths.all(width => widths[1] <= width < widths[1] + widths.size * micrometre)
  }
}

test "unless it's given, the finger width is 10 mm, or three thicknesses if that's more"
    with scenarios {
  (gauge, count) = each((1000, 99), (3333, 99), (4400, 75), (6000, 55))
  t = gauge * micrometre
  width = 990_000 * micrometre
  pieces = draw("990x60x60 -t {typed(t)} -k 0").pieces
  floor = pieces.first_where(drawn => drawn.id == "floor") else panic("there's no floor")

  var assembly = Assembly(t, 0)
  assembly.add(floor, Pose { corner: [-t, -t, -t], across: :right, down: :back })
  expect assembly.fingers([0, -1, -1], 0, width).size == count
}

test "the test joint makes a solid corner of five fingers" (order: Order) with scenarios {
  t = order.thickness()
  finger = max(2 * t, 6000 * micrometre)
  poses: Map<Text, Pose> = Map.of_pairs([
    ("test-wall", Pose { corner: [5 * finger, -t, 2 * finger], across: :left, down: :down }),
    ("test-floor", Pose { corner: [0, 2 * finger, -t], across: :right, down: :front }),
  ])

  assembly = order.assemble(draw("{order.command()} --test-only").pieces, poses)
  expect assembly.fingers([0, -1, -1], 0, 5 * finger) == List.filled(5, finger)
  for x in probes(assembly, order, 0) {
    for y in probes(assembly, order, 1) {
      for z in probes(assembly, order, 2) {
        is_solid = 0 < x < 5 * finger and -t < min(y, z) < 0 and max(y, z) < 2 * finger
        expect assembly.owners([x, y, z]).size == if is_solid { 1 } else { 0 }
      }
    }
  }
}

test "every piece is on the page, with 3 mm of waste all round it" (order: Order) with scenarios {
  expect draw(order.command()).is_well_spaced(order.kerf())
}
