// Runs the command, builds the box from its SVG, and measures what was built.
import server/scenarios { run_command }
import ./engraving { Engraving }
import ./order { Order, Share, Side, Style, typed }
import ./tool { draw, listed_parts, run, with_tool }
import ./workshop { Assembly, Drawn, Pose, micrometre }

// A position just past each place where the assembly, or the box that was ordered, might change.
fn probes(assembly: Assembly, order: Order, axis: Int) -> List<Int> {
  ordered = [-order.thickness(), 0, order.inside()[axis], order.inside()[axis] + order.thickness()]
  var stops = Set.of(assembly.stops(axis) + ordered)
  if order.notch() is some(notch) {
    if axis == 0 { stops.extend([notch.left, notch.right]) }
    if axis == 2 { stops.add(notch.bottom) }
  }

  stops.keys().sorted().map(stop => stop + 1)
}

test "the pieces fill the ordered box exactly once, corners included, and nothing else" (
  generated: Order,
) with scenarios {
  set_time_limit(120s)
  order = Order { ..generated, lid: each(Style.all) }
  assembly = order.build()
  ys = probes(assembly, order, 1)
  zs = probes(assembly, order, 2)
  for x in probes(assembly, order, 0) {
    for y in ys {
      for z in zs {
        expect assembly.owners([x, y, z]).size == if order.is_solid([x, y, z]) { 1 } else { 0 }
      }
    }
  }
}

test "each edge has the nearest odd number of fingers, none narrower than the sheet is thick" (
  generated: Order,
) with scenarios {
  set_time_limit(120s)
  order = Order { ..generated, lid: each(Style.all) }
  assembly = order.build()
  [w, d, h] = order.inside()
  var edges = List<([Int; 3], Int, Int)>()
  for z in [-1, h + 1] {
    if z > h and order.lid != :closed { continue }
    for y in [-1, d + 1] { edges.push(([0, y, z], 0, w)) }
    for x in [-1, w + 1] { edges.push(([x, 0, z], 1, d)) }
  }

  // An upright edge goes on for as long as both walls do, unless a closed top makes a corner.
  for (y, end) in [(-1, "front"), (d + 1, "back")] {
    for (x, side) in [(-1, "left"), (w + 1, "right")] {
      top = min(assembly.extent(end).high[2], assembly.extent(side).high[2])
      edges.push(([x, y, 0], 2, if order.lid == :closed { h } else { top }))
    }
  }

  for x in order.dividers(0) {
    for y in [-1, d + 1] { edges.push(([x + 1, y, 0], 2, order.divider_top())) }
  }

  for y in order.dividers(1) {
    for x in [-1, w + 1] { edges.push(([x, y + 1, 0], 2, order.divider_top())) }
  }

  for (through, axis, end) in edges {
    widths = assembly.fingers(through, axis, end)
    expect widths.size % 2 == 1 and widths.size >= 3
    expect widths.all(width => width >= order.thickness())
    expect widths.size == order.finger_count(end)

    // They're of one width, apart from the micrometres that are left over for the two ends.
    expect widths[1..widths.size - 1].all(width => width == widths[1])
    expect widths.all(width => widths[1] <= width < widths[1] + widths.size * micrometre)
  }
}

test "unless it's given, the finger width is 10 mm, or three thicknesses if that's more"
    with scenarios {
  (gauge, count) = each((1000, 99), (3333, 99), (4400, 75), (6000, 55))
  t = gauge * micrometre
  width = 990_000 * micrometre
  pieces = draw("990x60x60 -t {typed(t)} -k 0").pieces
  floor = pieces.first_where(drawn => drawn.id == "floor") else panic("there's no floor")

  var assembly = Assembly(t, 0)
  assembly.add(floor, Pose { corner: [-t, -t, -t], across: :right, down: :back })
  expect assembly.fingers([0, -1, -1], 0, width).size == count
}

test "the test joint makes a solid corner of five fingers" (order: Order) with scenarios {
  t = order.thickness()
  finger = max(2 * t, 6000 * micrometre)
  poses: Map<Text, Pose> = Map.of_pairs([
    ("test-wall", Pose { corner: [5 * finger, -t, 2 * finger], across: :left, down: :down }),
    ("test-floor", Pose { corner: [0, 2 * finger, -t], across: :right, down: :front }),
  ])

  assembly = order.assemble(draw("{order.command()} --test-only").pieces, poses)
  expect assembly.fingers([0, -1, -1], 0, 5 * finger) == List.filled(5, finger)
  for x in probes(assembly, order, 0) {
    for y in probes(assembly, order, 1) {
      for z in probes(assembly, order, 2) {
        is_solid = 0 < x < 5 * finger and -t < min(y, z) < 0 and max(y, z) < 2 * finger
        expect assembly.owners([x, y, z]).size == if is_solid { 1 } else { 0 }
      }
    }
  }
}

test "every piece is on the page, with 3 mm of waste all round it" (order: Order) with scenarios {
  expect draw(order.command()).is_well_spaced(order.kerf())
}

test "copies differ only in their names, and share a page with one test joint" (order: Order)
    with scenarios {
  var expected = Map<Text, Drawn>()
  for drawn in draw(order.command()).pieces {
    expected[drawn.id] = drawn.at_origin()
    if drawn.id.starts_with("test-") { continue }
    for id in ["{drawn.id}-copy-2", "{drawn.id}-copy-3"] {
      expected[id] = Drawn { ..drawn.at_origin(), id }
    }
  }

  drawing = draw("{order.command()} --copies 3")
  expect drawing.is_well_spaced(order.kerf())
  expect drawing.pieces.size == expected.size
  expect Map.of(drawing.pieces, drawn => (copy drawn.id, drawn.at_origin())) == expected
}

test "each piece has its listed letter in a frame, and each mate's letter beside that mate" (
  generated: Order,
) with scenarios {
  set_time_limit(120s)
  order = Order { ..generated, lid: each(Style.all) }
  result = run(order.command())
  assembly = order.build_from(workshop.read_drawing(result.stdout))
  parts = listed_parts(result.stderr)
  expect parts.values().sorted() == order.poses().keys().sorted()

  for letter, name in parts {
    engraving = Engraving.read(assembly.engraving(name))
    expect engraving.frames.size == if name == "cover" { 2 } else { 1 }

    // Pieces that reach into each other are jointed, apart from a lid that slides in its slots.
    mates = parts.filter_map((mate_letter, mate) => {
      is_jointed = mate != name
        and "slider" != name
        and "slider" != mate
        and assembly.extent(name).distance_to(assembly.extent(mate)) < 0
      if is_jointed { some(copy mate_letter) } else { none }
    })

    framed = engraving.words.filter(word => engraving.is_framed(word))
    plain = engraving.words.filter(word => not engraving.is_framed(word))
    expect framed.map(word => copy word.text) == [letter]
    expect plain.map(word => copy word.text).sorted() == mates.sorted()
    for word in plain {
      distance = assembly.locate(name, word.bounds).distance_to(assembly.extent(parts[word.text]))
      expect distance < 3 * word.step
    }
  }
}

fn Side.cramped(self) -> Side {
  Side { ..self, first: @first / 20, third: @third.map(extra => extra / 20) }
}

// The same order with narrow compartments at the ends, and tall fingers that let the letters stay
// large enough to reach across them.
fn Order.cramped(self) -> Order {
  Order {
    ..self,
    gauge: 100 + @gauge / 4,
    sides: [@sides[0].cramped(), @sides[1].cramped()],
    divider_height: 900,
    finger: 900,
  }
}

test "only a divider's own letter is in line with its holes or its slot" (generated: Order)
    with scenarios {
  set_time_limit(120s)
  order = each(generated, generated.cramped())
  result = run(order.command())
  assembly = order.build_from(workshop.read_drawing(result.stdout))
  parts = listed_parts(result.stderr)
  for name in parts.values() {
    engraving = Engraving.read(assembly.engraving(name))
    for word in engraving.words.filter(word => not engraving.is_framed(word)) {
      place = assembly.locate(name, word.bounds)
      for letter, other in parts {
        divider = assembly.extent(other)
        is_crossing = other != name
          and other.contains("divider")
          and divider.distance_to(assembly.extent(name)) < 0
        if not is_crossing { continue }
        axis = if other.starts_with("column") { 0 } else { 1 }
        is_in_line = place.low[axis] < divider.high[axis] and divider.low[axis] < place.high[axis]
        expect is_in_line == (word.text == letter)
      }
    }
  }
}

test "the cover is engraved with the plug's outline, just where it has to be glued" (
  generated: Order,
) with scenarios {
  assembly = Order { ..generated, lid: :lift }.build()
  plug = assembly.extent("plug")

  // Half of an odd kerf isn't a whole micrometre, as the engraving's numbers are.
  rounding = micrometre / 2
  expect Engraving.read(assembly.engraving("cover")).frames.any(frame => {
    outline = assembly.locate("cover", frame)
    [0, 1].all(axis => {
      (outline.low[axis] - plug.low[axis]).abs() <= rounding
        and (outline.high[axis] - plug.high[axis]).abs() <= rounding
    })
  })
}

test "the test joint says which kerf it was cut for" (order: Order) with scenarios {
  pieces = draw(order.command() + each("", " --test-only")).pieces
  for (id, text) in [("test-wall", "TEST"), ("test-floor", "KERF {typed(order.kerf())}")] {
    drawn = pieces.first_where(piece => piece.id == id) else panic("a test piece is missing")
    expect Engraving.read(drawn.engraving).words.map(word => copy word.text).join(" ") == text
  }
}

fn listed(lengths: [Int], separator: Str) -> Text {
  lengths.map(length => typed(length)).join(separator) + " mm"
}

test "the sizes on standard error are those of the drawing, and of the box that it makes" (
  generated: Order,
) with scenarios {
  set_time_limit(120s)
  order = Order { ..generated, lid: each(Style.all) }
  result = run(order.command())
  drawing = workshop.read_drawing(result.stdout)
  assembly = order.build_from(drawing)
  extents = order.poses().keys().map(name => assembly.extent(name))
  outside = [0, 1, 2].map(axis => {
    ends = extents.flat_map(extent => [extent.low[axis], extent.high[axis]]).sorted()
    ends[ends.size - 1] - ends[0]
  })

  var expected: List<Text> = [
    "Inside: {listed(order.inside(), " x ")}",
    "Outside: {listed(outside, " x ")}",
  ]
  if order.notch() is some(notch) { expected.push("Notch: {listed(notch.size(), " x ")}") }
  for axis, title in ["Columns", "Rows"] {
    sizes = order.compartments(axis)
    if sizes.size > 1 { expected.push("{title}: {listed(sizes, ", ")}") }
  }

  page = listed([drawing.width, drawing.height], " x ")
  expected.push("Drawing: {page}. Engrave the blue lines, then cut the red.")
  expect result.stderr.lines()[extents.size..].join("\n") == expected.join("\n")
}

test "a notch is refused just if a divider is in its way, and otherwise changes only the front" (
  generated: Order,
  shares: [Share; 2],
) with scenarios {
  set_time_limit(120s)
  order = Order { ..generated, lid: each(:open, :lift, :slide), notch_shares: none }
  notch = order.notch_for(shares)
  command = order.command() + each("", " --copies 2 --sheet 400x10000")
  plain = run(command)
  with_tool(() => {
    notched = run_command(command + notch.option())
    if not order.has_room_for(notch) {
      expect notched.exit_code == 1 and notched.stdout == ""
      expect notched.stderr.contains("the notch would spoil the joint")
      return
    }

    // The page, the title and the place of each piece stay as they were.
    expect notched.exit_code == 0 and notched.stdout.lines()[..2] == plain.stdout.lines()[..2]
    before = workshop.read_drawing(plain.stdout).pieces
    after = workshop.read_drawing(notched.stdout).pieces
    expect after.size == before.size
    for index, drawn in after {
      expect drawn.id == before[index].id and drawn.burned(0) == before[index].burned(0)
      expect (drawn != before[index]) == drawn.id.starts_with("front")
    }
  })
}
