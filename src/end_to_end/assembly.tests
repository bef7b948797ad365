// Runs the command, builds the box from its SVG, and measures what was built.
import server/scenarios { run_command }
import ./engraving { Engraving }
import ./tool { draw, listed_parts, run, with_tool }
import ./workshop { Assembly, Bounds, Drawing, Drawn, Pose, micrometre }

// In micrometres.
pub type Gauge = Int where 100 <= it <= 9000

// In hundredths of the thickness, so that every order is possible, and small enough to probe.
pub type Share = Int where 0 <= it < 100
pub type Extra = Int where 0 <= it <= 900

// Which compartments the command has to work out. Those are all as large as the first.
pub type Sizing = all_given | first_auto | ends_auto | counted

// The compartments along one side.
pub data Side { first: Extra, second: Extra?, third: Extra?, sizing: Sizing }

fn Sizing.is_auto(self, index: Int, count: Int) -> Bool {
  match self {
    :all_given => false
    :first_auto => index == 0
    :ends_auto => index == 0 or index == count - 1
    :counted => true
  }
}

pub type Style = open | closed | lift | slide

pub data Order {
  lid: Style,
  gauge: Gauge,
  kerf_share: Share,
  sides: [Side; 2],
  divider_height: Extra,
  headroom: Extra?,
  finger: Extra?,
  notch_shares: [Share; 2]?,  // How far its width and depth are along their ranges.
}

fn Order.scaled(self, hundredths: Int) -> Int { @gauge * hundredths / 100 * micrometre }

fn Order.thickness(self) -> Int { @scaled(100) }

pub fn Order.kerf(self) -> Int { @scaled(@kerf_share) }

fn Order.compartments(self, axis: Int) -> List<Int> {
  Side { first, second, third, sizing } = @sides[axis]
  others = [second, third].filter_map(extra => extra.map(more => @scaled(100 + more)))
  sizes = [@scaled(first + if others.is_empty() { 300 } else { 100 })] + others
  List.filled_by(sizes.size, at => sizes[if sizing.is_auto(at, sizes.size) { 0 } else { at }])
}

// Where each divider begins.
fn Order.dividers(self, axis: Int) -> List<Int> {
  sizes = @compartments(axis)
  List.filled_by(sizes.size - 1, at => sizes[..at + 1].sum() + at * @thickness())
}

fn Order.divider_top(self) -> Int { @scaled(300 + @divider_height) }

fn Order.inside(self) -> [Int; 3] {
  [width, depth] = [0, 1].map(axis => {
    @compartments(axis).sum(size => size + @thickness()) - @thickness()
  }) else panic("there are two sides")

  [width, depth, @divider_top() + @scaled(@headroom else 0)]
}

pub fn typed(length: Int) -> Text {
  micrometres = length / micrometre
  "{micrometres / 1000}.{(micrometres % 1000).zero_pad(3)}".without_trailing_zeros()
}

// Where a notch is cut from the front.
data Notch { left: Int, right: Int, bottom: Int, top: Int }

fn Notch.size(self) -> [Int; 2] { [@right - @left, @top - @bottom] }

fn Notch.option(self) -> Text { " --notch " + @size().map(length => typed(length)).join("x") }

fn Order.notch_for(self, shares: [Share; 2]) -> Notch {
  (w, t, top) = (@inside()[0], @thickness(), @front_rim())
  width = t + (w - 3 * t) / micrometre * shares[0] / 99 * micrometre
  depth = t + (top - 2 * t) / micrometre * shares[1] / 99 * micrometre
  left = (w - width) / micrometre / 2 * micrometre
  Notch { left, right: left + width, bottom: top - depth, top }
}

// Whether a notch misses each divider's fingers, and keeps a thickness from its highest tab.
fn Order.has_room_for(self, notch: Notch) -> Bool {
  t = @thickness()
  (edge, count) = (@divider_top() / micrometre, @finger_count(@divider_top()))
  tab_top = (edge - edge / count - (edge % count).ceil_div(2)) * micrometre
  @dividers(0).all(x => {
    distance = max(x - notch.right, notch.left - (x + t))
    distance >= t or notch.bottom >= if distance < 0 { @divider_top() } else { tab_top + t }
  })
}

// A notch is only ordered if it can be cut. The others have a test of their own.
fn Order.notch(self) -> Notch? {
  notch = @notch_for(try @notch_shares)
  if @lid != :closed and @has_room_for(notch) { notch } else { none }
}

pub fn Order.command(self) -> Text {
  size = @inside().map(length => typed(length)).join("x")
  var command = "{size} -t {typed(@thickness())} -k {typed(@kerf())}"
  command += " --lid {@lid.name}"
  if @finger is some(extra) { command += " --finger {typed(@scaled(extra))}" }
  if @headroom is not none { command += " --divider-height {typed(@divider_top())}" }
  if @notch() is some(notch) { command += notch.option() }
  for axis, option in ["--columns", "--rows"] {
    sizing = @sides[axis].sizing
    sizes = @compartments(axis)
    words = List.filled_by(sizes.size, at => {
      if sizing.is_auto(at, sizes.size) { "auto" } else { typed(sizes[at]) }
    })

    if sizing == :counted {
      command += " {option} {sizes.size}"
    } else if sizes.size > 1 {
      command += " {option} {words.join(",")}"
    }
  }

  command
}

// Tries every odd count that the thickness allows. A tie goes to the larger.
fn Order.finger_count(self, edge: Int) -> Int {
  wanted = @finger.map(extra => @scaled(extra)) else max(10_000 * micrometre, 3 * @thickness())
  var best = 3
  for count in 3..=edge / @thickness() by 2 {
    if (count * wanted - edge).abs() <= (best * wanted - edge).abs() { best = count }
  }

  best
}

fn Order.play(self) -> Int { @scaled(10) }

fn Order.rim(self) -> Int {
  rise = match @lid {
    :open => 0
    :closed | :lift => @thickness()
    :slide => 4 * @thickness() + @play()
  }

  @inside()[2] + rise
}

fn Order.front_rim(self) -> Int {
  if @lid == :slide { @inside()[2] } else { @rim() }
}

// Where each piece belongs, with its drawn face turned inward.
fn Order.poses(self) -> Map<Text, Pose> {
  [w, d, h] = @inside()
  t = @thickness()
  rim = @rim()
  play = @play()
  var poses: Map<Text, Pose> = Map.of_pairs([
    ("floor", Pose { corner: [-t, d + t, -t], across: :right, down: :front }),
    ("front", Pose { corner: [w + t, -t, @front_rim()], across: :left, down: :down }),
    ("back", Pose { corner: [-t, d, rim], across: :right, down: :down }),
    ("left", Pose { corner: [-t, -t, rim], across: :back, down: :down }),
    ("right", Pose { corner: [w, d + t, rim], across: :front, down: :down }),
  ])

  match @lid {
    :open => {}
    :closed => poses["top"] = Pose { corner: [-t, -t, h], across: :right, down: :back }
    :slide => poses["slider"] = Pose { corner: [-t, -4 * t, h], across: :right, down: :back }
    :lift => {
      poses["plug"] = Pose { corner: [play, play, h], across: :right, down: :back }
      poses["cover"] = Pose { corner: [-t, -t, rim], across: :right, down: :back }
    }
  }

  for x in @dividers(0) {
    poses["column-divider-at-{typed(x)}"] = Pose {
      corner: [x, -t, @divider_top()],
      across: :back,
      down: :down,
    }
  }

  for y in @dividers(1) {
    poses["row-divider-at-{typed(y)}"] = Pose {
      corner: [-t, y, @divider_top()],
      across: :right,
      down: :down,
    }
  }

  poses
}

// Whether the box that was ordered has material at a point.
fn Order.is_solid(self, point: [Int; 3]) -> Bool {
  [w, d, h] = @inside()
  [x, y, z] = point
  t = @thickness()
  if -t < y < 0 and @notch() is some(Notch { left, right, bottom, top }) {
    if left < x < right and bottom < z < top { return false }
  }

  if z > h { return @is_solid_above(x, y, z - h) }
  if not (-t < x < w + t and -t < y < d + t and -t < z) { return false }
  if not (0 < x < w and 0 < y < d and 0 < z) { return true }
  z < @divider_top() and [0, 1].any(axis => @dividers(axis).any(at => at < point[axis] < at + t))
}

// The same, for a point that's `rise` above the inside height.
fn Order.is_solid_above(self, x: Int, y: Int, rise: Int) -> Bool {
  [w, d, _] = @inside()
  t = @thickness()
  play = @play()
  is_over_box = -t < x < w + t and -t < y < d + t
  is_over_wall = is_over_box and not (0 < x < w and 0 < y < d)
  match @lid {
    :open => false
    :closed => is_over_box and rise < t
    :lift if rise < t => is_over_wall or (play < x < w - play and play < y < d - play)
    :lift => is_over_box and rise < 2 * t
    :slide => {
      slot_end = d - max(2 * t, d / micrometre / 8 * micrometre)
      third = w / micrometre / 3 * micrometre
      is_slot = y < slot_end and rise < t + play
      is_wall = is_over_wall and (x < 0 or x > w or y > d) and rise < 4 * t + play and not is_slot
      is_handle = third < x < w - third and -4 * t < y < -t
      is_lid = is_over_box and (y < slot_end or (play < x < w - play and y < d))
      is_wall or (rise < t and (is_lid or is_handle))
    }
  }
}

fn Order.build(self) -> Assembly { @build_from(draw(@command())) }

fn Order.build_from(self, drawing: Drawing) -> Assembly {
  @assemble(drawing.pieces.filter(drawn => not drawn.id.starts_with("test-")), @poses())
}

fn Order.assemble(self, pieces: [Drawn], poses: Map<Text, Pose>) -> Assembly {
  expect pieces.map(drawn => copy drawn.id).sorted() == poses.keys().sorted()

  var assembly = Assembly(@thickness(), @kerf())
  for drawn in pieces {
    expect drawn.is_one_piece()
    expect drawn.keeps_its_engraving(@kerf())
    assembly.add(drawn, poses.get(drawn.id) else panic("every piece has a pose"))
  }

  assembly
}

// A position just past each place where the assembly, or the box that was ordered, might change.
fn probes(assembly: Assembly, order: Order, axis: Int) -> List<Int> {
  ordered = [-order.thickness(), 0, order.inside()[axis], order.inside()[axis] + order.thickness()]
  var stops = Set.of(assembly.stops(axis) + ordered)
  if order.notch() is some(notch) {
    if axis == 0 { stops.extend([notch.left, notch.right]) }
    if axis == 2 { stops.add(notch.bottom) }
  }

  stops.keys().sorted().map(stop => stop + 1)
}

test "the pieces fill the ordered box exactly once, corners included, and nothing else" (
  generated: Order,
) with scenarios {
  set_time_limit(120s)
  order = Order { ..generated, lid: each(Style.all) }
  assembly = order.build()
  ys = probes(assembly, order, 1)
  zs = probes(assembly, order, 2)
  for x in probes(assembly, order, 0) {
    for y in ys {
      for z in zs {
        expect assembly.owners([x, y, z]).size == if order.is_solid([x, y, z]) { 1 } else { 0 }
      }
    }
  }
}

test "each edge has the nearest odd number of fingers, none narrower than the sheet is thick" (
  generated: Order,
) with scenarios {
  set_time_limit(120s)
  order = Order { ..generated, lid: each(Style.all) }
  assembly = order.build()
  [w, d, h] = order.inside()
  var edges = List<([Int; 3], Int, Int)>()
  for z in [-1, h + 1] {
    if z > h and order.lid != :closed { continue }
    for y in [-1, d + 1] { edges.push(([0, y, z], 0, w)) }
    for x in [-1, w + 1] { edges.push(([x, 0, z], 1, d)) }
  }

  // An upright edge goes on for as long as both walls do, unless a closed top makes a corner.
  for (y, end) in [(-1, "front"), (d + 1, "back")] {
    for (x, side) in [(-1, "left"), (w + 1, "right")] {
      top = min(assembly.extent(end).high[2], assembly.extent(side).high[2])
      edges.push(([x, y, 0], 2, if order.lid == :closed { h } else { top }))
    }
  }

  for x in order.dividers(0) {
    for y in [-1, d + 1] { edges.push(([x + 1, y, 0], 2, order.divider_top())) }
  }

  for y in order.dividers(1) {
    for x in [-1, w + 1] { edges.push(([x, y + 1, 0], 2, order.divider_top())) }
  }

  for (through, axis, end) in edges {
    widths = assembly.fingers(through, axis, end)
    expect widths.size % 2 == 1 and widths.size >= 3
    expect widths.all(width => width >= order.thickness())
    expect widths.size == order.finger_count(end)

    // They're of one width, apart from the micrometres that are left over for the two ends.
    expect widths[1..widths.size - 1].all(width => width == widths[1])
    expect widths.all(width => widths[1] <= width < widths[1] + widths.size * micrometre)
  }
}

test "unless it's given, the finger width is 10 mm, or three thicknesses if that's more"
    with scenarios {
  (gauge, count) = each((1000, 99), (3333, 99), (4400, 75), (6000, 55))
  t = gauge * micrometre
  width = 990_000 * micrometre
  pieces = draw("990x60x60 -t {typed(t)} -k 0").pieces
  floor = pieces.first_where(drawn => drawn.id == "floor") else panic("there's no floor")

  var assembly = Assembly(t, 0)
  assembly.add(floor, Pose { corner: [-t, -t, -t], across: :right, down: :back })
  expect assembly.fingers([0, -1, -1], 0, width).size == count
}

test "the test joint makes a solid corner of five fingers" (order: Order) with scenarios {
  t = order.thickness()
  finger = max(2 * t, 6000 * micrometre)
  poses: Map<Text, Pose> = Map.of_pairs([
    ("test-wall", Pose { corner: [5 * finger, -t, 2 * finger], across: :left, down: :down }),
    ("test-floor", Pose { corner: [0, 2 * finger, -t], across: :right, down: :front }),
  ])

  assembly = order.assemble(draw("{order.command()} --test-only").pieces, poses)
  expect assembly.fingers([0, -1, -1], 0, 5 * finger) == List.filled(5, finger)
  for x in probes(assembly, order, 0) {
    for y in probes(assembly, order, 1) {
      for z in probes(assembly, order, 2) {
        is_solid = 0 < x < 5 * finger and -t < min(y, z) < 0 and max(y, z) < 2 * finger
        expect assembly.owners([x, y, z]).size == if is_solid { 1 } else { 0 }
      }
    }
  }
}

test "every piece is on the page, with 3 mm of waste all round it" (order: Order) with scenarios {
  expect draw(order.command()).is_well_spaced(order.kerf())
}

test "copies differ only in their names, and share a page with one test joint" (order: Order)
    with scenarios {
  var expected = Map<Text, Drawn>()
  for drawn in draw(order.command()).pieces {
    expected[drawn.id] = drawn.at_origin()
    if drawn.id.starts_with("test-") { continue }
    for id in ["{drawn.id}-copy-2", "{drawn.id}-copy-3"] {
      expected[id] = Drawn { ..drawn.at_origin(), id }
    }
  }

  drawing = draw("{order.command()} --copies 3")
  expect drawing.is_well_spaced(order.kerf())
  expect drawing.pieces.size == expected.size
  expect Map.of(drawing.pieces, drawn => (copy drawn.id, drawn.at_origin())) == expected
}

test "each piece has its listed letter in a frame, and each mate's letter beside that mate" (
  generated: Order,
) with scenarios {
  set_time_limit(120s)
  order = Order { ..generated, lid: each(Style.all) }
  result = run(order.command())
  assembly = order.build_from(workshop.read_drawing(result.stdout))
  parts = listed_parts(result.stderr)
  expect parts.values().sorted() == order.poses().keys().sorted()

  for letter, name in parts {
    engraving = Engraving.read(assembly.engraving(name))
    expect engraving.frames.size == if name == "cover" { 2 } else { 1 }

    // Pieces that reach into each other are jointed, apart from a lid that slides in its slots.
    mates = parts.filter_map((mate_letter, mate) => {
      is_jointed = mate != name
        and "slider" != name
        and "slider" != mate
        and assembly.extent(name).distance_to(assembly.extent(mate)) < 0
      if is_jointed { some(copy mate_letter) } else { none }
    })

    framed = engraving.words.filter(word => engraving.is_framed(word))
    plain = engraving.words.filter(word => not engraving.is_framed(word))
    expect framed.map(word => copy word.text) == [letter]
    expect plain.map(word => copy word.text).sorted() == mates.sorted()
    for word in plain {
      distance = assembly.locate(name, word.bounds).distance_to(assembly.extent(parts[word.text]))
      expect distance < 3 * word.step
    }
  }
}

fn Side.cramped(self) -> Side {
  Side { ..self, first: @first / 20, third: @third.map(extra => extra / 20) }
}

// The same order with narrow compartments at the ends, and tall fingers that let the letters stay
// large enough to reach across them.
fn Order.cramped(self) -> Order {
  Order {
    ..self,
    gauge: 100 + @gauge / 4,
    sides: [@sides[0].cramped(), @sides[1].cramped()],
    divider_height: 900,
    finger: 900,
  }
}

test "only a divider's own letter is in line with its holes or its slot" (generated: Order)
    with scenarios {
  set_time_limit(120s)
  order = each(generated, generated.cramped())
  result = run(order.command())
  assembly = order.build_from(workshop.read_drawing(result.stdout))
  parts = listed_parts(result.stderr)
  for name in parts.values() {
    engraving = Engraving.read(assembly.engraving(name))
    for word in engraving.words.filter(word => not engraving.is_framed(word)) {
      place = assembly.locate(name, word.bounds)
      for letter, other in parts {
        divider = assembly.extent(other)
        is_crossing = other != name
          and other.contains("divider")
          and divider.distance_to(assembly.extent(name)) < 0
        if not is_crossing { continue }
        axis = if other.starts_with("column") { 0 } else { 1 }
        is_in_line = place.low[axis] < divider.high[axis] and divider.low[axis] < place.high[axis]
        expect is_in_line == (word.text == letter)
      }
    }
  }
}

test "the cover is engraved with the plug's outline, just where it has to be glued" (
  generated: Order,
) with scenarios {
  assembly = Order { ..generated, lid: :lift }.build()
  plug = assembly.extent("plug")

  // Half of an odd kerf isn't a whole micrometre, as the engraving's numbers are.
  rounding = micrometre / 2
  expect Engraving.read(assembly.engraving("cover")).frames.any(frame => {
    outline = assembly.locate("cover", frame)
    [0, 1].all(axis => {
      (outline.low[axis] - plug.low[axis]).abs() <= rounding
        and (outline.high[axis] - plug.high[axis]).abs() <= rounding
    })
  })
}

test "the test joint says which kerf it was cut for" (order: Order) with scenarios {
  pieces = draw(order.command() + each("", " --test-only")).pieces
  for (id, text) in [("test-wall", "TEST"), ("test-floor", "KERF {typed(order.kerf())}")] {
    drawn = pieces.first_where(piece => piece.id == id) else panic("a test piece is missing")
    expect Engraving.read(drawn.engraving).words.map(word => copy word.text).join(" ") == text
  }
}

fn listed(lengths: [Int], separator: Str) -> Text {
  lengths.map(length => typed(length)).join(separator) + " mm"
}

test "the sizes on standard error are those of the drawing, and of the box that it makes" (
  generated: Order,
) with scenarios {
  set_time_limit(120s)
  order = Order { ..generated, lid: each(Style.all) }
  result = run(order.command())
  drawing = workshop.read_drawing(result.stdout)
  assembly = order.build_from(drawing)
  extents = order.poses().keys().map(name => assembly.extent(name))
  outside = [0, 1, 2].map(axis => {
    ends = extents.flat_map(extent => [extent.low[axis], extent.high[axis]]).sorted()
    ends[ends.size - 1] - ends[0]
  })

  var expected: List<Text> = [
    "Inside: {listed(order.inside(), " x ")}",
    "Outside: {listed(outside, " x ")}",
  ]
  if order.notch() is some(notch) { expected.push("Notch: {listed(notch.size(), " x ")}") }
  for axis, title in ["Columns", "Rows"] {
    sizes = order.compartments(axis)
    if sizes.size > 1 { expected.push("{title}: {listed(sizes, ", ")}") }
  }

  page = listed([drawing.width, drawing.height], " x ")
  expected.push("Drawing: {page}. Engrave the blue lines, then cut the red.")
  expect result.stderr.lines()[extents.size..].join("\n") == expected.join("\n")
}

test "a notch is refused just if a divider is in its way, and otherwise changes only the front" (
  generated: Order,
  shares: [Share; 2],
) with scenarios {
  set_time_limit(120s)
  order = Order { ..generated, lid: each(:open, :lift, :slide), notch_shares: none }
  notch = order.notch_for(shares)
  command = order.command() + each("", " --copies 2 --sheet 400x10000")
  plain = run(command)
  with_tool(() => {
    notched = run_command(command + notch.option())
    if not order.has_room_for(notch) {
      expect notched.exit_code == 1 and notched.stdout == ""
      expect notched.stderr.contains("the notch would spoil the joint")
      return
    }

    // The page, the title and the place of each piece stay as they were.
    expect notched.exit_code == 0 and notched.stdout.lines()[..2] == plain.stdout.lines()[..2]
    before = workshop.read_drawing(plain.stdout).pieces
    after = workshop.read_drawing(notched.stdout).pieces
    expect after.size == before.size
    for index, drawn in after {
      expect drawn.id == before[index].id and drawn.burned(0) == before[index].burned(0)
      expect (drawn != before[index]) == drawn.id.starts_with("front")
    }
  })
}
