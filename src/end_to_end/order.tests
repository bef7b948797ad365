// A box as someone would order it: the command to type, and what the finished box has to be like.
// It uses none of the program's code.
import ./tool { draw }
import ./workshop { Assembly, Drawing, Drawn, Pose, micrometre }

// In micrometres.
pub type Gauge = Int where 100 <= it <= 9000

// In hundredths of the thickness, so that every order is possible, and small enough to probe.
pub type Share = Int where 0 <= it < 100
pub type Extra = Int where 0 <= it <= 900

// Which compartments the command has to work out. Those are all as large as the first.
pub type Sizing = all_given | first_auto | ends_auto | counted

// The compartments along one side.
pub data Side { first: Extra, second: Extra?, third: Extra?, sizing: Sizing }

fn Sizing.is_auto(self, index: Int, count: Int) -> Bool {
  match self {
    :all_given => false
    :first_auto => index == 0
    :ends_auto => index == 0 or index == count - 1
    :counted => true
  }
}

pub type Style = open | closed | lift | slide

pub data Order {
  lid: Style,
  gauge: Gauge,
  kerf_share: Share,
  sides: [Side; 2],
  divider_height: Extra,
  headroom: Extra?,
  finger: Extra?,
  notch_shares: [Share; 2]?,  // How far its width and depth are along their ranges.
}

fn Order.scaled(self, hundredths: Int) -> Int { @gauge * hundredths / 100 * micrometre }

pub fn Order.thickness(self) -> Int { @scaled(100) }

pub fn Order.kerf(self) -> Int { @scaled(@kerf_share) }

pub fn Order.compartments(self, axis: Int) -> List<Int> {
  Side { first, second, third, sizing } = @sides[axis]
  others = [second, third].filter_map(extra => extra.map(more => @scaled(100 + more)))
  sizes = [@scaled(first + if others.is_empty() { 300 } else { 100 })] + others
  List.filled_by(sizes.size, at => sizes[if sizing.is_auto(at, sizes.size) { 0 } else { at }])
}

// Where each divider begins.
pub fn Order.dividers(self, axis: Int) -> List<Int> {
  sizes = @compartments(axis)
  List.filled_by(sizes.size - 1, at => sizes[..at + 1].sum() + at * @thickness())
}

pub fn Order.divider_top(self) -> Int { @scaled(300 + @divider_height) }

pub fn Order.inside(self) -> [Int; 3] {
  [width, depth] = [0, 1].map(axis => {
    @compartments(axis).sum(size => size + @thickness()) - @thickness()
  }) else panic("there are two sides")

  [width, depth, @divider_top() + @scaled(@headroom else 0)]
}

pub fn typed(length: Int) -> Text {
  micrometres = length / micrometre
  "{micrometres / 1000}.{(micrometres % 1000).zero_pad(3)}".without_trailing_zeros()
}

// Where a notch is cut from the front.
pub data Notch { left: Int, right: Int, bottom: Int, top: Int }

pub fn Notch.size(self) -> [Int; 2] { [@right - @left, @top - @bottom] }

pub fn Notch.option(self) -> Text { " --notch " + @size().map(length => typed(length)).join("x") }

pub fn Order.notch_for(self, shares: [Share; 2]) -> Notch {
  (w, t, top) = (@inside()[0], @thickness(), @front_rim())
  width = t + (w - 3 * t) / micrometre * shares[0] / 99 * micrometre
  depth = t + (top - 2 * t) / micrometre * shares[1] / 99 * micrometre
  left = (w - width) / micrometre / 2 * micrometre
  Notch { left, right: left + width, bottom: top - depth, top }
}

// Whether a notch misses each divider's fingers, and keeps a thickness from its highest tab.
pub fn Order.has_room_for(self, notch: Notch) -> Bool {
  t = @thickness()
  (edge, count) = (@divider_top() / micrometre, @finger_count(@divider_top()))
  tab_top = (edge - edge / count - (edge % count).ceil_div(2)) * micrometre
  @dividers(0).all(x => {
    distance = max(x - notch.right, notch.left - (x + t))
    distance >= t or notch.bottom >= if distance < 0 { @divider_top() } else { tab_top + t }
  })
}

// A notch is only ordered if it can be cut. The others have a test of their own.
pub fn Order.notch(self) -> Notch? {
  notch = @notch_for(try @notch_shares)
  if @lid != :closed and @has_room_for(notch) { notch } else { none }
}

pub fn Order.command(self) -> Text {
  size = @inside().map(length => typed(length)).join("x")
  var command = "{size} -t {typed(@thickness())} -k {typed(@kerf())}"
  command += " --lid {@lid.name}"
  if @finger is some(extra) { command += " --finger {typed(@scaled(extra))}" }
  if @headroom is not none { command += " --divider-height {typed(@divider_top())}" }
  if @notch() is some(notch) { command += notch.option() }
  for axis, option in ["--columns", "--rows"] {
    sizing = @sides[axis].sizing
    sizes = @compartments(axis)
    words = List.filled_by(sizes.size, at => {
      if sizing.is_auto(at, sizes.size) { "auto" } else { typed(sizes[at]) }
    })

    if sizing == :counted {
      command += " {option} {sizes.size}"
    } else if sizes.size > 1 {
      command += " {option} {words.join(",")}"
    }
  }

  command
}

// Tries every odd count that the thickness allows. A tie goes to the larger.
pub fn Order.finger_count(self, edge: Int) -> Int {
  wanted = @finger.map(extra => @scaled(extra)) else max(10_000 * micrometre, 3 * @thickness())
  var best = 3
  for count in 3..=edge / @thickness() by 2 {
    if (count * wanted - edge).abs() <= (best * wanted - edge).abs() { best = count }
  }

  best
}

fn Order.play(self) -> Int { @scaled(10) }

fn Order.rim(self) -> Int {
  rise = match @lid {
    :open => 0
    :closed | :lift => @thickness()
    :slide => 4 * @thickness() + @play()
  }

  @inside()[2] + rise
}

fn Order.front_rim(self) -> Int {
  if @lid == :slide { @inside()[2] } else { @rim() }
}

// Where each piece belongs, with its drawn face turned inward.
pub fn Order.poses(self) -> Map<Text, Pose> {
  [w, d, h] = @inside()
  t = @thickness()
  rim = @rim()
  play = @play()
  var poses: Map<Text, Pose> = Map.of_pairs([
    ("floor", Pose { corner: [-t, d + t, -t], across: :right, down: :front }),
    ("front", Pose { corner: [w + t, -t, @front_rim()], across: :left, down: :down }),
    ("back", Pose { corner: [-t, d, rim], across: :right, down: :down }),
    ("left", Pose { corner: [-t, -t, rim], across: :back, down: :down }),
    ("right", Pose { corner: [w, d + t, rim], across: :front, down: :down }),
  ])

  match @lid {
    :open => {}
    :closed => poses["top"] = Pose { corner: [-t, -t, h], across: :right, down: :back }
    :slide => poses["slider"] = Pose { corner: [-t, -4 * t, h], across: :right, down: :back }
    :lift => {
      poses["plug"] = Pose { corner: [play, play, h], across: :right, down: :back }
      poses["cover"] = Pose { corner: [-t, -t, rim], across: :right, down: :back }
    }
  }

  for x in @dividers(0) {
    poses["column-divider-at-{typed(x)}"] = Pose {
      corner: [x, -t, @divider_top()],
      across: :back,
      down: :down,
    }
  }

  for y in @dividers(1) {
    poses["row-divider-at-{typed(y)}"] = Pose {
      corner: [-t, y, @divider_top()],
      across: :right,
      down: :down,
    }
  }

  poses
}

// Whether the box that was ordered has material at a point.
pub fn Order.is_solid(self, point: [Int; 3]) -> Bool {
  [w, d, h] = @inside()
  [x, y, z] = point
  t = @thickness()
  if -t < y < 0 and @notch() is some(Notch { left, right, bottom, top }) {
    if left < x < right and bottom < z < top { return false }
  }

  if z > h { return @is_solid_above(x, y, z - h) }
  if not (-t < x < w + t and -t < y < d + t and -t < z) { return false }
  if not (0 < x < w and 0 < y < d and 0 < z) { return true }
  z < @divider_top() and [0, 1].any(axis => @dividers(axis).any(at => at < point[axis] < at + t))
}

// The same, for a point that's `rise` above the inside height.
fn Order.is_solid_above(self, x: Int, y: Int, rise: Int) -> Bool {
  [w, d, _] = @inside()
  t = @thickness()
  play = @play()
  is_over_box = -t < x < w + t and -t < y < d + t
  is_over_wall = is_over_box and not (0 < x < w and 0 < y < d)
  match @lid {
    :open => false
    :closed => is_over_box and rise < t
    :lift if rise < t => is_over_wall or (play < x < w - play and play < y < d - play)
    :lift => is_over_box and rise < 2 * t
    :slide => {
      slot_end = d - max(2 * t, d / micrometre / 8 * micrometre)
      third = w / micrometre / 3 * micrometre
      is_slot = y < slot_end and rise < t + play
      is_wall = is_over_wall and (x < 0 or x > w or y > d) and rise < 4 * t + play and not is_slot
      is_handle = third < x < w - third and -4 * t < y < -t
      is_lid = is_over_box and (y < slot_end or (play < x < w - play and y < d))
      is_wall or (rise < t and (is_lid or is_handle))
    }
  }
}

pub fn Order.build(self) -> Assembly { @build_from(draw(@command())) }

pub fn Order.build_from(self, drawing: Drawing) -> Assembly {
  @assemble(drawing.pieces.filter(drawn => not drawn.id.starts_with("test-")), @poses())
}

pub fn Order.assemble(self, pieces: [Drawn], poses: Map<Text, Pose>) -> Assembly {
  expect pieces.map(drawn => copy drawn.id).sorted() == poses.keys().sorted()

  var assembly = Assembly(@thickness(), @kerf())
  for drawn in pieces {
    expect drawn.is_one_piece()
    expect drawn.keeps_its_engraving(@kerf())
    assembly.add(drawn, poses.get(drawn.id) else panic("every piece has a pose"))
  }

  assembly
}
