import ./length { mm }

fn blank(name: Str, width: Size, height: Size) -> Piece {
  Piece { name, width: width * mm, height: height * mm, cuts: [] }
}

const joint = [blank("test-wall", 30, 15), blank("test-floor", 30, 15)]

// The names on each sheet, with a kerf of 1 mm, so that cuts are 4 mm apart.
fn names(parts: [Piece], width: Length, height: Length, may_turn: Bool) -> List<Text> {
  nest(parts, 1, joint, Stock { width, height, may_turn }, mm).map(nest => names_in(nest))
}

fn names_in(nest: Nest) -> Text {
  nest.page.pieces.map(placed => copy placed.piece.name).sorted().join(" ")
}

test "exactly 3 mm and a kerf is enough, between pieces and at the edge" {
  parts = [blank("a", 10, 10), blank("b", 10, 10)]
  may_turn = each(false, true)
  expect names(parts, 32_000, 18_000, may_turn) == ["a b"]
  expect names(parts, 18_000, 32_000, may_turn) == ["a b"]
  expect names(parts, 31_999, 31_999, may_turn) == ["a", "b"]
  expect names(parts, 32_000, 17_999, may_turn) fails Misfit.part("a", 18_000, 18_000)
}

test "the first part that can't fit is named, with a sheet that would take every part" {
  parts = [blank("small", 5, 5), blank("tall", 20, 60), blank("wide", 50, 30)]
  expect names(parts, 20_000, 20_000, true) fails Misfit.part("tall", 68_000, 38_000)
  expect names(parts, 20_000, 20_000, false) fails Misfit.part("tall", 58_000, 68_000)
  expect names(parts, 30_000, 70_000, true) fails Misfit.part("wide", 68_000, 38_000)
  expect names(parts, 1, 1, true) fails Misfit.part("small", 68_000, 38_000)
  expect names(parts, 38_000, 68_000, true).size == 2
  expect names(parts, 58_000, 68_000, false).size == 2
}

test "the test joint goes where both its pieces fit, and never costs a sheet" {
  parts = [blank("a", 40, 30), blank("b", 40, 20)]
  expect names(parts, 48_000, 61_999, false) == ["a", "b"]
  expect names([parts[0], parts[0], parts[1]], 48_000, 71_999, false) == ["a b", "a"]
  expect names([parts[0], parts[0], parts[0]], 48_000, 76_000, false)
    == ["a a", "a test-floor test-wall"]
}

fn joint_alone(width: Length, height: Length, may_turn: Bool) -> Text {
  names_in(nest_joint(joint, Stock { width, height, may_turn }, mm))
}

test "by itself, the test joint has to fit on one sheet" {
  expect joint_alone(38_000, 42_000, false) == "test-floor test-wall"
  expect joint_alone(42_000, 38_000, true) == "test-floor test-wall"
  expect joint_alone(42_000, 38_000, false) fails Misfit.test_joint
  expect joint_alone(38_000, 41_999, true) fails Misfit.test_joint
}

test "copies are numbered in the order of the sheets" {
  stock = Stock { width: 32_000, height: 18_000, may_turn: true }
  var pages = nest([blank("a", 10, 10)], 3, joint, stock, mm).map(nest => copy nest.page)
  copying.number(edit pages)
  expect pages.map(page => page.pieces.map(placed => copy placed.piece.name))
    == [["a", "a-copy-2"], ["a-copy-3"]]
}
