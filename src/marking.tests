import ./box { Notch, Request }

const tray = Request {
  width: 90_000,
  depth: 60_000,
  height: 30_000,
  thickness: 3000,
  finger_width: 10_000,
}

// A part's letters, from left to right and then from the top. Its own is in brackets.
fn reading(request: Request, part: Part) -> Text {
  placed =
    letters(Box(request), part).sorted_by(label => (label.area.middle().x, label.area.middle().y))
  placed.map(label => if label.is_framed { "[{label.text}]" } else { copy label.text }).join(" ")
}

// The floor is A, the front B, the back C, the left D and the right E.
test "each edge has the letter of the part that meets it, as seen from inside" {
  expect reading(tray, :floor) == "D C [A] B E"
  expect reading(tray, :front) == "E [B] A D"
  expect reading(tray, :back) == "D [C] A E"
  expect reading(tray, :left) == "B [D] A C"
  expect reading(tray, :right) == "C [E] A B"
  expect reading(Request { ..tray, lid: :closed }, :top) == "D B [F] C E"
}

test "holes and slots have the letter of the divider that goes there" {
  divided = Request { ..tray, columns: [20_000, 40_000, none], rows: [20_000, none] }
  expect reading(divided, :back) == "D F [C] A G E"
  expect reading(divided, :front) == "E G [B] A F D"
  expect reading(divided, :column_divider(20_000)) == "B H [F] C"
  expect reading(divided, :row_divider(20_000)) == "D F [H] G E"
}

test "a wall's letter stays between the edge and the holes of a divider that's near it" {
  box = Box(Request { ..tray, thickness: 1000, columns: [2000, none] })
  left_wall = letters(box, :back).first_where(label => label.text == "D") else panic("there's no D")

  // The back's drawing begins at the outside of the left wall.
  expect left_wall.area.x.high <= 1000 + 2000
}

test "letters find room among a thousand of the narrowest compartments" {
  box = Box(Request {
    width: 199_900,
    depth: 300,
    height: 300,
    thickness: 100,
    finger_width: 0,
    columns: List.filled(1000, none),
  })

  expect letters(box, :front).size == 1003
  expect letters(box, :column_divider(199_700)).size == 3
}

test "a notch that's clear of the front's letters leaves them alone, even if they had to shrink" {
  box = Box(Request { ..tray, height: each(15_000, 30_000) })
  notched = box.with_notch(Notch { width: 24_000, depth: 4000 })
  expect letters(notched, :front) == letters(box, :front)
}

// In the front's drawing, the inside runs from 3 to 93 mm across, and from 0 to 30 mm down.
fn framed_letter(notch: Notch) -> Label {
  letters(Box(tray).with_notch(notch), :front).last() else panic("there are no letters")
}

test "the front's own letter moves beside a deep notch, at its full size" {
  label = framed_letter(Notch { width: 24_000, depth: each(14_999, 27_000) })
  expect label.area.middle() == Spot { x: 19_500, y: 15_000 }
  expect label.area.y.length() == 10_500
}

test "it moves under the largest notch, and fills most of the strip that's left" {
  area = framed_letter(Notch { width: 84_000, depth: 27_000 }).area
  expect 27_000 <= area.y.low and area.y.high <= 30_000
  expect area.y.length() > 2500
}

test "letters find room round the largest notch in the thinnest sheet" {
  size = each(300, 10_000_000)
  box = Box(Request { ..tray, width: size, height: size, thickness: 100 })
  expect letters(box.with_notch(Notch { width: size - 200, depth: size - 100 }), :front).size == 4
}
