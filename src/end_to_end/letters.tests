// Builds the box from its SVG, and reads what's engraved on its pieces.
import server/scenarios
import ./engraving { Engraving }
import ./order { Order, Side, Style, typed }
import ./tool { draw, listed_parts, run }
import ./workshop { micrometre }

test "each piece has its listed letter in a frame, and each mate's letter beside that mate" (
  generated: Order,
) with scenarios {
  set_time_limit(120s)
  order = Order { ..generated, lid: each(Style.all) }
  result = run(order.command())
  assembly = order.build_from(workshop.read_drawing(result.stdout))
  parts = listed_parts(result.stderr)
  expect parts.values().sorted() == order.poses().keys().sorted()

  for letter, name in parts {
    engraving = Engraving.read(assembly.engraving(name))
    expect engraving.frames.size == if name == "cover" { 2 } else { 1 }

    // Pieces that reach into each other are jointed, apart from a lid that slides in its slots.
    mates = parts.filter_map((mate_letter, mate) => {
      is_jointed = mate != name
        and "slider" != name
        and "slider" != mate
        and assembly.extent(name).distance_to(assembly.extent(mate)) < 0
      if is_jointed { some(copy mate_letter) } else { none }
    })

    framed = engraving.words.filter(word => engraving.is_framed(word))
    plain = engraving.words.filter(word => not engraving.is_framed(word))
    expect framed.map(word => copy word.text) == [letter]
    expect plain.map(word => copy word.text).sorted() == mates.sorted()
    for word in plain {
      distance = assembly.locate(name, word.bounds).distance_to(assembly.extent(parts[word.text]))
      expect distance < 3 * word.step
    }
  }
}

fn Side.cramped(self) -> Side {
  Side { ..self, first: @first / 20, third: @third.map(extra => extra / 20) }
}

// The same order with narrow compartments at the ends, and tall fingers that let the letters stay
// large enough to reach across them.
fn Order.cramped(self) -> Order {
  Order {
    ..self,
    gauge: 100 + @gauge / 4,
    sides: [@sides[0].cramped(), @sides[1].cramped()],
    divider_height: 900,
    finger: 900,
  }
}

test "only a divider's own letter is in line with its holes or its slot" (generated: Order)
    with scenarios {
  set_time_limit(120s)
  order = each(generated, generated.cramped())
  result = run(order.command())
  assembly = order.build_from(workshop.read_drawing(result.stdout))
  parts = listed_parts(result.stderr)
  for name in parts.values() {
    engraving = Engraving.read(assembly.engraving(name))
    for word in engraving.words.filter(word => not engraving.is_framed(word)) {
      place = assembly.locate(name, word.bounds)
      for letter, other in parts {
        divider = assembly.extent(other)
        is_crossing = other != name
          and other.contains("divider")
          and divider.distance_to(assembly.extent(name)) < 0
        if not is_crossing { continue }
        axis = if other.starts_with("column") { 0 } else { 1 }
        is_in_line = place.low[axis] < divider.high[axis] and divider.low[axis] < place.high[axis]
        expect is_in_line == (word.text == letter)
      }
    }
  }
}

test "the cover is engraved with the plug's outline, just where it has to be glued" (
  generated: Order,
) with scenarios {
  assembly = Order { ..generated, lid: :lift }.build()
  plug = assembly.extent("plug")

  // Half of an odd kerf isn't a whole micrometre, as the engraving's numbers are.
  rounding = micrometre / 2
  expect Engraving.read(assembly.engraving("cover")).frames.any(frame => {
    outline = assembly.locate("cover", frame)
    [0, 1].all(axis => {
      (outline.low[axis] - plug.low[axis]).abs() <= rounding
        and (outline.high[axis] - plug.high[axis]).abs() <= rounding
    })
  })
}

test "the test joint says which kerf it was cut for" (order: Order) with scenarios {
  pieces = draw(order.command() + each("", " --test-only")).pieces
  for (id, text) in [("test-wall", "TEST"), ("test-floor", "KERF {typed(order.kerf())}")] {
    drawn = pieces.first_where(piece => piece.id == id) else panic("a test piece is missing")
    expect Engraving.read(drawn.engraving).words.map(word => copy word.text).join(" ") == text
  }
}
