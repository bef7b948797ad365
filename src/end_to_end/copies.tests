// Several boxes at once, with --copies. on_sheets.tests has them on sheets.
import server/scenarios { run_command }
import ./order { Order }
import ./tool { draw, with_tool }
import ./workshop { Drawn }

test "one copy is the default, and the test joint by itself has no more" with scenarios {
  with_tool(() => {
    expect run_command("30x20x9 -t 3 -k 0.2 --copies 1") == run_command("30x20x9 -t 3 -k 0.2")
    expect run_command("30x20x9 -t 3 -k 0.2 --test-only --copies 100")
      == run_command("30x20x9 -t 3 -k 0.2 --test-only")
  })
}

test "copies differ only in their names, and share a page with one test joint" (order: Order)
    with scenarios {
  var expected = Map<Text, Drawn>()
  for drawn in draw(order.command()).pieces {
    expected[drawn.id] = drawn.at_origin()
    if drawn.id.starts_with("test-") { continue }
    for id in ["{drawn.id}-copy-2", "{drawn.id}-copy-3"] {
      expected[id] = Drawn { ..drawn.at_origin(), id }
    }
  }

  drawing = draw("{order.command()} --copies 3")
  expect drawing.is_well_spaced(order.kerf())
  expect drawing.pieces.size == expected.size
  expect Map.of(drawing.pieces, drawn => (copy drawn.id, drawn.at_origin())) == expected
}
