// The thumb notch: what it changes, and when it's refused.
import server/scenarios { read_file, run_command }
import ./order { Order, Share }
import ./tool { refusal, run, tray, with_tool }
import ./workshop

test "a notch adds four corners to the drawing, and a line to the sizes" with scenarios {
  (command, size, corners) = each(
    (
      "66x30x40 -t 3 -k 0.2 --lid open --finger 30",
      "24x10",
      "L27.4,3.2 L27.4,13.2 L51.2,13.2 L51.2,3.2 ",
    ),
    (
      "120x80x40 -t 3 -k 0.15 --lid lift --columns 3 --finger 30",
      "24x10",
      "L177,92.45 L177,102.45 L200.85,102.45 L200.85,92.45 ",
    ),
    (
      "66x30x40 -t 3 -k 0.2 --lid slide --finger 30",
      "25.5x8",
      "L26.65,61.9 L26.65,69.9 L51.95,69.9 L51.95,61.9 ",
    ),
  )

  with_tool(() => {
    plain = run_command(command)
    notched = run_command("{command} --notch {size}")
    line = "Notch: {size.replace("x", " x ")} mm\n"
    expect notched.exit_code == 0
    expect notched.stdout.count(corners) == 1 and notched.stderr.count(line) == 1
    expect notched.stdout.replace(corners, "") == plain.stdout
    expect notched.stderr.replace(line, "") == plain.stderr
  })
}

test "notched copies go onto sheets" with scenarios {
  with_tool(() => {
    result = run_command("{tray} --notch 114x3 --copies 2 --sheet 600x400 -o tray.svg")
    expect result.exit_code == 0 and result.stdout == ""
    expect result.stderr.contains("Outside: 126 x 86 x 43 mm\nNotch: 114 x 3 mm\nSheet 1: ")
  })
}

test "a notch that can't be cut is refused, and nothing is written" with scenarios {
  (options, message) = each(
    ("--notch 114.001x10", "the notch has to be from 3 x 3 to 114 x 37 mm"),
    ("--lid lift --notch 24x2.999", "the notch has to be from 3 x 3 to 114 x 40 mm"),
    ("--lid slide -c 2 --notch 24x37.001", "the notch has to be from 3 x 3 to 114 x 37 mm"),
    ("--lid closed --notch 24x10", "a closed box has no edge for a notch"),
    ("--lid closed --notch 999x1", "a closed box has no edge for a notch"),
    (
      "-c 2 --notch 24x10",
      "the notch would spoil the joint with the divider at 58.5 mm: "
        + "make the notch smaller, or move or lower the divider",
    ),
  )

  with_tool(() => {
    for more in ["", " --sheet 600x400", " --test-only"] {
      expect run_command("{tray} {options}{more} -o old.svg") == refusal(1, message)
    }

    expect read_file("old.svg") == "an earlier drawing" and read_file("old-1.svg") is none

    // These would take several sheets, but there's no use in asking for -o.
    expect run_command("{tray} {options} --sheet 140x100") == refusal(1, message)
  })
}

test "every other reason for refusing a box comes before the notch's" with scenarios {
  options = each(
    "-c 2 --divider-height 8",
    "-c 2 --divider-height 41",
    "-r 50",
    "--sheet 100x100",
    "--sheet 20x20 --test-only",
  )

  command = "{tray} --lid {each("open", "closed")} {options}"
  with_tool(() => {
    plain = run_command(command)
    expect plain.exit_code == 1 and run_command("{command} --notch 200x10") == plain
  })
}

test "a sheet that's too small is reported before the notch, but the need for -o isn't"
    with scenarios {
  command = "{tray} --columns 2 --notch 24x10"
  with_tool(() => {
    expect run_command("{command} --sheet 100x100")
      == refusal(1, "floor doesn't fit: this box needs a sheet of 132.45 x 92.45 mm")
    expect run_command("{command} --sheet 140x100") == run_command(command)
  })
}

test "a notch is refused just if a divider is in its way, and otherwise changes only the front" (
  generated: Order,
  shares: [Share; 2],
) with scenarios {
  set_time_limit(120s)
  order = Order { ..generated, lid: each(:open, :lift, :slide), notch_shares: none }
  notch = order.notch_for(shares)
  command = order.command() + each("", " --copies 2 --sheet 400x10000")
  plain = run(command)
  with_tool(() => {
    notched = run_command(command + notch.option())
    if not order.has_room_for(notch) {
      expect notched.exit_code == 1 and notched.stdout == ""
      expect notched.stderr.contains("the notch would spoil the joint")
      return
    }

    // The page, the title and the place of each piece stay as they were.
    expect notched.exit_code == 0 and notched.stdout.lines()[..2] == plain.stdout.lines()[..2]
    before = workshop.read_drawing(plain.stdout).pieces
    after = workshop.read_drawing(notched.stdout).pieces
    expect after.size == before.size
    for index, drawn in after {
      expect drawn.id == before[index].id and drawn.burned(0) == before[index].burned(0)
      expect (drawn != before[index]) == drawn.id.starts_with("front")
    }
  })
}
