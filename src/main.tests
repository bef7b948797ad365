// These tests run the real main on a simulated machine.
import server/scenarios {
  CommandResult, check_all_or_nothing, check_concurrent, read_file, run_command, write_file,
}
import ./end_to_end/tool { refusal, tray, with_tool }

test "the drawing is printed, or saved if a file is named" with scenarios {
  with_tool(() => {
    printed = run_command("30x20x9 -t 3 -k 0.2")
    expect printed.exit_code == 0
    expect printed.stdout.contains("<title>30x20x9 mm inside, 3 mm sheet, 0.2 mm kerf</title>")
    expect run_command("30x20x9 -t 3 -k 0.2 -o box.svg").stdout == ""
    expect read_file("box.svg") == printed.stdout
  })
}

test "the test joint comes with the box, or by itself" with scenarios {
  with_tool(() => {
    expect run_command("30x20x9 -t 3 -k 0.2").stdout.count("<g id=\"test-") == 2
    expect run_command("30x20x9 -t 3 -k 0.2 --test-only").stdout.count("<g id=") == 2
  })
}

test "a box that can't be made is refused, and nothing is written" with scenarios {
  with_tool(() => {
    expect run_command("30x20x8 -t 3 -k 0.2 -o old.svg") == refusal(
      1,
      "the height has to be at least 9 mm, for three fingers as wide as the sheet is thick",
    )
    expect read_file("old.svg") == "an earlier drawing"
  })
}

test "a sheet that's thicker than any box allows is refused" with scenarios {
  with_tool(() => {
    expect run_command("30x20x9 -t 3549 -k 0") == refusal(
      1,
      "the width has to be at least 10647 mm, for three fingers as wide as the sheet is thick",
    )
  })
}

test "compartments that don't fit are refused" with scenarios {
  with_tool(() => {
    expect run_command("30x20x9 -t 3 -k 0 -c 6")
      == refusal(1, "the columns need 33 mm with their dividers, which is more than the box has")
    expect run_command("30x20x9 -t 3 -k 0 -r 8,8.5")
      == refusal(1, "the rows leave 0.5 mm unused: make one of them auto")
    expect run_command("30x20x9 -t 3 -k 0 -r 2,auto")
      == refusal(1, "the rows can't be narrower than the sheet is thick, 3 mm")
  })
}

test "the dividers' height makes no difference to a box without any" with scenarios {
  with_tool(() => {
    plain = run_command("30x20x9 -t 3 -k 0")
    for options in ["--divider-height 5", "--divider-height 50", "--divider-height 0 -c 1 -r 1"] {
      expect run_command("30x20x9 -t 3 -k 0 {options}") == plain
    }
  })
}

test "a wrong command line is refused" with scenarios {
  (arguments, complaint) = each(
    ("30x20 -t 3 -k 0", "three lengths"),
    ("30x20x10001 -t 3 -k 0", "three lengths"),
    ("30x20x9 -t 3", "--kerf is needed"),
    ("30x20x9 -t 3 -k -0.1", "from 0 to 10000"),
    ("30x20x9 -t 0 -k 0", "--thickness has to be at least 0.1"),
    ("30x20x9 -t 3 -k 0 --rows 0", "a count from 1"),
    ("30x20x9 -t 3 -k 0 --rows 99999999999", "a count from 1"),
    ("30x20x9 -t 3 -k 0 --columns 10,,auto", "two or more sizes"),
    ("30x20x9 -t 3 -k 0 --copies 0", "--copies"),
    ("30x20x9 -t 3 -k 0 --copies 101", "--copies"),
    ("30x20x9 -t 3 -k 0 --copies 1.5", "--copies"),
    ("30x20x9 -t 3 -k 0 --sheet 600", "two lengths"),
    ("30x20x9 -t 3 -k 0 --sheet 600x400x3", "two lengths"),
    ("30x20x9 -t 3 -k 0 --sheet 0x400", "above 0"),
    ("30x20x9 -t 3 -k 0 --sheet 600x0", "above 0"),
    ("30x20x9 -t 3 -k 0 --sheet 600x10000.001", "up to 10000"),
    ("120x80x40 -t 3 -k 0.15 --notch 24", "--notch"),
    ("30x20x9 -t 3 -k 0 --notch 9x4x3", "two lengths"),
    ("30x20x9 -t 3 -k 0 --notch 9x4.0005", "such as 24x10"),
    ("30x20x9 -t 3 -k 0 --notch 0x4", "above 0"),
    ("30x20x9 -t 3 -k 0 --notch 9x0 --lid closed", "above 0"),
    ("30x20x9 -t 3 -k 0 --notch 10000.001x4", "up to 10000"),
    ("30x20x9 -t 3 -k 3", "--kerf has to be less than --thickness"),
  )

  with_tool(() => {
    result = run_command(arguments)
    expect result.exit_code == 2 and result.stdout == ""
    expect result.stderr.contains(complaint)
  })
}

test "a drawing that can't be saved is reported" with scenarios {
  with_tool(() => {
    expect run_command("30x20x9 -t 3 -k 0 -o nowhere/box.svg")
      == refusal(3, "couldn't write the drawing: \"nowhere/box.svg\": no such file or folder")
  })
}

test "whatever fails, a file holds the old drawing or the new one" with scenarios {
  with_tool(() => check_all_or_nothing("30x20x9 -t 3 -k 0 -o old.svg"))
}

const drawer = "400x280x50 -t 3 -k 0.15 --lid lift --columns 5 --rows 3 --sheet 600x400"

test "a drawer tray takes four sheets along the grain, and three if it may turn" with scenarios {
  with_tool(() => {
    upright = run_command("{drawer} --keep-grain -o tray.svg")
    expect upright.exit_code == 0 and upright.stdout == ""
    expect upright.stderr.contains("Sheets: 4 of 600 x 400 mm.")
    expect not upright.stderr.contains("Left over")
    fourth = read_file("tray-4.svg") else panic("there's no fourth sheet")

    turned = run_command("{drawer} -o tray.svg")
    expect turned.exit_code == 0 and turned.stdout == ""
    expect turned.stderr.ends_with("\nLeft over from before: tray-4.svg\n")
    expect read_file("tray-4.svg") == fourth and read_file("tray.svg") is none
    for number in 1..=3 {
      expect read_file("tray-{number}.svg")?.contains("kerf, sheet {number} of 3</title>") == true
    }
  })
}

test "the sheets are no more than the workshop expects" with scenarios {
  (arguments, total) = each(
    ("120x80x30 --sheet 92.45x132.45", "Sheets: 3 of 92.45 x 132.45 mm."),
    (
      "120x80x40 --lid slide --columns 3 --rows 2 --copies 12 --sheet 600x400",
      "Sheets: 4 of 600 x 400 mm.",
    ),
  )

  with_tool(() => {
    result = run_command("{arguments} -t 3 -k 0.15 -o tray.svg")
    expect result.exit_code == 0 and result.stdout == "" and result.stderr.contains(total)
  })
}

test "each sheet is listed after the sizes, and a test joint with no room is left out"
    with scenarios {
  with_tool(() => {
    result = run_command("50x50x50 -t 3 -k 0.15 --lid closed --sheet 62.45x62.45 -o cube.svg")
    expect result == CommandResult {
      stderr: """
        A  floor
        B  front
        C  back
        D  left
        E  right
        F  top
        Inside: 50 x 50 x 50 mm
        Outside: 56 x 56 x 56 mm
        Sheet 1: A
        Sheet 2: B
        Sheet 3: C
        Sheet 4: D
        Sheet 5: E
        Sheet 6: F
        Sheets: 6 of 62.45 x 62.45 mm. Engrave the blue lines, then cut the red.
        No room for the test joint: use --test-only.

        """,
    }
  })
}

test "a single sheet is printed, or saved with its number" with scenarios {
  with_tool(() => {
    command = "30x20x9 -t 3 -k 0.2 --copies 2 --sheet 300x200"
    printed = run_command(command)
    expect printed.exit_code == 0 and printed.stdout.contains(", sheet 1 of 1</title>")
    expect printed.stderr.contains("\nSheet 1: A, A, B, B, C, C, D, D, E, E, test joint\n")
    expect run_command("{command} -o box.svg") == CommandResult { stderr: printed.stderr }
    expect run_command("{command} -o box").exit_code == 0
    expect read_file("box-1.svg") == printed.stdout and read_file("box-1") == printed.stdout
  })
}

test "several sheets can't be printed" with scenarios {
  with_tool(() => {
    expect run_command("300x200x100 -t 3 -k 0.15 --lid closed --sheet 600x400")
      == refusal(2, "this takes 2 sheets: use -o to save a file for each")
  })
}

test "a part that can't fit is named, and nothing is written" with scenarios {
  with_tool(() => {
    expect run_command("120x80x30 -t 3 -k 0.15 --sheet 132.449x92.45 -o tray.svg")
      == refusal(1, "floor doesn't fit: this box needs a sheet of 132.45 x 92.45 mm")
    expect run_command("30x40x90 -t 3 -k 0 --copies 2 --sheet 90x60 --keep-grain -o tray.svg")
      == refusal(1, "front doesn't fit: this box needs a sheet of 52 x 99 mm")
    expect read_file("tray-1.svg") is none
  })
}

test "with --test-only, just the joint has to fit" with scenarios {
  with_tool(() => {
    expect run_command("300x200x90 -t 3 -k 0 --test-only --copies 9 --sheet 36x39").stderr == """
      Sheet 1: test joint
      Sheets: 1 of 36 x 39 mm. Engrave the blue lines, then cut the red.

      """
    expect run_command("300x200x90 -t 3 -k 0 --test-only --sheet 36x38.999 -o joint.svg")
      == refusal(1, "the test joint doesn't fit on one sheet")
  })
}

test "--keep-grain does nothing without --sheet" with scenarios {
  with_tool(() => {
    expect run_command("30x20x9 -t 3 -k 0 --keep-grain") == run_command("30x20x9 -t 3 -k 0")
  })
}

test "a sheet that can't be written is named, and the others stay as they were" with scenarios {
  with_tool(() => {
    command = "300x200x100 -t 3 -k 0.15 --lid closed --sheet 600x400 -o box.svg"
    write_file("box-1.svg", "old\n")
    write_file("box-2.svg/keep.txt", "a folder is in the way\n")
    expect run_command(command)
      == refusal(3, "box-1.svg isn't an earlier sheet: move it, or use another name")
    expect read_file("box-1.svg") == "old\n"

    earlier = run_command("120x80x40 -t 3 -k 0.1 --sheet 600x400").stdout
    write_file("box-1.svg", earlier)
    expect run_command(command)
      == refusal(3, "couldn't write the drawing: \"box-2.svg\": it's a folder")
    expect read_file("box-1.svg") == earlier
    expect read_file("box-2.svg/keep.txt") == "a folder is in the way\n"
  })
}

test "two runs that save the same sheets at once don't mix them" with scenarios {
  with_tool(
    () => check_concurrent(
      "30x20x9 -t 3 -k 0 --sheet 60x60 -o box.svg",
      "30x20x10 -t 3 -k 0 --sheet 60x60 -o box.svg",
    )
  )
}

test "a sheet doesn't replace another box's drawing" with scenarios {
  with_tool(() => {
    expect run_command("{tray} --sheet 600x400 -o box.svg").exit_code == 0
    expect run_command("50x50x50 -t 3 -k 0.15 -o box-2.svg").exit_code == 0
    before = [read_file("box-1.svg"), read_file("box-2.svg")]
    expect run_command("{tray} --sheet 140x140 -o box.svg")
      == refusal(3, "box-2.svg isn't an earlier sheet: move it, or use another name")
    expect [read_file("box-1.svg"), read_file("box-2.svg")] == before
  })
}

test "a drawing that's saved during another run isn't replaced by its sheet" with scenarios {
  has_earlier_sheets = each(false, true)
  sheets = "30x20x9 -t 3 -k 0 --sheet 60x60 -o box.svg"
  with_tool(() => {
    if has_earlier_sheets { expect run_command(sheets).exit_code == 0 }
    check_concurrent(sheets, "30x20x10 -t 3 -k 0 -o box-2.svg")
  })
}

test "following the advice about the test joint leaves the box's sheets alone" with scenarios {
  command = "50x50x50 -t 3 -k 0.15 --lid closed --sheet 62.45x62.45"
  with_tool(() => {
    expect run_command("{command} -o cube.svg").stderr.contains("use --test-only")
    sheets = List.filled_by(6, index => read_file("cube-{index + 1}.svg"))
    printed = run_command("{command} --test-only")
    expect printed.stdout.contains(", sheet 1 of 1</title>")
    expect run_command("{command} -o cube.svg --test-only")
      == CommandResult { stderr: printed.stderr }
    expect read_file("cube.svg") == printed.stdout
    expect List.filled_by(6, index => read_file("cube-{index + 1}.svg")) == sheets
  })
}

test "every old sheet that's left over is named, even after a gap" with scenarios {
  command = "{tray} --sheet 140x140 -o b.svg"
  with_tool(() => {
    expect run_command("{command} --copies 3").stderr.contains("Sheets: 6 of")
    write_file("b-7.svg", "<svg>\n<title>120x80x40 mm inside, sheet 7 of 12</title>\n</svg>\n")
    expect run_command(command).stderr
      .ends_with("\nLeft over from before: b-3.svg, b-4.svg, b-5.svg, b-6.svg, b-7.svg\n")

    scenarios.remove_file("b-3.svg")
    write_file("b-5.svg", run_command(tray).stdout)
    write_file("b-6.svg", run_command("{tray} --sheet 600x400").stdout)
    write_file("b-8.svg/keep.txt", "a folder isn't a sheet\n")
    write_file("b-10.svg", "<svg>\n<title>120x80x40 mm inside, sheet 10 of 12</title>\n</svg>\n")
    result = run_command(command)
    expect result.exit_code == 0
    expect result.stderr.ends_with("\nLeft over from before: b-4.svg, b-7.svg, b-10.svg\n")
  })
}

test "the order of the sheet's sides doesn't cost a sheet" with scenarios {
  (width, height) = each((600, 400), (400, 600))
  with_tool(() => {
    result = run_command(
      "190x160x100 -t 3 -k 0.15 --lid slide -c 3 -r 2 --sheet {width}x{height} -o box.svg"
    )

    expect result.exit_code == 0 and result.stderr.contains("Sheets: 1 of {width} x {height} mm.")
    expect read_file("box-1.svg")?.contains("width=\"{width}mm\" height=\"{height}mm\"") == true
  })
}

test "copies take no more sheets together than they would in two runs" with scenarios {
  (arguments, count) = each(
    ("210x170x90 --lid lift --copies 2", 2),
    ("80x50x80 --lid closed --copies 12", 2),
    ("80x120x90 --rows 2 --keep-grain --copies 13", 4),
  )

  with_tool(() => {
    result = run_command("{arguments} -t 3 -k 0.15 --sheet 600x400 -o box.svg")
    expect result.exit_code == 0 and result.stderr.contains("Sheets: {count} of 600 x 400 mm.")
  })
}
