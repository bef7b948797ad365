// The command line, the boxes that it refuses, and printing or saving one drawing. end_to_end/ has
// the command's other tests, by subject.
import server/scenarios { check_all_or_nothing, read_file, run_command }
import ./end_to_end/tool { refusal, with_tool }

test "the drawing is printed, or saved if a file is named" with scenarios {
  with_tool(() => {
    printed = run_command("30x20x9 -t 3 -k 0.2")
    expect printed.exit_code == 0
    expect printed.stdout.contains("<title>30x20x9 mm inside, 3 mm sheet, 0.2 mm kerf</title>")
    expect run_command("30x20x9 -t 3 -k 0.2 -o box.svg").stdout == ""
    expect read_file("box.svg") == printed.stdout
  })
}

test "the test joint comes with the box, or by itself" with scenarios {
  with_tool(() => {
    expect run_command("30x20x9 -t 3 -k 0.2").stdout.count("<g id=\"test-") == 2
    expect run_command("30x20x9 -t 3 -k 0.2 --test-only").stdout.count("<g id=") == 2
  })
}

test "a box that can't be made is refused, and nothing is written" with scenarios {
  with_tool(() => {
    expect run_command("30x20x8 -t 3 -k 0.2 -o old.svg") == refusal(
      1,
      "the height has to be at least 9 mm, for three fingers as wide as the sheet is thick",
    )
    expect read_file("old.svg") == "an earlier drawing"
  })
}

test "a sheet that's thicker than any box allows is refused" with scenarios {
  with_tool(() => {
    expect run_command("30x20x9 -t 3549 -k 0") == refusal(
      1,
      "the width has to be at least 10647 mm, for three fingers as wide as the sheet is thick",
    )
  })
}

test "compartments that don't fit are refused" with scenarios {
  with_tool(() => {
    expect run_command("30x20x9 -t 3 -k 0 -c 6")
      == refusal(1, "the columns need 33 mm with their dividers, which is more than the box has")
    expect run_command("30x20x9 -t 3 -k 0 -r 8,8.5")
      == refusal(1, "the rows leave 0.5 mm unused: make one of them auto")
    expect run_command("30x20x9 -t 3 -k 0 -r 2,auto")
      == refusal(1, "the rows can't be narrower than the sheet is thick, 3 mm")
  })
}

test "the dividers' height makes no difference to a box without any" with scenarios {
  with_tool(() => {
    plain = run_command("30x20x9 -t 3 -k 0")
    for options in ["--divider-height 5", "--divider-height 50", "--divider-height 0 -c 1 -r 1"] {
      expect run_command("30x20x9 -t 3 -k 0 {options}") == plain
    }
  })
}

test "a wrong command line is refused" with scenarios {
  (arguments, complaint) = each(
    ("30x20 -t 3 -k 0", "three lengths"),
    ("30x20x10001 -t 3 -k 0", "three lengths"),
    ("30x20x9 -t 3", "--kerf is needed"),
    ("30x20x9 -t 3 -k -0.1", "from 0 to 10000"),
    ("30x20x9 -t 0 -k 0", "--thickness has to be at least 0.1"),
    ("30x20x9 -t 3 -k 0 --rows 0", "a count from 1"),
    ("30x20x9 -t 3 -k 0 --rows 99999999999", "a count from 1"),
    ("30x20x9 -t 3 -k 0 --columns 10,,auto", "two or more sizes"),
    ("30x20x9 -t 3 -k 0 --copies 0", "--copies"),
    ("30x20x9 -t 3 -k 0 --copies 101", "--copies"),
    ("30x20x9 -t 3 -k 0 --copies 1.5", "--copies"),
    ("30x20x9 -t 3 -k 0 --sheet 600", "two lengths"),
    ("30x20x9 -t 3 -k 0 --sheet 600x400x3", "two lengths"),
    ("30x20x9 -t 3 -k 0 --sheet 0x400", "above 0"),
    ("30x20x9 -t 3 -k 0 --sheet 600x0", "above 0"),
    ("30x20x9 -t 3 -k 0 --sheet 600x10000.001", "up to 10000"),
    ("120x80x40 -t 3 -k 0.15 --notch 24", "--notch"),
    ("30x20x9 -t 3 -k 0 --notch 9x4x3", "two lengths"),
    ("30x20x9 -t 3 -k 0 --notch 9x4.0005", "such as 24x10"),
    ("30x20x9 -t 3 -k 0 --notch 0x4", "above 0"),
    ("30x20x9 -t 3 -k 0 --notch 9x0 --lid closed", "above 0"),
    ("30x20x9 -t 3 -k 0 --notch 10000.001x4", "up to 10000"),
    ("30x20x9 -t 3 -k 3", "--kerf has to be less than --thickness"),
  )

  with_tool(() => {
    result = run_command(arguments)
    expect result.exit_code == 2 and result.stdout == ""
    expect result.stderr.contains(complaint)
  })
}

test "a drawing that can't be saved is reported" with scenarios {
  with_tool(() => {
    expect run_command("30x20x9 -t 3 -k 0 -o nowhere/box.svg")
      == refusal(3, "couldn't write the drawing: \"nowhere/box.svg\": no such file or folder")
  })
}

test "whatever fails, a file holds the old drawing or the new one" with scenarios {
  with_tool(() => check_all_or_nothing("30x20x9 -t 3 -k 0 -o old.svg"))
}
