// Saves sheets in a folder where their names may be taken, and looks at what became of each file.
import file_details
import io
import server/scenarios {
  CommandResult, check_concurrent, main_host, read_file, run_command, write_file,
}
import ../fake_files { fake_drawing, fake_sheet }
import ./tool { refusal, tray, with_tool }

// What has a sheet's name before the run.
type Occupant =
  | nothing
  | sheet
  | read_only_sheet
  | unreadable_sheet
  | renamed_sheet
  | drawing
  | read_only_drawing
  | empty_file
  | folder
  | link_to_sheet

// Those of b-1.svg to b-12.svg.
type Occupants = [Occupant; 12]

const job = "30x20x9 -t 3 -k 0 --sheet 45x40"
const sheet_count = 3

// How the titles of the files that are there already begin.
const description = "9x9x9 mm inside"

fn Occupant.put(self, number: Int) {
  name = "b-{number}.svg"
  sheet = fake_sheet(description, "{number}", 20)
  match self {
    :nothing => {}
    :sheet | :read_only_sheet | :unreadable_sheet => write_file(name, sheet)
    :renamed_sheet => write_file(name, fake_sheet(description, "1{number}", 200))
    :drawing | :read_only_drawing => write_file(name, fake_drawing(description))
    :empty_file => write_file(name, "")
    :folder => write_file("{name}/keep.txt", sheet)
    :link_to_sheet => write_file("linked-{number}", sheet)
  }

  main_host()
    .run_function(
      () => match self {
        :read_only_sheet | :read_only_drawing => file_details.chmod("./{name}", 0o444)
        :unreadable_sheet => file_details.chmod("./{name}", 0o200)
        :link_to_sheet =>
          file_details.make_symlink_below(io.Folder.open_to_edit("."), name, "linked-{number}")
        else => {}
      } catch e {
        panic("{e}")
      }
    )
}

// What the command says if this is where a sheet has to go.
fn Occupant.complaint(self, name: Str) -> Text? {
  match self {
    :nothing | :sheet => none
    :folder => "couldn't write the drawing: \"{name}\": it's a folder"
    :link_to_sheet => {
      "couldn't write the drawing: \"{name}\": it's a symbolic link, which isn't followed"
    }
    :read_only_sheet | :read_only_drawing => {
      "couldn't write the drawing: \"{name}\": access is denied"
    }
    :unreadable_sheet | :renamed_sheet | :drawing | :empty_file => {
      "{name} isn't an earlier sheet: move it, or use another name"
    }
  }
}

// A file that's replaced or written gets another inode or time.
fn listing() -> List<io.Entry> {
  main_host().run_function(() => io.list(".") catch e { panic("{e}") })
}

fn among(occupants: [Occupant], scene: fn()) {
  with_tool(() => {
    for index, occupant in occupants { occupant.put(index + 1) }
    scene()
  })
}

fn is_new_sheet(name: Str) -> Bool { name is "b-1.svg" | "b-2.svg" | "b-3.svg" }

test "only earlier sheets are replaced, and otherwise the first name in the way is reported" (
  occupants: Occupants,
) with scenarios {
  among(occupants, () => {
    before = listing()
    result = run_command("{job} -o b.svg")
    for index, occupant in occupants[..sheet_count] {
      complaint = occupant.complaint("b-{index + 1}.svg") else continue
      expect result == refusal(3, complaint)
      expect listing() == before
      return
    }

    expect result.exit_code == 0
    expect listing().filter(entry => not is_new_sheet(entry.name))
      == before.filter(entry => not is_new_sheet(entry.name))
    for number in 1..=sheet_count {
      expect read_file("b-{number}.svg")?.contains("kerf, sheet {number} of 3</title>") == true
    }
  })
}

test "the test joint is saved under the name that was typed, whatever has the sheets' names" (
  occupants: Occupants,
) with scenarios {
  among(occupants, () => {
    before = listing()
    printed = run_command("{job} --test-only")
    expect run_command("{job} --test-only -o b.svg") == CommandResult { stderr: printed.stderr }
    expect read_file("b.svg") == printed.stdout
    expect listing().filter(entry => entry.name != "b.svg") == before
  })
}

test "the earlier sheets beyond the new set are all named, and nothing else is" (
  occupants: Occupants,
) with scenarios {
  beyond = occupants[sheet_count..]
  var names = List<Text>()
  for index, occupant in beyond {
    if occupant is :sheet | :read_only_sheet { names.push("b-{sheet_count + index + 1}.svg") }
  }

  among(List.filled(sheet_count, Occupant.sheet) + beyond, () => {
    result = run_command("{job} -o b.svg")
    expect result.exit_code == 0
    expect result.stderr.cut_text("Left over from before: ").1
      == if names.is_empty() { none } else { some("{names.join(", ")}\n") }
  })
}

test "a single sheet is printed, or saved with its number" with scenarios {
  with_tool(() => {
    command = "30x20x9 -t 3 -k 0.2 --copies 2 --sheet 300x200"
    printed = run_command(command)
    expect printed.exit_code == 0 and printed.stdout.contains(", sheet 1 of 1</title>")
    expect printed.stderr.contains("\nSheet 1: A, A, B, B, C, C, D, D, E, E, test joint\n")
    expect run_command("{command} -o box.svg") == CommandResult { stderr: printed.stderr }
    expect run_command("{command} -o box").exit_code == 0
    expect read_file("box-1.svg") == printed.stdout and read_file("box-1") == printed.stdout
  })
}

test "several sheets can't be printed" with scenarios {
  with_tool(() => {
    expect run_command("300x200x100 -t 3 -k 0.15 --lid closed --sheet 600x400")
      == refusal(2, "this takes 2 sheets: use -o to save a file for each")
  })
}

test "a sheet that can't be written is named, and the others stay as they were" with scenarios {
  with_tool(() => {
    command = "300x200x100 -t 3 -k 0.15 --lid closed --sheet 600x400 -o box.svg"
    write_file("box-1.svg", "old\n")
    write_file("box-2.svg/keep.txt", "a folder is in the way\n")
    expect run_command(command)
      == refusal(3, "box-1.svg isn't an earlier sheet: move it, or use another name")
    expect read_file("box-1.svg") == "old\n"

    earlier = run_command("120x80x40 -t 3 -k 0.1 --sheet 600x400").stdout
    write_file("box-1.svg", earlier)
    expect run_command(command)
      == refusal(3, "couldn't write the drawing: \"box-2.svg\": it's a folder")
    expect read_file("box-1.svg") == earlier
    expect read_file("box-2.svg/keep.txt") == "a folder is in the way\n"
  })
}

test "a sheet doesn't replace another box's drawing" with scenarios {
  with_tool(() => {
    expect run_command("{tray} --sheet 600x400 -o box.svg").exit_code == 0
    expect run_command("50x50x50 -t 3 -k 0.15 -o box-2.svg").exit_code == 0
    before = [read_file("box-1.svg"), read_file("box-2.svg")]
    expect run_command("{tray} --sheet 140x140 -o box.svg")
      == refusal(3, "box-2.svg isn't an earlier sheet: move it, or use another name")
    expect [read_file("box-1.svg"), read_file("box-2.svg")] == before
  })
}

test "a sheet's title in a comment doesn't make a drawing an earlier sheet" with scenarios {
  with_tool(() => {
    write_file("box-1.svg", fake_sheet(description, "1", 5))
    write_file("box-2.svg", "<!-- {fake_sheet(description, "2", 2)} -->\n{fake_drawing("Logo")}")
    expect run_command("{tray} --sheet 140x140 -o box.svg")
      == refusal(3, "box-2.svg isn't an earlier sheet: move it, or use another name")
  })
}

test "following the advice about the test joint leaves the box's sheets alone" with scenarios {
  command = "50x50x50 -t 3 -k 0.15 --lid closed --sheet 62.45x62.45"
  with_tool(() => {
    expect run_command("{command} -o cube.svg").stderr.contains("use --test-only")
    sheets = List.filled_by(6, index => read_file("cube-{index + 1}.svg"))
    printed = run_command("{command} --test-only")
    expect printed.stdout.contains(", sheet 1 of 1</title>")
    expect run_command("{command} -o cube.svg --test-only")
      == CommandResult { stderr: printed.stderr }
    expect read_file("cube.svg") == printed.stdout
    expect List.filled_by(6, index => read_file("cube-{index + 1}.svg")) == sheets
  })
}

test "every old sheet that's left over is named, even after a gap" with scenarios {
  command = "{tray} --sheet 140x140 -o b.svg"
  with_tool(() => {
    expect run_command("{command} --copies 3").stderr.contains("Sheets: 6 of")
    write_file("b-7.svg", fake_sheet("120x80x40 mm inside", "7", 12))
    expect run_command(command).stderr
      .ends_with("\nLeft over from before: b-3.svg, b-4.svg, b-5.svg, b-6.svg, b-7.svg\n")

    scenarios.remove_file("b-3.svg")
    write_file("b-5.svg", run_command(tray).stdout)
    write_file("b-6.svg", run_command("{tray} --sheet 600x400").stdout)
    write_file("b-8.svg/keep.txt", "a folder isn't a sheet\n")
    write_file("b-10.svg", fake_sheet("120x80x40 mm inside", "10", 12))
    result = run_command(command)
    expect result.exit_code == 0
    expect result.stderr.ends_with("\nLeft over from before: b-4.svg, b-7.svg, b-10.svg\n")
  })
}

test "leftover sheets are named with their folder, and .svg is part of a set's name"
    with scenarios {
  with_tool(() => {
    for (number, ending) in [("1", ""), ("3", ""), ("4", ".svg"), ("5", "")] {
      write_file("jobs/tray-{number}{ending}", fake_sheet(description, number, 5))
    }

    result = run_command("{tray} --sheet 140x140 -o jobs/tray")
    expect result.exit_code == 0
    expect result.stderr.ends_with("\nLeft over from before: jobs/tray-3, jobs/tray-5\n")
  })
}

test "two runs that save the same sheets at once don't mix them" with scenarios {
  with_tool(
    () => check_concurrent(
      "30x20x9 -t 3 -k 0 --sheet 60x60 -o box.svg",
      "30x20x10 -t 3 -k 0 --sheet 60x60 -o box.svg",
    )
  )
}

test "a drawing that's saved during another run isn't replaced by its sheet" with scenarios {
  has_earlier_sheets = each(false, true)
  sheets = "30x20x9 -t 3 -k 0 --sheet 60x60 -o box.svg"
  with_tool(() => {
    if has_earlier_sheets { expect run_command(sheets).exit_code == 0 }
    check_concurrent(sheets, "30x20x10 -t 3 -k 0 -o box-2.svg")
  })
}
