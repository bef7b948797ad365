// Saves sheets in a folder where their names may be taken, and looks at what became of each file.
import file_details
import io
import server/scenarios { CommandResult, main_host, read_file, run_command, write_file }
import ./tool { refusal, with_tool }

// What has a sheet's name before the run.
type Occupant =
  | nothing
  | sheet
  | read_only_sheet
  | unreadable_sheet
  | renamed_sheet
  | drawing
  | read_only_drawing
  | empty_file
  | folder
  | link_to_sheet

// Those of b-1.svg to b-12.svg.
type Occupants = [Occupant; 12]

const job = "30x20x9 -t 3 -k 0 --sheet 45x40"
const sheet_count = 3

fn titled(ending: Str) -> Text { "<svg>\n<title>9x9x9 mm inside{ending}</title>\n</svg>\n" }

fn Occupant.put(self, number: Int) {
  name = "b-{number}.svg"
  sheet = titled(", sheet {number} of 20")
  match self {
    :nothing => {}
    :sheet | :read_only_sheet | :unreadable_sheet => write_file(name, sheet)
    :renamed_sheet => write_file(name, titled(", sheet 1{number} of 200"))
    :drawing | :read_only_drawing => write_file(name, titled(""))
    :empty_file => write_file(name, "")
    :folder => write_file("{name}/keep.txt", sheet)
    :link_to_sheet => write_file("linked-{number}", sheet)
  }

  main_host()
    .run_function(
      () => match self {
        :read_only_sheet | :read_only_drawing => file_details.chmod("./{name}", 0o444)
        :unreadable_sheet => file_details.chmod("./{name}", 0o200)
        :link_to_sheet =>
          file_details.make_symlink_below(io.Folder.open_to_edit("."), name, "linked-{number}")
        else => {}
      } catch e {
        panic("{e}")
      }
    )
}

// What the command says if this is where a sheet has to go.
fn Occupant.complaint(self, name: Str) -> Text? {
  match self {
    :nothing | :sheet => none
    :folder => "couldn't write the drawing: \"{name}\": it's a folder"
    :link_to_sheet => {
      "couldn't write the drawing: \"{name}\": it's a symbolic link, which isn't followed"
    }
    :read_only_sheet | :read_only_drawing => {
      "couldn't write the drawing: \"{name}\": access is denied"
    }
    :unreadable_sheet | :renamed_sheet | :drawing | :empty_file => {
      "{name} isn't an earlier sheet: move it, or use another name"
    }
  }
}

// A file that's replaced or written gets another inode or time.
fn listing() -> List<io.Entry> {
  main_host().run_function(() => io.list(".") catch e { panic("{e}") })
}

fn among(occupants: [Occupant], scene: fn()) {
  with_tool(() => {
    for index, occupant in occupants { occupant.put(index + 1) }
    scene()
  })
}

fn is_new_sheet(name: Str) -> Bool { name is "b-1.svg" | "b-2.svg" | "b-3.svg" }

test "only earlier sheets are replaced, and otherwise the first name in the way is reported" (
  occupants: Occupants,
) with scenarios {
  among(occupants, () => {
    before = listing()
    result = run_command("{job} -o b.svg")
    for index, occupant in occupants[..sheet_count] {
      complaint = occupant.complaint("b-{index + 1}.svg") else continue
      expect result == refusal(3, complaint)
      expect listing() == before
      return
    }

    expect result.exit_code == 0
    expect listing().filter(entry => not is_new_sheet(entry.name))
      == before.filter(entry => not is_new_sheet(entry.name))
    for number in 1..=sheet_count {
      expect read_file("b-{number}.svg")?.contains("kerf, sheet {number} of 3</title>") == true
    }
  })
}

test "the test joint is saved under the name that was typed, whatever has the sheets' names" (
  occupants: Occupants,
) with scenarios {
  among(occupants, () => {
    before = listing()
    printed = run_command("{job} --test-only")
    expect run_command("{job} --test-only -o b.svg") == CommandResult { stderr: printed.stderr }
    expect read_file("b.svg") == printed.stdout
    expect listing().filter(entry => entry.name != "b.svg") == before
  })
}

test "the earlier sheets beyond the new set are all named, and nothing else is" (
  occupants: Occupants,
) with scenarios {
  beyond = occupants[sheet_count..]
  var names = List<Text>()
  for index, occupant in beyond {
    if occupant is :sheet | :read_only_sheet { names.push("b-{sheet_count + index + 1}.svg") }
  }

  among(List.filled(sheet_count, Occupant.sheet) + beyond, () => {
    result = run_command("{job} -o b.svg")
    expect result.exit_code == 0
    expect result.stderr.cut_text("Left over from before: ").1
      == if names.is_empty() { none } else { some("{names.join(", ")}\n") }
  })
}
