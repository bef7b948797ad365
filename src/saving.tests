import file_details
import system { FakeDisk }
import ./fake_files { fake_sheet }

fn sheet(age: Str, number: Size) -> Text { fake_sheet(age, "{number}", 3) }

const new_sheets: List<Text> = [sheet("new", 1), sheet("new", 2), sheet("new", 3)]
const old_sheets: List<Text> = [sheet("old", 1), sheet("old", 3)]

// The second sheet has no old file to replace.
fn disk_with_old_sheets() -> FakeDisk {
  var disk = FakeDisk.new()
  for number in [1, 3] {
    disk.files["tray-{number}.svg"] = sheet("old", number).into_bytes()
  }

  disk
}

with Fs, Disk, FileInfo, FileControl = disk_with_old_sheets()

fn sheets_in(folder: Path) -> List<Text> {
  names = io.list_names(folder).filter(name => name != workspace)
  names.map(name => io.read_text("{folder}/{name}"))
}

test "the sheets replace those that were there, and nothing else is left" {
  expect save("tray.svg", new_sheets).is_empty()
  expect io.list_names(".") == ["tray-1.svg", "tray-2.svg", "tray-3.svg"]
  expect sheets_in(".") == new_sheets
}

test "a sheet with a later number is left alone, and reported" {
  expect save("tray.svg", new_sheets[..2]) == ["tray-3.svg"]
  expect sheets_in(".") == [new_sheets[0], new_sheets[1], old_sheets[1]]
}

test "sheets are left over only from a set of the same name" {
  huge = "9".repeat(30)
  for (name, number) in [
    ("tray-{huge}.svg", copy huge),
    ("tray-0.svg", "0"),
    ("tray-04.svg", "04"),
    ("tray-5", "5"),
    ("tray-6.svg.bak", "6"),
    ("tray-2-7.svg", "7"),
    ("box-8.svg", "8"),
  ] {
    io.save("./{name}", fake_sheet("old", number, 9))
  }

  expect save("tray.svg", new_sheets[..1]) == ["tray-3.svg", "tray-{huge}.svg"]
  expect save("tray", new_sheets[..1]) == ["tray-5"]
  expect save("tray-2.svg", new_sheets[..1]) == ["tray-2-7.svg"]
}

test "on a disk that ignores case, a name in capitals is of the same set" {
  Fs.ignores_case = true
  expect save("TRAY.svg", new_sheets[..1]) == ["TRAY-3.svg"]
}

test "the sheets go in the folder that was named" {
  io.make_folders("trays")
  expect save("trays/deep", new_sheets[..1]).is_empty()
  expect save("trays/", new_sheets[..1]).is_empty()
  expect io.list_names("trays") == ["-1", "deep-1"]
  expect save("nowhere/deep", new_sheets) fails io.Error {
    path: "nowhere/deep-1",
    reason: :missing,
    ..,
  }
}

test "a folder, a link or a read-only file is named, and nothing is replaced" {
  reason: FsError = each(:is_folder, :link, :denied)
  match reason {
    :is_folder => io.make_folders("tray-2.svg")
    :link => file_details.make_symlink("tray-1.svg", "tray-2.svg")
    else => {
      io.save("tray-2.svg", sheet("old", 2))
      file_details.chmod("tray-2.svg", 0o444)
    }
  }

  before = io.list(".")
  expect save("tray.svg", new_sheets) fails io.Error {
    path: "tray-2.svg",
    reason,
    may_be_partly_done: false,
    ..,
  }

  expect io.list(".") == before
}

// More than a save of three sheets makes, as the last case shows.
const most_changes = 50

test "whichever change fails, the sheets are all new, or all as they were" {
  failing = each(0..=most_changes)
  Fs.failing_changes = [failing]
  _ = save("tray.svg", new_sheets) catch io.Error(failure) {
    expect not failure.may_be_partly_done and failing < most_changes
    expect io.list_names(".") == ["tray-1.svg", "tray-3.svg"]
    expect sheets_in(".") == old_sheets
    return
  }

  expect sheets_in(".") == new_sheets
}

test "if moving them back fails too, the old sheets are kept, and don't mix with the new" {
  Fs.failing_changes = [each(0..most_changes), each(0..8)]
  _ = save("tray.svg", new_sheets) catch io.Error(failure) {
    if not failure.may_be_partly_done {
      expect sheets_in(".") == old_sheets
    } else {
      (shown, hidden) = (sheets_in("."), sheets_in("./{workspace}/old"))
      expect old_sheets.all(text => shown.has(text) or hidden.has(text))
      expect is_unmixed(shown)
    }

    return
  }

  expect sheets_in(".") == new_sheets
}

fn is_unmixed(sheets: [Text]) -> Bool {
  sheets.all(text => new_sheets.has(text)) or sheets.all(text => old_sheets.has(text))
}

test "whenever the power fails, old and new sheets don't mix, and another run finishes the job" {
  Disk.power_loss_after = each(0..=most_changes)
  is_saved = {
    _ = save("tray.svg", new_sheets)
    true
  } catch _ {
    false
  }

  Disk.restart(each(0..10))
  expect if is_saved { sheets_in(".") == new_sheets } else { is_unmixed(sheets_in(".")) }

  _ = save("tray.svg", new_sheets)
  expect sheets_in(".") == new_sheets and not io.exists("./{workspace}")
}
