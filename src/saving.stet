// Saves a set of numbered sheets, all or nothing.
//
// The new sheets are written in a hidden folder. Then all the old ones move out before the first
// new one moves in, so the two never mix, even if the run is killed or the power fails.
import io
import system { FsError, Setting }
import ./title

const workspace = ".fingerbox-saving"

// A file that has a sheet's name, but isn't an earlier sheet.
pub data InTheWay { name: Text }

// Which sheet couldn't be saved, and whether every file is as it was. The reason is `exists` for a
// file that's in the way.
data Failure { number: Size = 1, reason: FsError, is_undone: Bool = true }

// Returns the earlier sheets that are left over, in order of number.
pub fn save(out: Setting, images: [Text]) -> List<Text> {
  // With the suffix, even a name such as "." or "trays/" is that of a file in a folder.
  beside: Setting = "{out}-1"
  names = List.filled_by(images.size, index => name_in_folder(out, "{index + 1}"))
  {
    folder = io.Folder.open_to_edit("{beside.parent_folder()}")
    _lock = folder.lock()
    left_over = sheets_beyond(images.size, folder, out)
    replace_all(folder, names, images)
    left_over
  } catch e {
    Failure { number, reason, is_undone } = match e {
      Failure { number: taken, reason: :exists, is_undone: true } => {
        fail InTheWay { name: numbered(out, "{taken}") }
      }
      Failure(failure) => failure
      io.Error(error) => Failure { reason: error.reason }
    }

    note = if is_undone { "" } else { " (some old sheets may be in {workspace}/old)" }
    fail io.Error {
      path: numbered(out, "{number}") + note,
      reason,
      may_be_partly_done: not is_undone,
    }
  }
}

fn numbered(out: Str, number: Str) -> Text {
  stem = out.strip_suffix(".svg") else return "{out}-{number}"
  "{stem}-{number}.svg"
}

fn name_in_folder(out: Setting, number: Str) -> Text {
  path = numbered(out.path_text(), number)
  path.cut_last('/').1 else path
}

// Each number that's in use is tried with this set's name, since the disk may ignore case.
fn sheets_beyond(count: Size, folder: io.Folder, out: Setting) -> List<Text> {
  numbers = Set.of(folder.list_names().filter_map(name => number_in(name))).keys()
  beyond = numbers.filter(number => {
    rank(number) > rank("{count}")
      and (is_sheet(folder.open(name_in_folder(out, number)), number) catch _ { false })
  })

  beyond.sorted_by(number => rank(number)).map(number => numbered(out, number))
}

// It stays as text, since a name can have any number of digits.
fn number_in(name: Str) -> Text? {
  number = (try name.cut_last('-').1).cut('.').0
  is_number = number.get(0) is some('1'..='9') and number.bytes.all(byte => byte.is_digit())
  if is_number { some(number) } else { none }
}

// Without leading zeros, this puts numbers in order.
fn rank(number: Str) -> (Size, Text) { (number.size, number) }

fn replace_all(folder: io.Folder, names: [Text], images: [Text]) {
  check_replaceable(folder, names)
  folder.remove_tree(workspace, durable: false)  // A run that was killed leaves it behind.
  {
    (new, old) = (subfolder(folder, "new"), subfolder(folder, "old"))
    for_each_sheet(names, index => {
      folder.stage(names[index], images[index], at: names[index], durable: false, drafts: new)
    })

    folder.sync_tree(workspace)
    exchange(folder, names, new, old)
  } catch e {
    // If the disk is too broken to move the old sheets back, they stay in the hidden folder.
    if e is not Failure { is_undone: false, .. } { tidy(folder) }
    fail e
  }

  tidy(folder)
}

fn subfolder(folder: io.Folder, name: Str) -> io.Folder {
  folder.make_folders("{workspace}/{name}")
  folder.subfolder("{workspace}/{name}")
}

// Fails for the first name that's taken by anything but an earlier sheet that may be written.
fn check_replaceable(folder: io.Folder, names: [Text]) {
  for_each_sheet(names, index => {
    name = names[index]
    file = folder.open(name) catch e {
      if e.reason is :missing { return }
      fail if e.reason is :denied | :not_file { folder.error(name, :exists) } else { e }
    }

    // A read-only file could be moved out of the way, but mustn't be.
    _ = folder.open_to_write(name, create: false)
    if not is_sheet(file, "{index + 1}") { fail folder.error(name, :exists) }
  })
}

fn is_sheet(file: io.File, number: Str) -> Bool {
  title.read(file) is some(text) and title.is_of_sheet(text, number)
}

fn exchange(folder: io.Folder, names: [Text], new: io.Folder, old: io.Folder) {
  {
    move_each(names, folder, old, name => folder.exists(name))
    check_replaceable(old, names)  // Another program may have saved one since the first look.
    sync_moves(folder)
    move_each(names, new, folder, _ => true) catch failure {
      // If one has been saved just now, it takes the old sheet's place.
      if failure.reason is :exists { old.remove(names[failure.number - 1]) }
      fail failure
    }

    sync_moves(folder)
  } catch e {
    failure = match e {
      Failure(failure) => failure
      io.Error(error) => Failure { reason: error.reason }
    }

    undo(folder, names, new, old) catch _ { fail Failure { ..failure, is_undone: false } }
    fail failure
  }
}

// A move that failed may still have happened, so this looks at where each file is.
fn undo(folder: io.Folder, names: [Text], new: io.Folder, old: io.Folder) {
  move_each(names, folder, new, name => not new.exists(name))
  sync_moves(folder) catch _ {}  // A disk that can't sync may still take the old sheets back.
  move_each(names, old, folder, name => old.exists(name))
  sync_moves(folder) catch _ {}
}

// A power cut can undo a move until the folders at both its ends are synced.
fn sync_moves(folder: io.Folder) { folder.sync_all(["{workspace}/new", "{workspace}/old", ""]) }

fn move_each(
  names: [Text],
  from: io.Folder,
  to: io.Folder,
  is_due: fn(Str) -> Bool fails io.Error,
) {
  for_each_sheet(names, index => {
    name = names[index]
    if is_due(name) { from.rename_new(name, name, durable: false, into: to) }
  })
}

fn for_each_sheet(names: [Text], step: fn(Size) fails io.Error) {
  for index in 0..names.size {
    step(index) catch e { fail Failure { number: index + 1, reason: e.reason } }
  }
}

// The sheets are as they should be by now, and if this fails, the next run tries again.
fn tidy(folder: io.Folder) {
  folder.remove_tree(workspace) catch _ {}
}

expect numbered("tray.svg", "2") == "tray-2.svg"
expect numbered("a.svg/b.svg.svg", "10") == "a.svg/b.svg-10.svg"
expect numbered("tray", "1") == "tray-1"
expect numbered("tray.SVG", "1") == "tray.SVG-1"
