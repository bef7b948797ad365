// Saves a set of numbered sheets, all or nothing.
//
// The new sheets are written in a hidden folder. Then all the old ones move out before the first
// new one moves in, so the two never mix, even if the run is killed or the power fails.
import io
import system { FsError, Setting }
import ./earlier_sheets
import ./sheet_names

const workspace = ".fingerbox-saving"

// A file that has a sheet's name, but isn't an earlier sheet.
pub data InTheWay { name: Text }

// Which sheet couldn't be saved and why, and whether every file is as it was.
data Failure { number: Size, cause: Cause, is_undone: Bool = true }
type Cause = in_the_way | disk(FsError)

// Returns the earlier sheets that are left over, in order of number.
pub fn save(out: Setting, images: [Text]) -> List<Text> {
  names = List.filled_by(images.size, index => sheet_names.in_folder(out, "{index + 1}"))
  for_whole_set(() => {
    folder = io.Folder.open_to_edit(sheet_names.folder_of(out))
    _lock = folder.lock()
    left_over = earlier_sheets.beyond(images.size, folder, out)
    replace_all(folder, names, images)
    left_over
  }) catch failure {
    name = sheet_names.numbered(out, "{failure.number}")
    if failure.cause == :in_the_way and failure.is_undone { fail InTheWay { name } }
    fail failure.as_error(name)
  }
}

// If files have been left out of place, this says where they are, even if one was only in the way.
fn Failure.as_error(self, name: Str) -> io.Error {
  note = if @is_undone { "" } else { " (some old sheets may be in {workspace}/old)" }
  reason: FsError = match @cause {
    :in_the_way => :exists
    :disk(given) => given
  }

  io.Error { path: name + note, reason, may_be_partly_done: not @is_undone }
}

fn replace_all(folder: io.Folder, names: [Text], images: [Text]) {
  check_replaceable(folder, names)
  folder.remove_tree(workspace, durable: false)  // A run that was killed leaves it behind.
  {
    (new, old) = (subfolder(folder, "new"), subfolder(folder, "old"))
    for_each_sheet(names, index => {
      folder.stage(names[index], images[index], at: names[index], durable: false, drafts: new)
    })

    folder.sync_tree(workspace)
    exchange(folder, names, new, old)
  } catch e {
    // If the disk is too broken to move the old sheets back, they stay in the hidden folder.
    if e is not Failure { is_undone: false, .. } { tidy(folder) }
    fail e
  }

  tidy(folder)
}

fn subfolder(folder: io.Folder, name: Str) -> io.Folder {
  folder.make_folders("{workspace}/{name}")
  folder.subfolder("{workspace}/{name}")
}

// Fails for the first name that's taken by anything but an earlier sheet that may be written.
fn check_replaceable(folder: io.Folder, names: [Text]) {
  for_each_sheet(names, index => {
    if not earlier_sheets.may_replace(folder, names[index], index + 1) {
      fail Failure { number: index + 1, cause: :in_the_way }
    }
  })
}

fn exchange(folder: io.Folder, names: [Text], new: io.Folder, old: io.Folder) {
  for_whole_set(() => {
    move_each(names, folder, old, name => folder.exists(name))
    check_replaceable(old, names)  // Another program may have saved one since the first look.
    sync_moves(folder)
    move_each(names, new, folder, _ => true) catch failure {
      // If one has been saved just now, it takes the old sheet's place.
      if failure.cause == :in_the_way { old.remove(names[failure.number - 1]) }
      fail failure
    }

    sync_moves(folder)
  }) catch failure {
    undo(folder, names, new, old) catch _ { fail Failure { ..failure, is_undone: false } }
    fail failure
  }
}

// A move that failed may still have happened, so this looks at where each file is.
fn undo(folder: io.Folder, names: [Text], new: io.Folder, old: io.Folder) {
  move_each(names, folder, new, name => not new.exists(name))
  sync_moves(folder) catch _ {}  // A disk that can't sync may still take the old sheets back.
  move_each(names, old, folder, name => old.exists(name))
  sync_moves(folder) catch _ {}
}

// A power cut can undo a move until the folders at both its ends are synced.
fn sync_moves(folder: io.Folder) { folder.sync_all(["{workspace}/new", "{workspace}/old", ""]) }

fn move_each(
  names: [Text],
  from: io.Folder,
  to: io.Folder,
  is_due: fn(Str) -> Bool fails io.Error,
) {
  for_each_sheet(names, index => {
    name = names[index]
    if not is_due(name) { return }
    from.rename_new(name, name, durable: false, into: to) catch io.Error { reason: :exists, .. } {
      fail Failure { number: index + 1, cause: :in_the_way }
    }
  })
}

fn for_each_sheet(names: [Text], step: fn(Size) fails io.Error | Failure) {
  for index in 0..names.size { for_sheet(index + 1, () => step(index)) }
}

// An error that isn't about any one sheet, such as the folder's, is reported as the first sheet's.
fn for_whole_set<T>(step: fn() -> T fails io.Error | Failure) -> T { for_sheet(1, step) }

// Runs a step, and puts any error from the disk down to this sheet.
fn for_sheet<T>(number: Size, step: fn() -> T fails io.Error | Failure) -> T {
  step() catch io.Error(error) { fail Failure { number, cause: :disk(error.reason) } }
}

// The sheets are as they should be by now, and if this fails, the next run tries again.
fn tidy(folder: io.Folder) {
  folder.remove_tree(workspace) catch _ {}
}
