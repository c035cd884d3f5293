// The folder that all the workers share. Commands take turns at it by a lock, which the kernel
// releases if its holder dies.
import io
import json
import unix { FileInfo }
import ./layout
import ./line { Line }
import ./stages { Limits, Stage }
import ./survey

pub data NotALine {}
pub data LimitsTooLow {}
pub data EmptyPhoto { path: Text }

// The command would overwrite or remove something that the program didn't put there.
pub data WouldBeLost { path: Text }

// The command would have to move the folder that it was run from, or one above that.
pub data RunFromInside { path: Text }

// Creates a line, or changes the limits of one that exists.
pub fn set_up(path: Path, limits: Limits) {
  // The limits only change if they fit the images that were found in the same turn.
  claim before io.Folder.save(_, path_saved, saved, _, _) {
    path_saved == layout.limits_file
      and saved == "{json.encode(limits)}\n"
      and take_turn returned _
      and after take_turn returned _ {
        last survey.read_images returned images and last Line.of(limits, images, _) returned some(_)
      }
  }

  folder = io.Folder.open_or_create(path)
  check_own_names(folder)
  for fixed in layout.fixed_folders() { folder.make_folders(fixed) }

  turn = take_turn(folder)
  images = survey.read_images(folder, survey.read_orders(folder))
  if Line.of(limits, images) is none { fail LimitsTooLow {} }

  // This comes last, since it's what makes the folder a line.
  turn.change(() => folder.save(layout.limits_file, "{json.encode(limits)}\n"))
}

// A line makes its queues before it uses any of these names. So in a folder with no queue, they're
// someone else's.
fn check_own_names(folder: io.Folder) {
  for name in [layout.limits_file, layout.lock_file, layout.draft] {
    if folder.exists(name) and not Stage.all.any(stage => folder.exists(layout.queue(stage))) {
      fail WouldBeLost { path: name }
    }
  }
}

pub fn open(path: Path) -> io.Folder {
  folder = io.Folder.open_to_edit(path) catch io.Error { reason: :missing, .. } { fail NotALine {} }
  if not folder.exists(layout.limits_file) { fail NotALine {} }
  folder
}

// The runtime won't move the working folder, and the limits don't let the program read where that
// is. So this asks to move the folder into itself. Linux never does that, but the runtime answers
// first. Any other failure is left for the real move to report.
pub fn check_run_from_outside(folder: io.Folder, path: Str) {
  claim before io.Folder.rename_new(_, from, to, _, into) { to == "{from}/itself" and into is none }

  FileInfo.forget_causes()
  folder.rename_new(path, "{path}/itself", durable: false) catch e {
    if e.reason is :denied and FileInfo.take_cause(:denied) is none { fail RunFromInside { path } }
  }
}

// One command's turn to change the line. The others wait until it's dropped.
//
// The lock file is empty unless a change is under way. If a command is killed or fails during one,
// what it did may be visible without being on the disk. The next turn sees that, and syncs it
// before building on it. Otherwise a power cut could undo a move, and keep a later one that took
// its place.
pub type Turn { lock_file: io.File }

pub fn take_turn(folder: io.Folder) -> Turn {
  claim if succeeds {
    any io.Folder.open_to_write(_, name, _, _, _) returned file {
      name == layout.lock_file and file.name == result.lock_file.name
    }
  }

  claim if succeeds {
    any io.File.lock(file, _, shared) returned _ {
      file.name == result.lock_file.name and not shared
    }
  }

  _waiting = lock_entrance(folder, shared: true)
  turn = Turn { lock_file: lock(folder, layout.lock_file) }
  if turn.lock_file.size() > 0 { turn.change(() => sync_state(folder)) }
  turn
}

fn sync_state(folder: io.Folder) {
  for path in survey.state_folders(folder) { folder.sync(path) }
}

// `write` has to have made its work durable by the time that it returns.
pub fn Turn.change(self, write: fn() fails io.Error) {
  @lock_file.resize(1)
  write()
  @lock_file.resize(0)
}

// Keeps out other commands that add or release orders, until the result is dropped. Take this
// before a turn, and never during one.
pub fn lock_office(folder: io.Folder) -> io.File {
  lock_file = lock(folder, layout.office_lock_file)

  // The last holder may have been interrupted after its rename, which this one will report as done.
  for path in ["", layout.open_orders, layout.released_orders] { folder.sync(path) }
  lock_file
}

// Waits for the lock, and holds it until the result is dropped. Unlike `io.lock`, this creates a
// file that other users can open, and unlike a lock on the folder, it works across NFS.
fn lock(folder: io.Folder, name: Str) -> io.File {
  file = folder.open_to_write(name, durable: false)
  file.lock()
  file
}

const longest_wait_at_entrance = 2s

// Readers that overlap could keep a turn out for good. So the commands that are waiting for a turn
// share this second lock, and a reader doesn't start until it's free. It's only for fairness, so
// anyone goes on without it after a while, since its holder may have been suspended.
fn lock_entrance(folder: io.Folder, shared: Bool) -> io.Lock? {
  folder.lock(longest_wait_at_entrance, shared) catch io.Error { reason: :busy, .. } { none }
}

// Returns the line as it is between other commands' turns, and as it would be after a power cut.
pub fn look(folder: io.Folder) -> Line {
  claim before survey.read_line(_) {
    any io.Folder.open(_, name) returned opened {
      name == layout.lock_file
        and any io.File.lock(file, _, _) returned _ { file.name == opened.name }
    }
  }

  entrance = lock_entrance(folder, shared: false)
  _ = take entrance

  lock_file = folder.open(layout.lock_file)
  lock_file.lock(shared: true)
  if lock_file.size() > 0 { sync_state(folder) }
  survey.read_line(folder)
}

// The copy gets the permissions of any new file, and not the original's, so that every worker can
// edit it even if the original was read-only.
pub fn copy_file(original: io.File, folder: io.Folder, path: Str) {
  // Every file comes onto the line and leaves it by this function, so none does so empty.
  claim if succeeds {
    any io.File.add(_, chunk) returned _ { chunk.size > 0 }
  }

  duplicate = folder.create_new(path, replacing: none)
  var has_bytes = false
  original.fail_if_changed(() => original.read_with(chunk => {
    duplicate.add(chunk)
    if not chunk.is_empty() { has_bytes = true }
  }))

  duplicate.close()
  if not has_bytes { fail EmptyPhoto { path: original.name } }
}
