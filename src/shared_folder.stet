// The folder that all the workers share. Commands take turns at it by a lock, which the kernel
// releases if its holder dies.
import io
import json
import ./layout
import ./line { Line }
import ./stages { Limits }
import ./survey

pub data NotALine {}
pub data LimitsTooLow {}

// Creates a line, or changes the limits of one that exists.
pub fn set_up(path: Path, limits: Limits) {
  folder = io.Folder.open_or_create(path)
  _turn = lock(folder, layout.lock_file)

  for fixed in layout.fixed_folders() { folder.make_folders(fixed) }
  if Line.of(limits, survey.read_images(folder)) is none { fail LimitsTooLow {} }

  // This comes last, since it's what makes the folder a line.
  folder.save(layout.limits_file, "{json.encode(limits)}\n")
}

pub fn open(path: Path) -> io.Folder {
  folder = io.Folder.open_to_edit(path) catch io.Error { reason: :missing, .. } { fail NotALine {} }
  if not folder.exists(layout.limits_file) { fail NotALine {} }
  folder
}

// Waits for the lock, and holds it until the result is dropped. Unlike `io.lock`, this creates a
// file that other users can open, and unlike a lock on the folder, it works across NFS.
pub fn lock(folder: io.Folder, name: Str) -> io.File {
  file = folder.open_to_write(name, durable: false)
  file.lock()
  file
}

// Returns the line as it is between other commands' turns.
pub fn look(folder: io.Folder) -> Line {
  turn = folder.open(layout.lock_file)
  turn.lock(shared: true)
  survey.read_line(folder)
}
