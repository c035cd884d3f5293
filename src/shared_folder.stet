// The folder that all the workers share. Commands take turns at it by a lock, which the kernel
// releases if its holder dies.
import io
import json
import ./layout
import ./line { Line }
import ./stages { Limits }
import ./survey

pub data NotALine {}
pub data LimitsTooLow {}

// Creates a line, or changes the limits of one that exists.
pub fn set_up(path: Path, limits: Limits) {
  folder = io.Folder.open_or_create(path)
  lock = folder.open_to_write(layout.lock_file)
  lock.lock()

  for fixed in layout.fixed_folders() { folder.make_folders(fixed) }
  if Line.of(limits, survey.read_images(folder)) is none { fail LimitsTooLow {} }

  // This comes last, since it's what makes the folder a line.
  folder.save(layout.limits_file, "{json.encode(limits)}\n")
}

pub fn open(path: Path) -> io.Folder {
  folder = io.Folder.open_to_edit(path) catch io.Error { reason: :missing, .. } { fail NotALine {} }
  if not folder.exists(layout.limits_file) { fail NotALine {} }
  folder
}

// Returns the line as it is between other commands' turns.
pub fn look(folder: io.Folder) -> Line {
  lock = folder.open(layout.lock_file)
  lock.lock(shared: true)
  survey.read_line(folder)
}
