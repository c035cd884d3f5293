// Carries out the workers' moves in the shared folder.
//
// A move is made by one rename. Reservations are empty files, which are written before the rename
// that claims an image, and removed after the one that hands it over. So a command that's
// interrupted can only leave a reservation for an image that nobody has claimed, and the next
// command removes it.
import io
import json
import system { FileKind }
import ./checksums
import ./layout
import ./line { Image, Line, Move }
import ./shared_folder { Turn }
import ./stages { Stage }
import ./survey { Damage }
import ./times { Time }

pub type PhotoProblem = absent(path: Text) | empty(path: Text) | being_written(path: Text)

// Returns the image, and its order's due time as it was in the same turn.
pub fn claim_next(folder: io.Folder, stage: Stage, worker: Str) -> (Image, Time?) {
  var due: Time? = none
  image = make_move(
    folder,
    (edit line) => {
      move = line.claim_next(stage, worker)
      due = line.due_times.get(move.to.order)
      move
    },
    (_, _) => {},
  )

  (image, due)
}

// The photo has been found to be a regular file that isn't empty.
pub spec fn has_seen_photo(image: Image) -> Bool {
  any io.Folder.stat(_, path) returned some(found) {
    path == layout.photo_file(image) and found.kind is :file and found.size > 0
  }
}

// No image goes forward until its photo has been found, and synced.
spec fn may_go_forward(image: Image) -> Bool {
  has_seen_photo(image) and io.Folder.sync(path: layout.photo_file(image)) returned _
}

pub fn finish(folder: io.Folder, worker: Str) -> Image {
  claim before move_image(_, move) { may_go_forward(move.from) and move.to.place is not :passed }

  make_move(
    folder,
    (edit line) => line.hand_over(worker, :finished),
    (_, move) => {
      check_photo(folder, move.from)
      sync_photo(folder, move.from)
    },
  )
}

pub fn pass(folder: io.Folder, worker: Str) -> Image {
  claim before move_image(_, move) { may_go_forward(move.from) }

  // No image passes until its photo's checksum is on the disk.
  claim before move_image(_, move) {
    any checksums.of_image(_, image) returned checksum {
      image == move.from
        and checksums.of_file(path: layout.photo_file(move.from)) returned (checksum.sha256)
        and any io.Folder.save(_, path, saved, _, durable) returned _ {
          path == layout.checksum_file(move.from)
            and saved == "{json.encode(checksum)}\n"
            and durable
        }
    }
  }

  make_move(
    folder,
    (edit line) => line.hand_over(worker, :passed),
    (turn, move) => {
      check_photo(folder, move.from)
      sync_photo(folder, move.from)
      record_checksum(folder, turn, move.from)
    },
  )
}

pub fn reject(folder: io.Folder, worker: Str, back_to: Stage, note: Str) -> Image {
  // A rejection can't pass an image, or send it anywhere but where the inspector said.
  claim before move_image(_, move) { move.to.place == :waiting(back_to) and move.to.is_rework }

  // No image goes back without its note.
  claim before move_image(_, move) {
    any io.Folder.save(_, path, saved, _, durable) returned _ {
      path == layout.note_file(move.from) and saved == "{note}\n" and durable
    }
  }

  make_move(
    folder,
    (edit line) => line.hand_over(worker, :rejected(back_to)),
    (turn, move) => {
      turn.change(() => {
        set_aside_stray(folder, layout.note_file(move.from), :file)
        folder.save(layout.note_file(move.from), "{note}\n")
      })
    },
  )
}

// An image with no photo could never be finished, and would be handed out ahead of the others each
// time. So it leaves the stages.
pub fn put_back(folder: io.Folder, worker: Str) -> Image {
  // No image leaves them unless its photo has been found to be lost.
  claim before move_image(_, move) {
    if move.to.place is :missing {
      any io.Folder.stat(_, path) returned seen {
        path == layout.photo_file(move.from)
          and not (seen is some(found) and found.kind is :file and found.size > 0)
      }
    }
  }

  make_move(
    folder,
    (edit line) => {
      is_lost = line.image_held_by(worker) is some(held) and photo_loss(folder, held) is not none
      line.hand_over(worker, if is_lost { :lost } else { :put_back })
    },
    (_, move) => if move.to.place is :missing {
      sync_remains(folder, layout.image_folder(move.from), :folder)
    },
  )
}

// Returns how the image has lost its photo, if it has.
fn photo_loss(folder: io.Folder, image: Image) -> PhotoProblem? {
  path = layout.photo_file(image)
  match folder.stat(path) {
    some(found) if found.kind is :file => if found.size > 0 { none } else { :empty(path) }
    else => :absent(path)
  }
}

// An image only goes forward with its photo in it, and not while an editor is still saving that.
fn check_photo(folder: io.Folder, image: Image) {
  if photo_loss(folder, image) is some(problem) { fail problem }

  path = layout.photo_file(image)
  if folder.is_open_for_writing(path) == true { fail PhotoProblem.being_written(path) }
}

// An editor may not have synced what it saved, and then a power cut could keep the move and leave
// the photo empty. The folder is synced too, in case the editor renamed a new file onto the photo.
fn sync_photo(folder: io.Folder, image: Image) {
  folder.sync(layout.photo_file(image))
  folder.sync(layout.image_folder(image))
}

// Syncs all that's at or below `path`, since a layered copy may be all that's left of the work.
// What's private to another worker can't be synced, but that mustn't keep the image at its stage.
fn sync_remains(folder: io.Folder, path: Str, kind: FileKind) {
  {
    if kind is :file | :folder { folder.sync(path) }
    if kind is :folder {
      for entry in folder.list(path) {
        sync_remains(folder, "{path}/{entry.name}", entry.stat.kind)
      }
    }
  } catch io.Error { reason: :denied, .. } {}
}

// This replaces the checksum of any earlier pass, and sets aside anything else of that name.
fn record_checksum(folder: io.Folder, turn: Turn, image: Image) {
  checksum = checksums.of_image(folder, image)
  path = layout.checksum_file(image)
  turn.change(() => {
    make_folder(folder, layout.checksums_in(layout.order_folder(image.order)))
    set_aside_stray(folder, path, :file)
    _ = checksums.recorded(folder, image) catch Damage(_) { set_aside(folder, path) }
    folder.save(path, "{json.encode(checksum)}\n")
  })
}

// Takes a turn at the line, and makes the move that `choose` returns, once `prepare` has checked
// and saved what that needs. Returns the image as it then is.
fn make_move<E>(
  folder: io.Folder,
  choose: fn(edit Line) -> Move fails E,
  prepare: fn(Turn, Move) fails E,
) -> Image {
  turn = shared_folder.take_turn(folder)
  var line = survey.read_line(folder)
  record_reservations(folder, turn, line)

  move = choose(edit line)
  shared_folder.check_run_from_outside(folder, layout.image_folder(move.from))
  prepare(turn, move)
  turn.change(() => {
    clear_way(folder, move.to)
    move_image(folder, move)
  })

  // The move has been made, so a failure here mustn't be reported as its own.
  record_reservations(folder, turn, line) catch e {
    Log.line("retouch: the next command will have to clear a reservation: {e}")
  }

  move.to
}

// The file for this image's place at `stage` has been created, and its name synced.
spec fn has_reserved(image: Image, stage: Stage) -> Bool {
  any io.Folder.open_to_write(_, path, create, _, durable) returned _ {
    path == layout.reservation(image, stage) and create and durable
  }
}

fn move_image(folder: io.Folder, move: Move) {
  // The rename that claims an image comes after every place that it may need has been reserved.
  claim before io.Folder.rename_new(_, _, _, _, _) {
    match move.to.place {
      :claimed(:outlining, _) => has_reserved(move.to, :retouching)
      :claimed(:retouching, _) => has_reserved(move.to, :inspection)
      :claimed(:inspection, _) =>
        has_reserved(move.to, :outlining) and has_reserved(move.to, :retouching)
      else => true
    }
  }

  // The move is one rename, which is synced and replaces nothing.
  claim before io.Folder.rename_new(_, from, to, durable, into) {
    from == layout.image_folder(move.from)
      and to == layout.image_folder(move.to)
      and durable
      and into is none
  }

  claim if succeeds { io.Folder.rename_new returned _ }
  claim never uses files except [io.Folder.open_to_write, io.File.close, io.Folder.rename_new]

  for path in layout.reservations(move.to) { reserve(folder, path) }
  folder.rename_new(layout.image_folder(move.from), layout.image_folder(move.to))
}

// Makes the reservations in the folder exactly those of the line's claimed images.
fn record_reservations(folder: io.Folder, turn: Turn, line: Line) {
  // No claimed image loses its reservation.
  claim before io.Folder.remove(_, path, _) {
    every image in line.images {
      every stage: Stage {
        if image.place.reserves(stage) { path != layout.reservation(image, stage) }
      }
    }
  }

  wanted = Set.of(line.images.flat_map(layout.reservations))
  found = survey.read_reservations(folder)
  if found == wanted { return }

  turn.change(() => {
    for path in found.difference(wanted) { folder.remove(path) }
    for path in wanted.difference(found) {
      set_aside_stray(folder, path, :file)
      reserve(folder, path)
    }
  })
}

fn reserve(folder: io.Folder, path: Str) { folder.open_to_write(path).close() }

// Makes sure that the image can be given the place that it has here, and its reservations.
fn clear_way(folder: io.Folder, image: Image) {
  if image.place is :claimed(stage, worker) { make_folder(folder, layout.desk(stage, worker)) }

  if image.place is :missing { clear_way_to_lost(folder, image) }

  for path in layout.reservations(image) { set_aside_stray(folder, path, :file) }
  set_aside_stray(folder, layout.image_folder(image), :folder)
}

// Even a folder with the image's name is a stray in lost/, such as one from an earlier loss.
fn clear_way_to_lost(folder: io.Folder, image: Image) {
  make_folder(folder, layout.shelf(image.order, :missing))
  if folder.exists(layout.image_folder(image)) { set_aside(folder, layout.image_folder(image)) }
}

fn make_folder(folder: io.Folder, path: Str) {
  set_aside_stray(folder, path, :folder)
  folder.make_folders(path)
}

// The line needs `path` for something of this kind. Anything of another kind there is a stray,
// which mustn't block a move.
fn set_aside_stray(folder: io.Folder, path: Str, kind: FileKind) {
  claim before io.Folder.rename_new(_, from, _, _, _) {
    from == path
      and any io.Folder.stat(_, seen) returned some(found) { seen == path and found.kind != kind }
  }

  found = folder.stat(path) else return
  if found.kind != kind { set_aside(folder, path) }
}

// A stray is renamed and not removed, since it may be somebody's work.
fn set_aside(folder: io.Folder, path: Str) {
  var number = 1
  while folder.exists(layout.set_aside(path, number)) { number += 1 }
  folder.rename_new(path, layout.set_aside(path, number))
}
