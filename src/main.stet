// The claims on the whole program, which have to be in the file that has main. They cover every
// command in commands.stet, including any that's added later.
must only panic explicitly

import io
import ./commands
import ./copies
import ./floor
import ./layout
import ./line { Image, Line }
import ./office
import ./release
import ./shared_folder { Turn }
import ./survey

fn main() -> u8 { commands.run_command_line() }

// Everything that's renamed, and every reservation, is changed by way of a Turn, which holds the
// lock for as long as it exists. A command gets only one, so what it read after taking that still
// stands.
claim before shared_folder.take_turn(_) { not shared_folder.take_turn called }

claim before io.Folder.rename_new(_, _, _, _, _) inside Turn.change,
    shared_folder.check_run_from_outside {
  true
}

claim before io.Folder.remove(_, _, _) inside Turn.change,
    copies.discard_if_spare,
    release.copy_out {
  true
}

claim before floor.reserve(_, _) inside Turn.change { true }
claim before io.Folder.save(_, _, _, _, _) inside Turn.change, office.write_draft { true }

// There's no other way to move or remove anything, or to give up the lock.
claim never uses files except [
  files.read,
  io.Folder.open_or_create,
  io.Folder.open_to_edit,
  io.Folder.make_folders,
  io.Folder.sync,
  io.Folder.is_open_for_writing,
  io.Folder.open_to_write,
  io.Folder.lock,
  io.File.lock,
  io.File.close,
  io.File.resize,
  io.Folder.save,
  io.Folder.rename_new,
  io.Folder.remove,
  io.Folder.remove_folder_if_empty,
  io.Folder.sync_tree,
  office.write_draft,
  shared_folder.copy_file,
]

claim never uses io.Folder.rename_new except [
  floor.move_image,
  floor.set_aside,
  office.add_order,
  release.close_order,
  shared_folder.check_run_from_outside,
]

claim never uses floor.set_aside except [
  floor.set_aside_stray,
  floor.record_checksum,
  floor.clear_way_to_lost,
]

claim never uses io.Folder.remove except [
  floor.record_reservations,
  copies.discard_if_spare,
  release.copy_out,
]

claim never uses io.Folder.remove_folder_if_empty except [copies.discard]
claim never uses office.write_draft except [office.add_order]
claim never uses io.File.resize except [Turn.change]
claim never uses io.File.unlock

// A move is chosen by the rules, from the line as it was read in this turn. A command makes only
// one.
claim before Line.claim_next(line, _, _) { is_read_in_turn(line) }
claim before Line.hand_over(line, _, _) { is_read_in_turn(line) }

claim before floor.move_image(_, move) {
  not floor.move_image called
    and ((last Line.claim_next returned claimed and claimed == move)
      or (last Line.hand_over returned handed and handed == move))
}

// Only a rejection sends an image from a worker to a queue or to passed/ without finding its photo.
// So one with none can't go forward, or return to the queue that it would block.
claim before floor.move_image(_, move) {
  match (move.from.place, move.to.place) {
    (:claimed(:inspection, _), :waiting(:outlining | :retouching)) => true
    (_, :incoming | :waiting(_) | :passed) => floor.has_seen_photo(move.from)
    else => true
  }
}

// Reservations are matched to the line as it was read, until its image has really been moved.
claim before floor.record_reservations(_, _, line) {
  if floor.move_image returned _ {
    (any Line.claim_next(changed, _, _) returned _ { changed == line })
      or (any Line.hand_over(changed, _, _) returned _ { changed == line })
  } else {
    not floor.move_image called and is_read_in_turn(line)
  }
}

spec fn is_read_in_turn(line: Line) -> Bool {
  shared_folder.take_turn returned _
    and (after shared_folder.take_turn returned _ {
      last survey.read_line returned seen and seen == line
    })
}
