// The command line, and what each command prints.
must only panic explicitly

import cli
import io
import system
import ./audit
import ./board
import ./copies
import ./floor { PhotoProblem }
import ./layout { Name }
import ./line { Image, Line, NotReady }
import ./office
import ./release
import ./second_files { Extension }
import ./shared_folder { EmptyPhoto, LimitsTooLow, NotALine, RunFromInside, Turn, WouldBeLost }
import ./stages { Limits, Stage }
import ./survey { Damage }
import ./times { Time }

// Moves photos through outlining, retouching and inspection. LINE is the folder that workers share.
data Options { line: cli.File, command: Command }

type Command =
  | setup(Limits)  // create the line, or change its limits
  | add(order: Name, photos: Files, NewOrder)  // copy in a customer's order
  | due(order: Name, time: TimeOrNone)  // set an order's due time, or clear it with "none"
  | claim(stage: Stage, worker: Name)  // take the next image at a stage, and print its photo's path
  | finish(worker: Name)  // send an outlined or retouched image on
  | pass(worker: Name)  // approve an inspected image
  | reject(worker: Name, Rejection)  // send an inspected image back
  | put_back(worker: Name)  // return an image to its queue, unfinished
  | board(BoardOptions)  // show each stage's load, the bottleneck and the orders
  // deliver an order whose images have all passed, and print its folder
  | release(order: Name, Extras)

data NewOrder {
  due: Time?,  // when it's due, such as 2027-01-09T18:00+06:00
}

data TimeOrNone { time: Time? }

TimeOrNone is Shown {
  fn text(self) -> Text { @time?.text() else "none" }
}

TimeOrNone is FromText {
  misfit = "must be none, or a time such as 2027-01-09T12:00Z or 2027-01-09T18:00+06:00"

  fn read(text: Str) -> TimeOrNone? {
    TimeOrNone { time: if text == "none" { none } else { try Time.read(text) } }
  }
}

data BoardOptions {
  now: Time?,  // count the time that's left from this, and not from the clock
}

data Rejection {
  to: ReworkStage = :retouching,  // where it goes
  note: Note,                     // what's wrong with it
}

data Extras {
  also: Extension?,  // with each photo, deliver the file of its name that has this extension
}

table ReworkStage | stage: Stage {
  outlining       | :outlining
  retouching      | :retouching
}

type Note = Text where not it.is_blank(), "can't be blank"
type Files = List<cli.File> where it.size > 0

Options is cli.Cli { line as "LINE", command as "COMMAND" }
NewOrder is cli.Cli { due as "--due TIME" }
BoardOptions is cli.Cli { now as "--now TIME" }
Rejection is cli.Cli { to as "--to" }
Extras is cli.Cli { also as "--also EXT" }

// These rules cover every command, including any that's added later.
//
// Everything that's renamed, and every reservation, is changed by way of a Turn, which holds the
// lock for as long as it exists. A command gets only one, so what it read after taking that still
// stands.
claim before shared_folder.take_turn(_) { not shared_folder.take_turn called }

claim before io.Folder.rename_new(_, _, _, _, _) inside Turn.change,
    shared_folder.check_run_from_outside {
  true
}

claim before io.Folder.remove(_, _, _) inside Turn.change,
    copies.discard_if_spare,
    release.copy_out {
  true
}

claim before floor.reserve(_, _) inside Turn.change { true }
claim before io.Folder.save(_, _, _, _, _) inside Turn.change, office.write_draft { true }

// There's no other way to move or remove anything, or to give up the lock.
claim never uses files except [
  files.read,
  io.Folder.open_or_create,
  io.Folder.open_to_edit,
  io.Folder.make_folders,
  io.Folder.sync,
  io.Folder.is_open_for_writing,
  io.Folder.open_to_write,
  io.Folder.lock,
  io.File.lock,
  io.File.close,
  io.File.resize,
  io.Folder.save,
  io.Folder.rename_new,
  io.Folder.remove,
  io.Folder.remove_folder_if_empty,
  io.Folder.sync_tree,
  office.write_draft,
  shared_folder.copy_file,
]

claim never uses io.Folder.rename_new except [
  floor.move_image,
  floor.set_aside,
  office.add_order,
  release.close_order,
  shared_folder.check_run_from_outside,
]

claim never uses floor.set_aside except [
  floor.set_aside_stray,
  floor.record_checksum,
  floor.clear_way_to_lost,
]

claim never uses io.Folder.remove except [
  floor.record_reservations,
  copies.discard_if_spare,
  release.copy_out,
]

claim never uses io.Folder.remove_folder_if_empty except [copies.discard]
claim never uses office.write_draft except [office.add_order]
claim never uses io.File.resize except [Turn.change]
claim never uses io.File.unlock

// A move is chosen by the rules, from the line as it was read in this turn. A command makes only
// one.
claim before Line.claim_next(line, _, _) { is_read_in_turn(line) }
claim before Line.hand_over(line, _, _) { is_read_in_turn(line) }

claim before floor.move_image(_, move) {
  not floor.move_image called
    and ((last Line.claim_next returned claimed and claimed == move)
      or (last Line.hand_over returned handed and handed == move))
}

// Only a rejection sends an image from a worker to a queue or to passed/ without finding its photo.
// So one with none can't go forward, or return to the queue that it would block.
claim before floor.move_image(_, move) {
  match (move.from.place, move.to.place) {
    (:claimed(:inspection, _), :waiting(:outlining | :retouching)) => true
    (_, :incoming | :waiting(_) | :passed) => has_seen_photo(move.from)
    else => true
  }
}

spec fn has_seen_photo(image: Image) -> Bool {
  any io.Folder.stat(_, path) returned some(found) {
    path == layout.photo_file(image) and found.kind is :file and found.size > 0
  }
}

// Reservations are matched to the line as it was read, until its image has really been moved.
claim before floor.record_reservations(_, _, line) {
  if floor.move_image returned _ {
    (any Line.claim_next(changed, _, _) returned _ { changed == line })
      or (any Line.hand_over(changed, _, _) returned _ { changed == line })
  } else {
    not floor.move_image called and is_read_in_turn(line)
  }
}

spec fn is_read_in_turn(line: Line) -> Bool {
  shared_folder.take_turn returned _
    and (after shared_folder.take_turn returned _ {
      last survey.read_line returned seen and seen == line
    })
}

// cli.report exits with 2 for a bad command line.
const refused: u8 = 1
const broken: u8 = 3
const try_later: u8 = 4

// Returns the text to print. It's printed after the lock is released, so that a slow reader doesn't
// hold up the line.
fn run(line_folder: cli.File, command: Command) -> Text {
  path = line_folder.path()
  match command {
    :setup(limits) => {
      shared_folder.set_up(path, limits)
      ""
    }
    :add(order, photos, NewOrder { due }) => {
      office.add_order(shared_folder.open(path), order, photos.map(source), due)
      "added {order}, with {photos.size.with_noun("photo", "photos")}\n"
    }
    :due(order, TimeOrNone { time }) => {
      office.set_due(shared_folder.open(path), order, time)
      "{describe_due(order, time)}\n"
    }
    :claim(stage, worker) => {
      (image, due) = floor.claim_next(shared_folder.open(path), stage, worker)
      if image.is_rework {
        io.print_error("This is rework: see {line_folder.text()}/{layout.note_file(image)}")
      }

      if due is not none { io.print_error(describe_due(image.order, due)) }

      "{line_folder.text()}/{layout.photo_file(image)}\n"
    }
    :finish(worker) => describe_move(floor.hand_over(shared_folder.open(path), worker, :finished))
    :pass(worker) => describe_move(floor.hand_over(shared_folder.open(path), worker, :passed))
    :reject(worker, Rejection { to, note }) =>
      describe_move(floor.reject(shared_folder.open(path), worker, to.stage, note))
    :put_back(worker) => {
      image = floor.put_back(shared_folder.open(path), worker)
      if image.place is not :missing { return describe_move(image) }
      "{layout.id(image)} has lost its photo: see {line_folder.text()}/{layout.image_folder(image)}\n"
    }
    :board(BoardOptions { now }) =>
      board.render(shared_folder.look(shared_folder.open(path)), now?.instant else Clock.now())
    :release(order, Extras { also }) => {
      release.release_order(shared_folder.open(path), order, also)
      "{line_folder.text()}/{layout.delivery_in(layout.released_folder(order))}\n"
    }
  }
}

fn describe_due(order: Str, due: Time?) -> Text {
  if due is some(time) { "{order} is due {time}" } else { "{order} has no due time" }
}

fn describe_move(image: Image) -> Text {
  status = match image.place {
    :incoming => "is waiting to be started"
    :waiting(stage) => "is waiting for {stage.name}"
    :passed => "has passed"
    :claimed(_, _) | :missing =>
      panic("an image that's sent on or back is in a queue, or has passed")
  }

  "{layout.id(image)} {status}\n"
}

fn source(file: cli.File) -> office.Source {
  (before, name) = file.text().cut_last('/')
  office.Source { path: file.path(), name: name else before }
}

fn report_refusal(refusal: line.Refusal) -> u8 {
  match refusal {
    :nothing_waiting(stage) => report(try_later, "nothing is waiting for {stage.name}")
    :full(stage) => report(try_later, "there's no place free at {stage.name}")
    :already_holding(image) => report(refused, "that worker already has {layout.photo_file(image)}")
    :holding_nothing => report(refused, "that worker hasn't claimed an image")
    :wrong_stage(:inspection) => report(refused, "that image is at inspection: use pass or reject")
    :wrong_stage(stage) => report(refused, "that image is at {stage.name}: use finish")
  }
}

fn report_not_ready(reason: NotReady) -> u8 {
  match reason {
    :no_such_order => report(refused, "there's no such order")
    :unfinished(passed, total) =>
      report(try_later, "that order isn't ready: {passed} of {total} passed")
  }
}

fn describe_photo_problem(problem: PhotoProblem) -> Text {
  match problem {
    :absent(path) => "the photo isn't there: save it as {path}"
    :empty(path) => "{path} is empty: save it again"
    :being_written(path) => "{path} is still being saved"
  }
}

fn describe_office_refusal(refusal: office.Refusal) -> Text {
  match refusal {
    :name_taken(order) => "there's already an order called {order}"
    :already_released(order) => "{order} has already been released"
    :changed(order) => "{order} was changed by hand while it was being copied: release it again"
    :in_the_way(path) => "{path} isn't an order, but it's in the way: move it first"
    :left_over(path) => "{path} is left from an earlier order of that name: remove it first"
    :bad_photo_name(name) => "a photo can't be called \"{name}\""
    :same_photo_name(name) => "two of the photos are called {name}"
  }
}

fn report_undeliverable(order: audit.Undeliverable) -> u8 {
  for flaw in order.flaws { _ = report(refused, describe_flaw(flaw)) }
  refused
}

fn describe_loss(loss: WouldBeLost) -> Text { "{loss.path} would be lost: move it first" }

fn describe_flaw(flaw: audit.Flaw) -> Text {
  match flaw {
    :no_checksum(image) => "{layout.id(image)} has no checksum, so it may not have been inspected: move its folder to {layout.shelf(image.order, :incoming)}"
    :empty(file) if file.is_photo() =>
      "{file.original_path()} is empty: restore the photo of {layout.id(file.image)}"
    :empty(file) => "{layout.id(file.image)} has an empty second file: restore {file.original_path()}, or move its folder to {layout.shelf(file.image.order, :incoming)}"
    :not_as_passed(file) if file.is_photo() => "{layout.id(file.image)} has changed since it passed: restore {file.original_path()}, or move its folder to {layout.shelf(file.image.order, :incoming)}"
    :not_as_passed(file) => "{layout.id(file.image)} didn't pass with this {file.name}: restore {file.original_path()}, or move its folder to {layout.shelf(file.image.order, :incoming)}"
    :name_clash(file) =>
      "{layout.id(file.image)} isn't the only image that would deliver a file called {file.name}"
    :no_second_file(file) => "{layout.id(file.image)} has no second file: {file.original_path()} is missing, or isn't a regular file"
    :second_is_note(file) => "{layout.id(file.image)} can't have {layout.note_name} as its second file, since that name is for the inspector's note"
    :second_being_written(file) => "{layout.id(file.image)} has a second file that's still being saved: close {file.original_path()}"
    :in_delivery(loss) => describe_loss(loss)
  }
}

fn describe_damage(damage: Damage) -> Text {
  match damage {
    :unreadable(path, reason) => "{path} is damaged: {reason}"
    :in_two_places(first, second) => "{first} and {second} are the same image: remove one of them"
    :overfull => "the stages hold more than the limits allow: undo any move that was made by hand, or raise the limits with setup"
  }
}

fn report(exit_code: u8, message: Str) -> u8 {
  io.report(exit_code, "retouch: {system.unquoted_line(message)}")
}

fn main() -> u8 {
  options = cli.read<Options>("retouch") catch e { return cli.report(e) }

  // A repeated option's last value usually stands, but nobody means one --also to cancel another.
  if options.command is :release(_, _) {
    _ = cli.read<Options>("retouch", reject_repeats: true) catch e { return cli.report(e) }
  }

  output = run(options.line, options.command) catch e {
    return match e {
      LimitsTooLow(_) => report(refused, "the work in progress doesn't fit those limits")
      WouldBeLost(loss) => report(refused, describe_loss(loss))
      RunFromInside(moved) =>
        report(refused, "leave the folder {moved.path} first: it can't be moved while you're in it")
      office.Refusal(refusal) => report(refused, describe_office_refusal(refusal))
      EmptyPhoto(photo) => report(refused, "{photo.path} is empty")
      audit.Undeliverable(order) => report_undeliverable(order)
      line.Refusal(refusal) => report_refusal(refusal)
      NotReady(reason) => report_not_ready(reason)
      PhotoProblem(problem) => report(refused, describe_photo_problem(problem))
      NotALine(_) => report(broken, "{options.line.text()} isn't a line: create one with setup")
      Damage(damage) => report(broken, describe_damage(damage))
      io.Error(error) => report(broken, error.unquoted())
    }
  }

  printed = system.raw_name_bytes(output)  // The line's path needn't be UTF-8.
  io.with_stdout(add => add(printed)) catch e { return report(broken, "the output was lost: {e}") }
  0
}
