// What the commands say. Each `report_` function prints a failure on standard error, and returns
// its exit code. `line_path` is the line's folder as the user wrote it.
import io
import system
import ./audit { Flaw }
import ./floor { PhotoProblem }
import ./layout
import ./line { Image, NotReady }
import ./office
import ./plan { DeliveredFile }
import ./shared_folder { WouldBeLost }
import ./survey { Damage }
import ./times { Time }

pub fn added(order: Str, photos: Int) -> Text {
  "added {order}, with {photos.with_noun("photo", "photos")}\n"
}

pub fn describe_due(order: Str, due: Time?) -> Text {
  if due is some(time) { "{order} is due {time}" } else { "{order} has no due time" }
}

// This goes to standard error, so that a claim's output is just its photo's path.
pub fn print_advice(line_path: Str, claimed: Image, due: Time?) {
  if claimed.is_rework {
    io.print_error("This is rework: see {line_path}/{layout.note_file(claimed)}")
  }

  if due is not none { io.print_error(describe_due(claimed.order, due)) }
}

// Says where an image is, now that its worker has handed it over.
pub fn moved(line_path: Str, image: Image) -> Text {
  status = match image.place {
    :incoming => "is waiting to be started"
    :waiting(stage) => "is waiting for {stage.name}"
    :passed => "has passed"
    :missing => "has lost its photo: see {line_path}/{layout.image_folder(image)}"
    :claimed(_, _) => panic("nobody holds an image that has been handed over")
  }

  "{layout.id(image)} {status}\n"
}

// cli.report exits with 2 for a bad command line.
const refused: u8 = 1
const broken: u8 = 3
const try_later: u8 = 4

fn report(exit_code: u8, message: Str) -> u8 {
  io.report(exit_code, "retouch: {system.unquoted_line(message)}")
}

pub fn report_line_refusal(refusal: line.Refusal) -> u8 {
  match refusal {
    :nothing_waiting(stage) => report(try_later, "nothing is waiting for {stage.name}")
    :full(stage) => report(try_later, "there's no place free at {stage.name}")
    :already_holding(image) => report(refused, "that worker already has {layout.photo_file(image)}")
    :holding_nothing => report(refused, "that worker hasn't claimed an image")
    :wrong_stage(:inspection) => report(refused, "that image is at inspection: use pass or reject")
    :wrong_stage(stage) => report(refused, "that image is at {stage.name}: use finish")
  }
}

pub fn report_photo_problem(problem: PhotoProblem) -> u8 {
  report(refused, match problem {
    :absent(path) => "the photo isn't there: save it as {path}"
    :empty(path) => "{path} is empty: save it again"
    :being_written(path) => "{path} is still being saved"
  })
}

pub fn report_run_from_inside(path: Str) -> u8 {
  report(refused, "leave the folder {path} first: it can't be moved while you're in it")
}

pub fn report_limits_too_low() -> u8 {
  report(refused, "the work in progress doesn't fit those limits")
}

pub fn report_office_refusal(refusal: office.Refusal) -> u8 {
  report(refused, match refusal {
    :name_taken(order) => "there's already an order called {order}"
    :already_released(order) => "{order} has already been released"
    :changed(order) => "{order} was changed by hand while it was being copied: release it again"
    :in_the_way(path) => "{path} isn't an order, but it's in the way: move it first"
    :left_over(path) => "{path} is left from an earlier order of that name: remove it first"
    :bad_photo_name(name) => "a photo can't be called \"{name}\""
    :same_photo_name(name) => "two of the photos are called {name}"
  })
}

pub fn report_empty_photo(path: Str) -> u8 { report(refused, "{path} is empty") }

pub fn report_not_ready(reason: NotReady) -> u8 {
  match reason {
    :no_such_order => report(refused, "there's no such order")
    :unfinished(passed, total) =>
      report(try_later, "that order isn't ready: {passed} of {total} passed")
  }
}

pub fn report_loss(loss: WouldBeLost) -> u8 { report(refused, describe_loss(loss)) }

fn describe_loss(loss: WouldBeLost) -> Text { "{loss.path} would be lost: move it first" }

pub fn report_flaws(flaws: [Flaw]) -> u8 {
  for flaw in flaws { _ = report(refused, describe_flaw(flaw)) }
  refused
}

fn describe_flaw(flaw: Flaw) -> Text {
  match flaw {
    :no_checksum(image) =>
      about(image, "has no checksum, so it may not have been inspected: {start_again(image)}")
    :empty(file) if file.is_photo() =>
      "{file.original_path()} is empty: restore the photo of {layout.id(file.image)}"
    :empty(file) => about(file.image, "has an empty second file: {restore_or_start_again(file)}")
    :not_as_passed(file) if file.is_photo() =>
      about(file.image, "has changed since it passed: {restore_or_start_again(file)}")
    :not_as_passed(file) =>
      about(file.image, "didn't pass with this {file.name}: {restore_or_start_again(file)}")
    :name_clash(file) =>
      about(file.image, "isn't the only image that would deliver a file called {file.name}")
    :no_second_file(file) => about(
      file.image,
      "has no second file: {file.original_path()} is missing, or isn't a regular file",
    )
    :second_is_note(file) => about(
      file.image,
      "can't have {file.name} as its second file, since that name is for the inspector's note",
    )
    :second_being_written(file) =>
      about(file.image, "has a second file that's still being saved: close {file.original_path()}")
    :in_delivery(loss) => describe_loss(loss)
  }
}

fn about(image: Image, problem: Str) -> Text { "{layout.id(image)} {problem}" }

fn start_again(image: Image) -> Text { "move its folder to {layout.shelf(image.order, :incoming)}" }

fn restore_or_start_again(file: DeliveredFile) -> Text {
  "restore {file.original_path()}, or {start_again(file.image)}"
}

pub fn report_not_a_line(line_path: Str) -> u8 {
  report(broken, "{line_path} isn't a line: create one with setup")
}

pub fn report_damage(damage: Damage) -> u8 {
  report(broken, match damage {
    :unreadable(path, reason) => "{path} is damaged: {reason}"
    :in_two_places(first, second) => "{first} and {second} are the same image: remove one of them"
    :overfull => "the stages hold more than the limits allow: undo any move that was made by hand, "
      + "or raise the limits with setup"
  })
}

pub fn report_file_error(error: io.Error) -> u8 { report(broken, error.unquoted()) }
pub fn report_lost_output(error: io.Error) -> u8 { report(broken, "the output was lost: {error}") }
