// The command line, and the work that each command does.
import cli
import io
import system
import ./audit { Undeliverable }
import ./board
import ./floor { PhotoProblem }
import ./layout { Name }
import ./line { NotReady }
import ./messages
import ./office
import ./release
import ./second_files { Extension }
import ./shared_folder { EmptyPhoto, LimitsTooLow, NotALine, RunFromInside, WouldBeLost }
import ./stages { Limits, Stage }
import ./survey { Damage }
import ./times { Time }

// Moves photos through outlining, retouching and inspection. LINE is the folder that workers share.
data Options { line: cli.File, command: Command }

type Command =
  | setup(Limits)  // create the line, or change its limits
  | add(order: Name, photos: Files, NewOrder)  // copy in a customer's order
  | due(order: Name, time: TimeOrNone)  // set an order's due time, or clear it with "none"
  | claim(stage: Stage, worker: Name)  // take the next image at a stage, and print its photo's path
  | finish(worker: Name)  // send an outlined or retouched image on
  | pass(worker: Name)  // approve an inspected image
  | reject(worker: Name, Rejection)  // send an inspected image back
  | put_back(worker: Name)  // return an image to its queue, unfinished
  | board(BoardOptions)  // show each stage's load, the bottleneck and the orders
  // deliver an order whose images have all passed, and print its folder
  | release(order: Name, Extras)

data NewOrder {
  due: Time?,  // when it's due, such as 2027-01-09T18:00+06:00
}

data TimeOrNone { time: Time? }

TimeOrNone is Shown {
  fn text(self) -> Text { @time?.text() else "none" }
}

TimeOrNone is FromText {
  misfit = "must be none, or a time such as 2027-01-09T12:00Z or 2027-01-09T18:00+06:00"

  fn read(text: Str) -> TimeOrNone? {
    TimeOrNone { time: if text == "none" { none } else { try Time.read(text) } }
  }
}

data BoardOptions {
  now: Time?,  // count the time that's left from this, and not from the clock
}

data Rejection {
  to: ReworkStage = :retouching,  // where it goes
  note: Note,                     // what's wrong with it
}

data Extras {
  also: Extension?,  // with each photo, deliver the file of its name that has this extension
}

pub table ReworkStage | stage: Stage {
  outlining           | :outlining
  retouching          | :retouching
}

type Note = Text where not it.is_blank(), "can't be blank"
type Files = List<cli.File> where it.size > 0

Options is cli.Cli { line as "LINE", command as "COMMAND" }
NewOrder is cli.Cli { due as "--due TIME" }
BoardOptions is cli.Cli { now as "--now TIME" }
Rejection is cli.Cli { to as "--to" }
Extras is cli.Cli { also as "--also EXT" }

// Returns the text to print. It's printed after the lock is released, so that a slow reader doesn't
// hold up the line.
fn run(line_folder: cli.File, command: Command) -> Text {
  path = line_folder.path()
  shown = line_folder.text()
  match command {
    :setup(limits) => {
      shared_folder.set_up(path, limits)
      ""
    }
    :add(order, photos, NewOrder { due }) => {
      office.add_order(shared_folder.open(path), order, photos.map(source), due)
      messages.added(order, photos.size)
    }
    :due(order, TimeOrNone { time }) => {
      office.set_due(shared_folder.open(path), order, time)
      "{messages.describe_due(order, time)}\n"
    }
    :claim(stage, worker) => {
      (image, due) = floor.claim_next(shared_folder.open(path), stage, worker)
      messages.print_advice(shown, image, due)
      "{shown}/{layout.photo_file(image)}\n"
    }
    :finish(worker) => messages.moved(shown, floor.finish(shared_folder.open(path), worker))
    :pass(worker) => messages.moved(shown, floor.pass(shared_folder.open(path), worker))
    :reject(worker, Rejection { to, note }) =>
      messages.moved(shown, floor.reject(shared_folder.open(path), worker, to.stage, note))
    :put_back(worker) => messages.moved(shown, floor.put_back(shared_folder.open(path), worker))
    :board(BoardOptions { now }) =>
      board.render(shared_folder.look(shared_folder.open(path)), now?.instant else Clock.now())
    :release(order, Extras { also }) => {
      release.release_order(shared_folder.open(path), order, also)
      "{shown}/{layout.delivery_in(layout.released_folder(order))}\n"
    }
  }
}

fn source(file: cli.File) -> office.Source {
  (before, name) = file.text().cut_last('/')
  office.Source { path: file.path(), name: name else before }
}

// Carries out the command that the program was given, and returns its exit code.
pub fn run_command_line() -> u8 {
  options = cli.read<Options>("retouch") catch e { return cli.report(e) }

  // A repeated option's last value usually stands, but nobody means one --also to cancel another.
  if options.command is :release(_, _) {
    _ = cli.read<Options>("retouch", reject_repeats: true) catch e { return cli.report(e) }
  }

  output = run(options.line, options.command) catch e {
    return match e {
      LimitsTooLow(_) => messages.report_limits_too_low()
      WouldBeLost(loss) => messages.report_loss(loss)
      RunFromInside(moved) => messages.report_run_from_inside(moved.path)
      EmptyPhoto(photo) => messages.report_empty_photo(photo.path)
      Undeliverable(order) => messages.report_flaws(order.flaws)
      office.Refusal(refusal) => messages.report_office_refusal(refusal)
      line.Refusal(refusal) => messages.report_line_refusal(refusal)
      NotReady(reason) => messages.report_not_ready(reason)
      PhotoProblem(problem) => messages.report_photo_problem(problem)
      NotALine(_) => messages.report_not_a_line(options.line.text())
      Damage(damage) => messages.report_damage(damage)
      io.Error(error) => messages.report_file_error(error)
    }
  }

  printed = system.raw_name_bytes(output)  // The line's path needn't be UTF-8.
  io.with_stdout(add => add(printed)) catch e { return messages.report_lost_output(e) }
  0
}
