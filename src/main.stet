// The command line, and what each command prints.
import cli
import io
import system
import ./board
import ./layout { Name }
import ./office
import ./shared_folder { LimitsTooLow, NotALine }
import ./stages { Limits }
import ./survey { Damage }

// Moves photos through outlining, retouching and inspection. LINE is the folder that workers share.
data Options { line: cli.File, command: Command }

type Command =
  | setup(Limits)                    // create the line, or change its limits
  | add(order: Name, photos: Files)  // copy in a customer's order
  | board                            // show each stage's load

type Files = List<cli.File> where it.size > 0

Options is cli.Cli { line as "LINE", command as "COMMAND" }

// cli.report exits with 2 for a bad command line.
const refused: u8 = 1
const broken: u8 = 3

// Returns the text to print. It's printed after the lock is released, so that a slow reader doesn't
// hold up the line.
fn run(path: Path, command: Command) -> Text {
  match command {
    :setup(limits) => {
      shared_folder.set_up(path, limits)
      ""
    }
    :add(order, photos) => {
      office.add_order(shared_folder.open(path), order, photos.map(source))
      "added {order}, with {photos.size.with_noun("photo", "photos")}\n"
    }
    :board => board.render(shared_folder.look(shared_folder.open(path)))
  }
}

fn source(file: cli.File) -> office.Source {
  (before, name) = file.text().cut_last('/')
  office.Source { path: file.path(), name: name else before }
}

fn describe_office_refusal(refusal: office.Refusal) -> Text {
  match refusal {
    :name_taken(order) => "there's already an order called {order}"
    :left_over(path) => "{path} is left from an earlier order of that name: remove it first"
    :bad_photo_name(name) => "a photo can't be called \"{name}\""
    :same_photo_name(name) => "two of the photos are called {name}"
  }
}

fn describe_damage(damage: Damage) -> Text {
  match damage {
    :unreadable(path, reason) => "{path} is damaged: {reason}"
    :in_two_places(first, second) => "{first} and {second} are the same image: remove one of them"
    :overfull => "the stages hold more than the limits allow: undo any move that was made by hand, or raise the limits with setup"
  }
}

fn report(exit_code: u8, message: Str) -> u8 {
  io.report(exit_code, "retouch: {system.unquoted_line(message)}")
}

fn main() -> u8 {
  options = cli.read<Options>("retouch") catch e { return cli.report(e) }
  output = run(options.line.path(), options.command) catch e {
    return match e {
      LimitsTooLow(_) => report(refused, "the work in progress doesn't fit those limits")
      office.Refusal(refusal) => report(refused, describe_office_refusal(refusal))
      NotALine(_) => report(broken, "{options.line.text()} isn't a line: create one with setup")
      Damage(damage) => report(broken, describe_damage(damage))
      io.Error(error) => report(broken, error.unquoted())
    }
  }

  io.with_stdout(add => add(output)) catch e { return report(broken, "the output was lost: {e}") }
  0
}
