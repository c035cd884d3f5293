// Tries a change at every moment of a command.
import sim
import server/scenarios { CommandResult }
import /src/main { retouch, with_line }

// `operation` counts the command's file operations from 1.
pub data PausedRun { operation: Int, has_interfered: Bool, ran: CommandResult }

// Runs the command once for each of its file operations, and once more with no pause. Each run has
// a new line, which `arrange` prepares. `interfere` is called just before that operation, and
// returns whether it did anything.
pub fn at_each_file_operation(
  command: Str,
  arrange: fn(),
  interfere: concurrent fn() -> Bool,
  inspect: fn(PausedRun),
) {
  var operation = 0, was_paused = true, has_ever_interfered = false
  while was_paused {
    operation += 1
    with_line(() => {
      arrange()
      (ran, has_interfered) =
        sim.pause_at_file_operation(operation, 1m, () => retouch(command), _ => interfere())
      was_paused = has_interfered is not none
      if has_interfered == true { has_ever_interfered = true }
      inspect(PausedRun { operation, has_interfered: has_interfered == true, ran })
    })
  }

  expect has_ever_interfered
}
