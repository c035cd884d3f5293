// These tests run the real main on a simulated machine, whose line is in the folder "line".
import server/scenarios { CommandResult, run_command, write_file }

fn retouch(arguments: Str) -> CommandResult { run_command("line {arguments}") }

// Runs a command that has to succeed, and returns what it printed.
fn ok(arguments: Str) -> Text {
  ran = retouch(arguments)
  expect (ran.exit_code, ran.stderr) == (0, "")
  ran.stdout
}

fn failure(exit_code: Int, message: Str) -> CommandResult {
  CommandResult { exit_code, stderr: "retouch: {message}\n" }
}

// Each of outlining and retouching has two ordinary places and a spare one.
fn with_line(scene: fn()) {
  scenarios.run(main, autostart: false, () => {
    _ = ok("setup --outlining 3 --retouching 3 --inspection 2 --spare 1")
    scene()
  })
}

test "a new line is empty" with scenarios {
  with_line(() => {
    expect ok("board") == """
      STAGE       LOAD  WAITING  CLAIMED  RESERVED  REWORK  SPARE
      outlining   0/3   0        0        0         0       1
      retouching  0/3   0        0        0         0       1
      inspection  0/2   0        0        0         0       0

      """
  })
}

test "limits have to leave room for both new work and rework" with scenarios {
  with_line(() => {
    limits = each(
      "--outlining 3 --retouching 3 --inspection 2 --spare 0",
      "--outlining 3 --retouching 3 --inspection 0 --spare 1",
      "--outlining 2 --retouching 3 --inspection 2 --spare 2",
      "--outlining 3 --retouching 2 --inspection 2 --spare 2",
    )
    expect retouch("setup {limits}").exit_code == 2
  })
}

test "a folder that isn't a line, or whose limits are damaged, is refused" with scenarios {
  with_line(() => {
    expect run_command("other board") == failure(3, "other isn't a line: create one with setup")
    expect run_command(". board") == failure(3, ". isn't a line: create one with setup")

    write_file("line/limits.json", `{"outlining":3,"retouching":3,"inspection":2,"spare":0}`)
    expect retouch("board") == failure(3, "limits.json is damaged: \"spare\": must be at least 1")
  })
}
