// These tests run the real main on a simulated machine, whose line is in the folder "line". This
// file has the basic helpers and the tests of setup. The other commands' tests are in scenarios/.
import server/scenarios {
  CommandResult, main_host, power_loss, read_file, remove_file, run_command, write_file,
}
import ./stages { Stage }

pub fn retouch(arguments: Str) -> CommandResult { run_command("line {arguments}") }

// Runs a command that has to succeed, and returns what it printed.
pub fn ok(arguments: Str) -> Text {
  ran = retouch(arguments)
  expect (ran.exit_code, ran.stderr) == (0, "")
  ran.stdout
}

pub fn failure(exit_code: Int, message: Str) -> CommandResult {
  CommandResult { exit_code, stderr: "retouch: {message}\n" }
}

// A refusal that gives all of these reasons.
pub fn refusal(reasons: [CommandResult]) -> CommandResult {
  CommandResult { exit_code: 1, stderr: reasons.map(reason => reason.stderr).join("") }
}

// Does something to the files behind the program's back.
pub fn by_hand(action: fn() fails io.Error) {
  main_host().run_function(() => action() catch e { panic("{e}") })
}

// Each of outlining and retouching has two ordinary places and a spare one.
pub fn with_line(scene: fn()) {
  scenarios.run(main, autostart: false, () => {
    for name in ["a", "b", "c", "d"] { write_file("in/{name}.jpg", "photo {name}") }
    _ = ok("setup --outlining 3 --retouching 3 --inspection 2 --spare 1")
    scene()
  })
}

// Has a worker claim the next image at each of these stages in turn, and finish it.
pub fn work_at(stages: [Stage]) {
  for stage in stages {
    expect retouch("claim {stage.name} helper").exit_code == 0
    _ = ok(if stage is :inspection { "pass helper" } else { "finish helper" })
  }
}

test "a new line is empty" with scenarios {
  with_line(() => {
    expect ok("board") == """
      STAGE       LOAD  WAITING  CLAIMED  RESERVED  REWORK  SPARE
      outlining   0/3   0        0        0         0       1
      retouching  0/3   0        0        0         0       1
      inspection  0/2   0        0        0         0       0

      Bottleneck: none

      """
  })
}

test "whatever fails, a new line can be set up by trying again" with scenarios {
  set_time_limit(120s)
  scenarios.run(main, autostart: false, () => {
    setup = "setup --outlining 3 --retouching 3 --inspection 2 --spare 1"
    if simulate(() => retouch(setup)).exit_code != 0 { _ = ok(setup) }

    power_loss()
    expect ok("board").ends_with("Bottleneck: none\n")
  })
}

test "limits have to leave room for both new work and rework" with scenarios {
  with_line(() => {
    limits = each(
      "--outlining 3 --retouching 3 --inspection 2 --spare 0",
      "--outlining 3 --retouching 3 --inspection 0 --spare 1",
      "--outlining 2 --retouching 3 --inspection 2 --spare 2",
      "--outlining 3 --retouching 2 --inspection 2 --spare 2",
    )
    expect retouch("setup {limits}").exit_code == 2
  })
}

test "a folder that isn't a line, or whose limits are damaged, is refused" with scenarios {
  with_line(() => {
    expect run_command("other board") == failure(3, "other isn't a line: create one with setup")
    expect run_command(". board") == failure(3, ". isn't a line: create one with setup")

    write_file("line/limits.json", `{"outlining":3,"retouching":3,"inspection":2,"spare":0}`)
    expect retouch("board") == failure(3, "limits.json is damaged: \"spare\": must be at least 1")
  })
}

test "a new line doesn't take over files that were in its folder" with scenarios {
  with_line(() => {
    name = each("lock", "limits.json", ".draft")
    write_file("share/{name}", "keep this")
    write_file("share/other.txt", "this isn't in the way")
    setup = "share setup --outlining 3 --retouching 3 --inspection 2 --spare 1"

    ran = run_command(setup)
    expect read_file("share/{name}") == "keep this"
    expect ran == failure(1, "{name} would be lost: move it first")

    remove_file("share/{name}")
    expect run_command(setup) == CommandResult {}
  })
}

test "limits can change, as long as the work in progress fits" with scenarios {
  with_line(() => {
    _ = ok("add acme in/a.jpg in/b.jpg in/c.jpg in/d.jpg")
    _ = ok("setup --outlining 2 --retouching 4 --inspection 2 --spare 1")
    work_at([:outlining, :outlining, :outlining])
    expect retouch("setup --outlining 2 --retouching 2 --inspection 2 --spare 1")
      == failure(1, "the work in progress doesn't fit those limits")

    _ = ok("setup --outlining 2 --retouching 3 --inspection 2 --spare 1")
    by_hand(() => io.rename("line/orders/acme/incoming/acme.4", "line/retouching/waiting/acme.4"))
    expect retouch("claim retouching rafi").stderr.contains("more than the limits allow")

    _ = ok("setup --outlining 2 --retouching 4 --inspection 2 --spare 1")
    _ = ok("claim retouching rafi")
  })
}
