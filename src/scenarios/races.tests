// Commands that run at the same time.
import io
import tasks
import server/scenarios { check_concurrent, main_host, power_loss }
import /src/main { by_hand, ok, retouch, with_line }
import /src/stages { Stage }
import ./helpers/lines { Busy, Worker, audit, drain, steady_board, with_busy_line, with_full_line }

test "two commands at once act as if one ran after the other" (first: Busy, second: Busy)
    with scenarios {
  set_time_limit(120s)
  with_busy_line(() => {
    check_concurrent("line {first.arguments}", "line {second.arguments}", reads: [
      "line {steady_board}",
    ])
  })
}

// With no `reads`, it's the files that are compared.
test "two commands at once leave the files as if one ran after the other" with scenarios {
  set_time_limit(120s)
  (first, second) = (each(Busy.all), each(Busy.all))
  with_busy_line(() => check_concurrent("line {first.arguments}", "line {second.arguments}"))
}

// Runs a command while a slow board is reading the line, and starts another board while it waits.
// Returns what that one shows.
fn board_that_comes_after(arguments: Str) -> Text {
  (_, _, shown) = tasks.all(
    () => by_hand(() => {
      _lock = io.lock("line/lock", shared: true)
      _ = tasks.sleep(1s)
    }),
    () => ok_after(100ms, arguments),
    () => ok_after(800ms, steady_board),
  )

  shown
}

fn ok_after(delay: Duration, arguments: Str) -> Text {
  _ = tasks.sleep(delay)
  ok(arguments)
}

test "boards that overlap don't keep a worker out" with scenarios {
  with_line(() => {
    _ = ok("add acme in/a.jpg")
    expect board_that_comes_after("claim outlining asha").contains("asha")
  })
}

test "a board doesn't go ahead of any command that's waiting to change the line" with scenarios {
  command = each(Busy.all)
  with_busy_line(() => {
    shown = board_that_comes_after(command.arguments)
    expect shown == ok(steady_board)
  })
}

test "a command that's suspended before its turn doesn't stop the others" with scenarios {
  with_busy_line(() => {
    shared = each(true, false)
    _suspended =
      main_host().run_function(() => io.lock("line/", shared: shared) catch e { panic("{e}") })
    _ = ok(each(Busy.all).arguments)
  })
}

test "workers who all act at once, while things fail, keep the rules" with scenarios {
  set_time_limit(120s)
  with_full_line(() => {
    _ = simulate(() => tasks.map_index(3, index => {
      (stage, worker) = (Stage.all[index], Worker.all[index])
      for _ in 0..3 {
        _ = retouch("claim {stage.name} {worker.name}")
        _ = retouch(
          if stage is :inspection {
            "reject {worker.name} --note no"
          } else {
            "finish {worker.name}"
          }
        )
      }
    }))

    if each(false, true) { power_loss() }
    audit(8)
    drain(["acme", "zara"])
    audit(8)
  })
}
