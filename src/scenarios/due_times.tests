// Due times, and the queues and the board that follow them.
import io
import json
import server/scenarios {
  CommandResult, check_concurrent, move_clock, power_loss, read_file, write_file,
}
import /src/commands { ReworkStage }
import /src/main { by_hand, failure, ok, retouch, with_line, work_at }
import /src/stages { Stage }
import /src/survey
import /src/times { Time }
import ./helpers/acme { add_older_order }
import ./helpers/files { contents }
import ./helpers/lines { steady_board, with_busy_line }
import ./helpers/refusals { no_checksum }

fn saved_due(order: Str) -> Text? {
  saved = read_file("line/orders/{order}/order.json") else panic("{order} isn't open")
  manifest = json.try_decode<survey.Manifest>(saved) else panic("{order} is damaged")
  manifest.due?.text()
}

test "a due time can be given, changed and cleared, and nothing else changes" with scenarios {
  with_busy_line(() => {
    expect ok("add rush in/a.jpg --due 2027-01-09T18:00+06:00") == "added rush, with 1 photo\n"
    expect saved_due("rush") == "2027-01-09T18:00+06:00"

    before = contents()
    for time in ["2027-01-09T18:00+06:00", "1999-12-31T23:59-00:00"] {
      expect ok("due acme {time}") == "acme is due {time}\n"
      expect saved_due("acme") == time
    }

    for _ in 0..2 {
      expect ok("due acme none") == "acme has no due time\n"
      expect contents() == before
    }
  })
}

test "any other option that's repeated has its last value" with scenarios {
  with_line(() => {
    _ = ok("add acme in/a.jpg --due 2027-01-09T12:00Z --due 2027-01-10T12:00Z")
    expect saved_due("acme") == "2027-01-10T12:00Z"
  })
}

test "a bad time, or an order that isn't open, is refused and changes nothing" with scenarios {
  with_busy_line(() => {
    _ = ok("release done")
    for folder in ["orders", "released"] { write_file("line/{folder}/scans/page.jpg", "a stray") }
    before = contents()

    for time in ["", "''", "None", "2027-01-09T08:00", "2027-02-29T08:00Z"] {
      expect retouch("due acme {time}").exit_code == 2
      expect retouch("add rush in/a.jpg --due {time}").exit_code == 2
      expect retouch("board --now {time}").exit_code == 2
    }

    expect retouch("add rush in/a.jpg --due none").exit_code == 2
    for time in ["2027-01-09T12:00Z", "none"] {
      expect retouch("due done {time}") == failure(1, "done has already been released")
      expect retouch("due nobody {time}") == failure(1, "there's no such order")
      expect retouch("due scans {time}") == failure(1, "there's no such order")
    }

    expect contents() == before
  })
}

test "a damaged due time isn't taken for none" with scenarios {
  with_line(() => {
    _ = ok("add acme in/a.jpg")
    write_file("line/orders/acme/order.json", `{"sequence":1,"photos":["a.jpg"],"due":"Friday"}`)

    ran = retouch("claim outlining asha")
    expect ran.exit_code == 3
    expect ran.stderr.starts_with("retouch: orders/acme/order.json is damaged")
  })
}

test "giving or clearing a due time doesn't change whether an order needs checksums"
    with scenarios {
  with_line(() => {
    is_older = each(false, true)
    if is_older { add_older_order() } else { _ = ok("add acme in/a.jpg in/b.jpg") }
    by_hand(() => io.rename("line/orders/acme/incoming/acme.1", "line/orders/acme/passed/acme.1"))
    work_at(Stage.all)

    _ = ok("due acme 1999-12-31T23:59Z")
    if each(false, true) { _ = ok("due acme none") }
    if is_older { _ = ok("release acme") } else { expect retouch("release acme") == no_checksum(1) }
  })
}

test "whatever fails, a due time is changed or cleared completely or not at all" with scenarios {
  set_time_limit(120s)
  (time, field) = each(("2027-01-10T18:00+06:00", `,"due":"2027-01-10T18:00+06:00"`), ("none", ""))
  with_line(() => {
    _ = ok("add acme in/a.jpg --due 2027-01-09T12:00Z")
    before = contents()
    var after = copy before
    after["orders/acme/order.json"] =
      `{"sequence":1,"photos":["a.jpg"],"needs_checksums":true` + field + "}\n"

    ran = simulate(() => retouch("due acme {time}"))
    if each(false, true) { power_loss() }
    _ = retouch("finish nobody")  // The next turn clears the lock file's mark of a change.
    if ran.exit_code != 0 and contents() != after {
      expect contents() == before
      _ = ok("due acme {time}")
    }

    power_loss()
    _ = retouch("finish nobody")
    expect contents() == after
  })
}

test "two changes to one due time act as if one ran after the other" with scenarios {
  with_line(() => {
    _ = ok("add acme in/a.jpg --due 2027-01-09T12:00Z")
    check_concurrent("line due acme 2027-01-10T18:00+06:00", "line due acme none")
  })
}

// Has asha claim an image and put it back. Returns the name of its folder.
fn next_at(stage: Stage) -> Text {
  ran = retouch("claim {stage.name} asha")
  [.., name, _] = ran.stdout.split('/').list() else panic("the claim was refused")
  _ = ok("put-back asha")
  name
}

test "at each stage the order due soonest goes first, from the next claim on" with scenarios {
  stage = each(Stage.all)
  with_line(() => {
    _ = ok("setup --outlining 9 --retouching 9 --inspection 9 --spare 1")
    for order in ["zara", "nova", "acme"] { _ = ok("add {order} in/b.jpg in/a.jpg") }
    for _ in 0..6 { work_at(Stage.all[..Int(stage)]) }

    for (change, next) in [
      ("acme 9999-12-31T23:59-14:00", "acme.1"),
      ("acme 2027-01-09T13:00Z", "acme.1"),
      ("nova 2027-01-09T18:00+06:00", "nova.1"),  // It's sooner, though it's written as later.
      ("acme 2027-01-09T12:00Z", "nova.1"),       // They tie, and nova is older.
      ("zara 2027-01-09T07:00-05:00", "zara.1"),
      ("acme 1969-12-31T23:59Z", "acme.1"),
      ("acme none", "zara.1"),
      ("zara none", "nova.1"),
      ("nova none", "zara.1"),
    ] {
      _ = ok("due {change}")
      expect next_at(stage) == next
    }
  })
}

test "rework goes before an order that's due sooner, and the soonest due rework first"
    with scenarios {
  to = each(ReworkStage.all)
  with_line(() => {
    _ = ok("setup --outlining 9 --retouching 9 --inspection 9 --spare 1")
    for order in ["zara", "acme"] {
      _ = ok("add {order} in/a.jpg")
      work_at([:outlining, :retouching])
    }

    _ = ok("add rush in/a.jpg --due 2027-01-09T12:00Z")
    work_at(Stage.all[..Int(to.stage)])
    for _ in 0..2 {
      _ = ok("claim inspection mita")
      _ = ok("reject mita --to {to.name} --note halo")
    }

    expect next_at(to.stage) == "zara.1.rework"

    _ = ok("due acme 2027-01-10T18:00+06:00")
    desk = "line/{to.name}/workers/rafi/acme.1.rework"
    expect retouch("claim {to.name} rafi") == CommandResult {
      stdout: "{desk}/a.jpg\n",
      stderr: "This is rework: see {desk}/sent-back.txt\nacme is due 2027-01-10T18:00+06:00\n",
    }
  })
}

test "a rush order waits for a place, and its claim gives its due time" with scenarios {
  with_line(() => {
    _ = ok("add acme in/a.jpg in/b.jpg in/c.jpg")
    work_at([:outlining, :outlining])
    _ = ok("add rush in/d.jpg --due 2027-01-09T18:00+06:00")
    expect retouch("claim outlining asha") == failure(4, "there's no place free at retouching")

    _ = ok("claim retouching rafi")
    _ = ok("finish rafi")
    expect retouch("claim outlining asha") == CommandResult {
      stdout: "line/outlining/workers/asha/rush.1/d.jpg\n",
      stderr: "rush is due 2027-01-09T18:00+06:00\n",
    }
  })
}

test "the board counts from the clock, and is as before once no open order has a due time"
    with scenarios {
  with_line(() => {
    _ = ok("add acme in/a.jpg")
    before = ok("board")
    expect ok(steady_board) == before

    due = Time.read("2100-01-09T18:00+06:00") else panic("it's a time")
    _ = ok("add rush in/b.jpg --due {due}")
    move_clock(due.instant - Clock.now() - 19m - 15s)
    expect ok("board").contains("rush   0/1     {due}  0h20m  3     not started\n")

    move_clock(1h)
    work_at(Stage.all)
    _ = ok("release rush")
    expect ok("board") == before

    _ = ok("due acme {due}")
    _ = ok("due acme none")
    expect ok("board") == before
  })
}

// Three orders, as the program left them before it had due times.
fn write_older_line() {
  for (path, text) in [
    ("limits.json", `{"outlining": 4, "retouching": 8, "inspection": 3, "spare": 2}`),
    ("orders/old/order.json", `{"sequence": 1, "photos": ["a.jpg", "b.jpg", "c.jpg"]}`),
    ("orders/acme/order.json", `{"sequence": 2, "photos": ["d.jpg", "e.jpg", "f.jpg", "g.jpg"]}`),
    ("orders/done/order.json", `{"sequence": 3, "photos": ["h.jpg"]}`),
    ("retouching/waiting/old.1/a.jpg", "a"),
    ("retouching/waiting/old.2.rework/b.jpg", "b"),
    ("retouching/waiting/old.2.rework/sent-back.txt", "halo"),
    ("orders/old/incoming/old.3/c.jpg", "c"),
    ("orders/acme/passed/acme.1/d.jpg", "d"),
    ("retouching/waiting/acme.2/e.jpg", "e"),
    ("orders/acme/incoming/acme.3/f.jpg", "f"),
    ("orders/acme/incoming/acme.4/g.jpg", "g"),
    ("orders/done/passed/done.1/h.jpg", "h"),
  ] {
    write_file("line/{path}", "{text}\n")
  }

  for empty in ["old/passed", "done/incoming"] { write_file("line/orders/{empty}/.keep", "") }
}

test "a rush order overtakes older ones, and the board shows the pace that each needs"
    with scenarios {
  with_line(() => {
    write_older_line()
    for name in ["r", "s"] { write_file("{name}.jpg", name) }

    expect ok("due acme 2027-01-09T13:00Z") == "acme is due 2027-01-09T13:00Z\n"
    expect ok("add rush r.jpg s.jpg --due 2027-01-09T18:00+06:00") == "added rush, with 2 photos\n"
    expect retouch("due old 2027-01-09T08:00") is CommandResult { exit_code: 2, stdout: "", .. }
    expect retouch("claim outlining asha") == CommandResult {
      stdout: "line/outlining/workers/asha/rush.1/r.jpg\n",
      stderr: "rush is due 2027-01-09T18:00+06:00\n",
    }

    desks = "line/retouching/workers"
    expect retouch("claim retouching rafi").stdout == "{desks}/rafi/old.2.rework/b.jpg\n"
    expect retouch("claim retouching nila").stdout == "{desks}/nila/acme.2/e.jpg\n"
    expect ok("due done 2027-01-09T05:05-05:00") == "done is due 2027-01-09T05:05-05:00\n"
    expect ok("board --now 2027-01-09T17:35+06:00") == """
      STAGE       LOAD  WAITING  CLAIMED  RESERVED  REWORK  SPARE
      outlining   1/4   0        1        0         0       2
      retouching  4/8   1        2        1         1       2
      inspection  2/3   0        0        2         0       0

      Bottleneck: outlining, with 4 waiting and 1 claimed

      WORKER  STAGE       IMAGE         PHOTO
      asha    outlining   rush.1        r.jpg
      nila    retouching  acme.2        e.jpg
      rafi    retouching  old.2.rework  b.jpg

      ORDER  PASSED  DUE                     LEFT    PACE  STATUS
      done   1/1     2027-01-09T05:05-05:00  -1h30m  -     ready to deliver
      rush   0/2     2027-01-09T18:00+06:00  0h25m   5     in progress
      acme   1/4     2027-01-09T13:00Z       1h25m   4     in progress
      old    0/3     -                       -       -     in progress

      """
  })
}
