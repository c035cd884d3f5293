// These tests run the real main on a simulated machine, whose line is in the folder "line".
import codec
import file_details
import io
import json
import sha256
import sim
import tasks
import server/scenarios {
  CommandResult, check_all_or_nothing, check_concurrent, main_host, move_clock, power_loss,
  read_file, remove_file, run_command, write_file,
}
import ./checksums
import ./commands { ReworkStage }
import ./stages { Stage }
import ./times { Time }

fn retouch(arguments: Str) -> CommandResult { run_command("line {arguments}") }

// Runs a command that has to succeed, and returns what it printed.
fn ok(arguments: Str) -> Text {
  ran = retouch(arguments)
  expect (ran.exit_code, ran.stderr) == (0, "")
  ran.stdout
}

fn failure(exit_code: Int, message: Str) -> CommandResult {
  CommandResult { exit_code, stderr: "retouch: {message}\n" }
}

// Does something to the files behind the program's back.
fn by_hand(action: fn() fails io.Error) {
  main_host().run_function(() => action() catch e { panic("{e}") })
}

// Each of outlining and retouching has two ordinary places and a spare one.
fn with_line(scene: fn()) {
  scenarios.run(main, autostart: false, () => {
    for name in ["a", "b", "c", "d"] { write_file("in/{name}.jpg", "photo {name}") }
    _ = ok("setup --outlining 3 --retouching 3 --inspection 2 --spare 1")
    scene()
  })
}

test "a new line is empty" with scenarios {
  with_line(() => {
    expect ok("board") == """
      STAGE       LOAD  WAITING  CLAIMED  RESERVED  REWORK  SPARE
      outlining   0/3   0        0        0         0       1
      retouching  0/3   0        0        0         0       1
      inspection  0/2   0        0        0         0       0

      Bottleneck: none

      """
  })
}

test "whatever fails, a new line can be set up by trying again" with scenarios {
  set_time_limit(120s)
  scenarios.run(main, autostart: false, () => {
    setup = "setup --outlining 3 --retouching 3 --inspection 2 --spare 1"
    if simulate(() => retouch(setup)).exit_code != 0 { _ = ok(setup) }

    power_loss()
    expect ok("board").ends_with("Bottleneck: none\n")
  })
}

test "limits have to leave room for both new work and rework" with scenarios {
  with_line(() => {
    limits = each(
      "--outlining 3 --retouching 3 --inspection 2 --spare 0",
      "--outlining 3 --retouching 3 --inspection 0 --spare 1",
      "--outlining 2 --retouching 3 --inspection 2 --spare 2",
      "--outlining 3 --retouching 2 --inspection 2 --spare 2",
    )
    expect retouch("setup {limits}").exit_code == 2
  })
}

test "a folder that isn't a line, or whose limits are damaged, is refused" with scenarios {
  with_line(() => {
    expect run_command("other board") == failure(3, "other isn't a line: create one with setup")
    expect run_command(". board") == failure(3, ". isn't a line: create one with setup")

    write_file("line/limits.json", `{"outlining":3,"retouching":3,"inspection":2,"spare":0}`)
    expect retouch("board") == failure(3, "limits.json is damaged: \"spare\": must be at least 1")
  })
}

test "orders are copied in, and listed in the order that they came" with scenarios {
  with_line(() => {
    expect ok("add zara in/a.jpg in/b.jpg") == "added zara, with 2 photos\n"
    expect ok("add ঢাকা in/a.jpg") == "added ঢাকা, with 1 photo\n"
    _ = ok("add acme in/c.jpg")

    expect read_file("line/orders/zara/incoming/zara.2/b.jpg") == "photo b"
    expect read_file("in/b.jpg") == "photo b"
    expect ok("board").lines().last_items(3).map(row => Text(row.cut(' ').0))
      == ["zara", "ঢাকা", "acme"]
  })
}

test "an order with anything wrong isn't added at all" with scenarios {
  with_line(() => {
    _ = ok("add acme in/a.jpg")
    before = ok("board")

    expect retouch("add acme in/b.jpg") == failure(1, "there's already an order called acme")
    expect retouch("add zara in/a.jpg ./in/a.jpg")
      == failure(1, "two of the photos are called a.jpg")
    expect retouch("add zara in/a.jpg in/x.jpg") == failure(3, "in/x.jpg: no such file or folder")
    expect retouch("add zara sent-back.txt")
      == failure(1, "a photo can't be called \"sent-back.txt\"")
    expect retouch("add zara in/") == failure(1, "a photo can't be called \"\"")
    for arguments in ["zara", "../zara in/a.jpg", ".zara in/a.jpg", "'' in/a.jpg"] {
      expect retouch("add {arguments}").exit_code == 2
    }

    expect ok("board") == before
    expect read_file("line/.draft/incoming/zara.1/a.jpg") is none
  })
}

test "stray files are ignored, and an image that's taken away is shown as missing" with scenarios {
  with_line(() => {
    _ = ok("add acme in/a.jpg in/b.jpg")
    for folder in ["orders", "orders/acme/incoming", "retouching/waiting", "retouching/workers"] {
      write_file("line/{folder}/Thumbs.db", "")
    }

    expect ok("board").ends_with("acme   0/2     not started\n")
    by_hand(() => io.rename("line/orders/acme/incoming/acme.2", "desktop"))
    expect ok("board").ends_with("acme   0/2     missing acme.2 (b.jpg)\n")
  })
}

test "a stray folder isn't taken for an order" with scenarios {
  with_line(() => {
    _ = ok("add acme in/a.jpg")
    before = ok("board")
    by_hand(() => io.make_folders("line/orders/New folder"))
    write_file("line/orders/scans/page.jpg", "a scan")

    expect ok("board") == before
    expect retouch("add scans in/b.jpg")
      == failure(1, "orders/scans isn't an order, but it's in the way: move it first")
    _ = ok("add zara in/b.jpg")
    _ = ok("setup --outlining 4 --retouching 3 --inspection 2 --spare 1")
    work_at(Stage.all)
    _ = ok("release acme")
  })
}

test "a stray in released/ isn't taken for an order that has been released" with scenarios {
  with_line(() => {
    _ = ok("add acme in/a.jpg")
    work_at(Stage.all)
    (order, command) = each(("acme", "release acme"), ("zara", "add zara in/b.jpg"))
    write_file("line/released/{order}{each("", "/invoice.pdf")}", "keep this")

    expect retouch(command)
      == failure(1, "released/{order} isn't an order, but it's in the way: move it first")
  })
}

test "an order that has lost its list isn't taken for a stray" with scenarios {
  with_line(() => {
    _ = ok("add acme in/a.jpg")
    remove_file("line/orders/acme/order.json")
    expect retouch("board") == failure(3, "line/orders/acme/order.json: no such file or folder")
  })
}

test "an order's number that's too large to follow is reported as damage" with scenarios {
  with_line(() => {
    _ = ok("add acme in/a.jpg")
    write_file("line/orders/acme/order.json", `{"sequence":72057594037927936,"photos":["a.jpg"]}`)
    expect retouch("add zara in/b.jpg")
      == failure(3, "orders/acme/order.json is damaged: its sequence is too large")
  })
}

test "a plain file isn't taken for the image that it's named after" with scenarios {
  with_line(() => {
    _ = ok("add acme in/a.jpg")
    if each(false, true) {
      by_hand(() => io.rename("line/orders/acme/incoming/acme.1", "desktop"))
    }

    before = ok("board")

    shelf = each(
      "retouching/waiting",
      "inspection/workers/mita",
      "orders/acme/incoming",
      "orders/acme/passed",
    )
    write_file("line/{shelf}/acme.1.rework", "")
    write_file("line/retouching/waiting/acme.1", "")
    write_file("line/retouching/waiting/zara.1", "")

    expect ok("board") == before
    expect retouch("claim retouching rafi") == failure(4, "nothing is waiting for retouching")
    expect retouch("release acme") == failure(4, "that order isn't ready: 0 of 1 passed")
    _ = ok("add zara in/b.jpg")
  })
}

test "a folder isn't taken for a reservation" with scenarios {
  with_line(() => {
    _ = ok("add acme in/a.jpg")
    write_file("line/reserved/inspection/backup.2026/notes.txt", "keep this")
    _ = ok("claim outlining asha")
    expect reservations() == ["inspection/backup.2026/notes.txt", "retouching/acme.1"]
  })
}

test "a file with something in it isn't cleared away as a stale reservation" with scenarios {
  with_line(() => {
    _ = ok("add acme in/a.jpg")
    write_file("line/reserved/inspection/rota.2027", "keep this")
    _ = ok("claim outlining asha")
    expect reservations() == ["inspection/rota.2027", "retouching/acme.1"]
  })
}

test "a delivery that someone has begun by hand isn't discarded as a draft" with scenarios {
  with_line(() => {
    _ = ok("add acme in/a.jpg")
    work_at(Stage.all)
    write_file("line/orders/acme/delivery/invoice.pdf", "keep this")

    ran = retouch("release acme")
    expect read_file("line/orders/acme/delivery/invoice.pdf") == "keep this"
    expect ran == failure(1, "orders/acme/delivery/invoice.pdf would be lost: move it first")

    remove_file("line/orders/acme/delivery/invoice.pdf")
    _ = ok("release acme")
  })
}

test "a new line doesn't take over files that were in its folder" with scenarios {
  with_line(() => {
    name = each("lock", "limits.json", ".draft")
    write_file("share/{name}", "keep this")
    write_file("share/other.txt", "this isn't in the way")
    setup = "share setup --outlining 3 --retouching 3 --inspection 2 --spare 1"

    ran = run_command(setup)
    expect read_file("share/{name}") == "keep this"
    expect ran == failure(1, "{name} would be lost: move it first")

    remove_file("share/{name}")
    expect run_command(setup) == CommandResult {}
  })
}

test "a stray that's in the way of a move is set aside, and kept" with scenarios {
  with_line(() => {
    _ = ok("add acme in/a.jpg")
    (stray, aside) = each(
      ("outlining/workers/helper", "outlining/workers/helper.stray-1"),
      ("retouching/workers/helper/acme.1", "retouching/workers/helper/acme.1.stray-1"),
      ("retouching/waiting/acme.1", "retouching/waiting/acme.1.stray-2"),
      ("retouching/waiting/acme.1.rework", "retouching/waiting/acme.1.rework.stray-1"),
      ("reserved/outlining/acme.1/x", "reserved/outlining/acme.1.stray-1/x"),
      ("orders/acme/checksums", "released/acme/checksums.stray-1"),
      ("orders/acme/checksums/acme.1", "released/acme/checksums/acme.1.stray-1"),
      ("orders/acme/checksums/acme.1/x", "released/acme/checksums/acme.1.stray-1/x"),
      ("orders/acme/passed/acme.1.rework", "released/acme/passed/acme.1.rework.stray-1"),
      (
        "orders/acme/incoming/acme.1/sent-back.txt/x",
        "released/acme/passed/acme.1.rework/sent-back.txt.stray-1/x",
      ),
    )
    write_file("line/{stray}", "keep this")
    write_file("line/retouching/waiting/acme.1.stray-1", "set aside earlier")

    work_at([:outlining, :retouching])
    _ = ok("claim inspection mita")
    _ = ok("reject mita --note dusty")
    work_at([:retouching, :inspection])
    _ = ok("release acme")

    expect read_file("line/released/acme/delivery/a.jpg") == "photo a"
    expect read_file("line/{aside}") == "keep this"
    expect read_file("line/retouching/waiting/acme.1.stray-1") == "set aside earlier"
  })
}

// A stray may make a command refuse, but none may destroy it.
test "a stray is never lost, wherever it is and whatever it's called" with scenarios {
  set_time_limit(120s)
  order_folders =
    ["", "/incoming", "/passed", "/checksums", "/delivery"].map(below => "orders/acme{below}")
  desks = Stage.all.map(stage => layout.desk(stage, "asha"))
  folder = each(layout.fixed_folders() + order_folders + desks)
  name = each("notes.txt", "acme", "acme.1", "acme.1.rework", "asha", "checksums", "delivery")
  if "{folder}/{name}" is "orders/acme" | "orders/acme/incoming/acme.1" { return }  // Not strays

  with_line(() => {
    _ = ok("add acme in/a.jpg")
    write_file("line/{folder}/{name}{each("", "/inside.txt")}", "keep this")
    for command in [
      "setup --outlining 4 --retouching 3 --inspection 2 --spare 1",
      "add zara in/b.jpg",
      "due acme 2027-01-09T12:00Z",
      "claim outlining asha",
      "finish asha",
      "claim retouching asha",
      "finish asha",
      "claim inspection asha",
      "reject asha --note dusty",
      "claim retouching asha",
      "put-back asha",
      "claim retouching asha",
      "finish asha",
      "claim inspection asha",
      "pass asha",
      "release acme",
    ] {
      _ = retouch(command)
    }

    expect contents().values().has("keep this")
  })
}

test "an image that's in two places stops the line" with scenarios {
  with_line(() => {
    _ = ok("add acme in/a.jpg")
    write_file("line/retouching/waiting/acme.1/a.jpg", "a copy")
    expect retouch("board") == failure(
      3,
      "retouching/waiting/acme.1 and orders/acme/incoming/acme.1 are the same image: remove one of them",
    )
  })
}

test "a new order doesn't inherit the images of one that was deleted" with scenarios {
  with_line(() => {
    write_file("line/inspection/waiting/acme.1/a.jpg", "an old photo")
    expect retouch("add acme in/a.jpg") == failure(
      1,
      "inspection/waiting/acme.1 is left from an earlier order of that name: remove it first",
    )
  })
}

// The path of each file below a folder.
fn files_in(folder: Path) -> List<Text> {
  main_host().run_function(() => {
    entries = io.walk(folder, _ => true) catch e { panic("{e}") }
    entries.filter(entry => entry.stat.kind is :file).map(entry => entry.name)
  })
}

fn reservations() -> List<Text> { files_in("line/reserved") }

// Has a worker claim the next image at each of these stages in turn, and finish it.
fn work_at(stages: [Stage]) {
  for stage in stages {
    expect retouch("claim {stage.name} helper").exit_code == 0
    _ = ok(if stage is :inspection { "pass helper" } else { "finish helper" })
  }
}

test "a photo goes through the three stages, with its next place reserved" with scenarios {
  with_line(() => {
    _ = ok("add acme in/a.jpg")
    expect ok("claim outlining asha") == "line/outlining/workers/asha/acme.1/a.jpg\n"
    expect reservations() == ["retouching/acme.1"]
    write_file("line/outlining/workers/asha/acme.1/a.jpg", "outlined")
    expect ok("finish asha") == "acme.1 is waiting for retouching\n"
    expect reservations() == []

    expect ok("claim retouching rafi") == "line/retouching/workers/rafi/acme.1/a.jpg\n"
    expect reservations() == ["inspection/acme.1"]
    expect ok("finish rafi") == "acme.1 is waiting for inspection\n"

    expect ok("claim inspection mita") == "line/inspection/workers/mita/acme.1/a.jpg\n"
    expect reservations() == ["outlining/acme.1", "retouching/acme.1"]
    expect ok("pass mita") == "acme.1 has passed\n"
    expect reservations() == []
    expect read_file("line/orders/acme/passed/acme.1/a.jpg") == "outlined"
  })
}

test "the oldest order goes first, and its photos in the order that they were given"
    with scenarios {
  with_line(() => {
    // In alphabetical order, acme would come before zara, and zara.10 before zara.2.
    photos = List.filled_by(11, index => "{30 - index}.jpg")
    for photo in photos { write_file("in/{photo}", photo) }
    _ = ok("add done in/a.jpg")
    _ = ok("add zara {photos.map(photo => "in/{photo}").join(" ")}")
    work_at(Stage.all)
    _ = ok("release done")
    _ = ok("add acme in/a.jpg")

    for photo in photos + ["a.jpg"] {
      expect ok("claim outlining asha").ends_with("/{photo}\n")
      _ = ok("finish asha")
      work_at([:retouching, :inspection])
    }
  })
}

test "a claim is refused while the next stage is full, counting reservations" with scenarios {
  with_line(() => {
    _ = ok("add acme in/a.jpg in/b.jpg in/c.jpg")
    expect retouch("claim retouching rafi") == failure(4, "nothing is waiting for retouching")
    work_at([:outlining])
    _ = ok("claim outlining asha")
    expect retouch("claim outlining nila") == failure(4, "there's no place free at retouching")

    expect ok("put-back asha") == "acme.2 is waiting to be started\n"
    expect ok("claim outlining nila") == "line/outlining/workers/nila/acme.2/b.jpg\n"
  })
}

test "a worker's mistakes are explained" with scenarios {
  with_line(() => {
    _ = ok("add acme in/a.jpg in/b.jpg")
    expect retouch("finish asha") == failure(1, "that worker hasn't claimed an image")
    work_at([:outlining, :retouching])
    _ = ok("claim inspection mita")
    _ = ok("claim outlining asha")

    expect retouch("claim outlining asha")
      == failure(1, "that worker already has outlining/workers/asha/acme.2/b.jpg")
    expect retouch("pass asha") == failure(1, "that image is at outlining: use finish")
    expect retouch("finish mita") == failure(1, "that image is at inspection: use pass or reject")
  })
}

test "an image whose photo is gone keeps its places, and can't go forward" with scenarios {
  with_line(() => {
    _ = ok("add acme in/a.jpg")
    _ = ok("claim outlining asha")
    before = ok("board")
    remove_file("line/outlining/workers/asha/acme.1/a.jpg")

    expect ok("board") == before
    expect retouch("finish asha")
      == failure(1, "the photo isn't there: save it as outlining/workers/asha/acme.1/a.jpg")
  })
}

test "reservations that are stale or lost are put right" with scenarios {
  with_line(() => {
    _ = ok("add acme in/a.jpg in/b.jpg")
    _ = ok("claim outlining asha")
    remove_file("line/reserved/retouching/acme.1")
    write_file("line/reserved/inspection/acme.2", "")

    expect retouch("claim inspection mita").exit_code == 4
    expect reservations() == ["retouching/acme.1"]
  })
}

test "limits can change, as long as the work in progress fits" with scenarios {
  with_line(() => {
    _ = ok("add acme in/a.jpg in/b.jpg in/c.jpg in/d.jpg")
    _ = ok("setup --outlining 2 --retouching 4 --inspection 2 --spare 1")
    work_at([:outlining, :outlining, :outlining])
    expect retouch("setup --outlining 2 --retouching 2 --inspection 2 --spare 1")
      == failure(1, "the work in progress doesn't fit those limits")

    _ = ok("setup --outlining 2 --retouching 3 --inspection 2 --spare 1")
    by_hand(() => io.rename("line/orders/acme/incoming/acme.4", "line/retouching/waiting/acme.4"))
    expect retouch("claim retouching rafi").stderr.contains("more than the limits allow")

    _ = ok("setup --outlining 2 --retouching 4 --inspection 2 --spare 1")
    _ = ok("claim retouching rafi")
  })
}

test "a rejected image gets back into a stage that's full, and is taken first" with scenarios {
  with_line(() => {
    _ = ok("add early in/a.jpg in/b.jpg in/c.jpg in/d.jpg")
    _ = ok("add late in/a.jpg")
    work_at([:outlining, :outlining, :retouching, :retouching, :outlining, :outlining])
    expect retouch("claim outlining asha") == failure(4, "there's no place free at retouching")

    _ = ok("claim inspection mita")
    expect ok("reject mita --note 'halo on the sleeve'") == "early.1 is waiting for retouching\n"
    expect retouch("claim inspection mita") == failure(4, "there's no place free at retouching")

    desk = "line/retouching/workers/rafi/early.1.rework"
    expect retouch("claim retouching rafi") == CommandResult {
      stdout: "{desk}/a.jpg\n",
      stderr: "This is rework: see {desk}/sent-back.txt\n",
    }

    expect read_file("{desk}/sent-back.txt") == "halo on the sleeve\n"
  })
}

test "rework in a spare place is on the board, and keeps that place from being given up"
    with scenarios {
  with_line(() => {
    write_file("in/e.jpg", "photo e")
    _ = ok("add acme in/a.jpg in/b.jpg in/c.jpg in/d.jpg in/e.jpg")
    work_at([:outlining, :outlining, :retouching, :retouching, :outlining, :outlining])
    expect retouch("claim outlining asha") == failure(4, "there's no place free at retouching")

    expect ok("claim inspection mita") == "line/inspection/workers/mita/acme.1/a.jpg\n"
    expect ok("reject mita --note 'halo on the sleeve'") == "acme.1 is waiting for retouching\n"
    expect read_file("line/retouching/waiting/acme.1.rework/sent-back.txt")
      == "halo on the sleeve\n"

    expect retouch("setup --outlining 3 --retouching 2 --inspection 2 --spare 1")
      == failure(1, "the work in progress doesn't fit those limits")
    expect ok("board") == """
      STAGE       LOAD  WAITING  CLAIMED  RESERVED  REWORK  SPARE
      outlining   0/3   0        0        0         0       1
      retouching  3/3   3        0        0         1       1
      inspection  1/2   1        0        0         0       0

      Bottleneck: retouching, with 3 waiting and 0 claimed

      ORDER  PASSED  STATUS
      acme   0/5     in progress

      """
  })
}

test "an image can go back to outlining, and stays rework if it's put back" with scenarios {
  with_line(() => {
    _ = ok("add acme in/a.jpg in/b.jpg")
    work_at([:outlining, :retouching])
    _ = ok("claim inspection mita")
    expect retouch("reject mita --to inspection --note no").exit_code == 2
    for note in ["", "--note ''", "--note ' '"] {
      expect retouch("reject mita {note}").exit_code == 2
    }

    expect ok("reject mita --to outlining --note jagged") == "acme.1 is waiting for outlining\n"
    expect reservations() == []

    expect retouch("claim outlining asha").stdout.contains("acme.1.rework")
    expect ok("put-back asha") == "acme.1 is waiting for outlining\n"
    expect retouch("claim outlining nila").stdout.contains("acme.1.rework")
  })
}

test "an order is released once every image has passed, with just its photos" with scenarios {
  with_line(() => {
    _ = ok("add acme in/a.jpg in/b.jpg")
    _ = ok("add zara in/c.jpg")
    work_at(Stage.all)
    work_at([:outlining, :retouching])
    _ = ok("claim inspection mita")
    expect retouch("release acme") == failure(4, "that order isn't ready: 1 of 2 passed")

    _ = ok("reject mita --note dusty")
    write_file(retouch("claim retouching rafi").stdout.trim(), "cleaned")
    _ = ok("finish rafi")
    work_at([:inspection])
    expect ok("board").ends_with("acme   2/2     ready to deliver\nzara   0/1     not started\n")

    expect ok("release acme") == "line/released/acme/delivery\n"
    expect files_in("line/released/acme/delivery") == ["a.jpg", "b.jpg"]
    expect read_file("line/released/acme/delivery/b.jpg") == "cleaned"
    expect not ok("board").contains("acme")

    expect retouch("release acme") == failure(1, "acme has already been released")
    expect retouch("add acme in/a.jpg") == failure(1, "acme has already been released")
    expect retouch("release nobody") == failure(1, "there's no such order")
  })
}

test "an order isn't released without an image or a photo that was taken away" with scenarios {
  with_line(() => {
    _ = ok("add acme in/a.jpg in/b.jpg")
    for _ in 0..2 { work_at(Stage.all) }

    by_hand(() => io.rename("line/orders/acme/passed/acme.2", "desktop"))
    expect retouch("release acme") == failure(4, "that order isn't ready: 1 of 2 passed")

    by_hand(() => io.rename("desktop", "line/orders/acme/passed/acme.2"))
    remove_file("line/orders/acme/passed/acme.2/b.jpg")
    expect retouch("release acme")
      == failure(3, "line/orders/acme/passed/acme.2/b.jpg: no such file or folder")
    expect files_in("line/released") == []
  })
}

// Checks the rules from the files alone, for the limits of `with_line`. `photos` is how many were
// added.
fn audit(photos: Int) {
  files = files_in("line")
  for (stage, limit) in [("outlining", 3), ("retouching", 3), ("inspection", 2)] {
    // An image that has just arrived may still have its reservation, which is the same place.
    var places = Set<Text>()
    for file in files {
      match file.split('/').list() {
        [at, .., image, _] if at == stage => _ = places.add(image.trim_suffix(".rework"))
        ["reserved", at, image] if at == stage => _ = places.add(image)
        else => {}
      }
    }

    expect places.size <= limit
  }

  var images = List<Text>()
  for file in files {
    if not file.ends_with(".jpg") or file.contains("/delivery/") { continue }
    parts = file.split('/').list()
    image = parts[parts.size - 2].trim_suffix(".rework")
    images.push(image)
    expect read_file("line/{file}") == "photo {parts[parts.size - 1].trim_suffix(".jpg")}"

    needs: List<Text> = match parts {
      ["outlining", "workers", ..] => ["retouching"]
      ["retouching", "workers", ..] => ["inspection"]
      ["inspection", "workers", ..] => ["outlining", "retouching"]
      else => []
    }

    for stage in needs { expect files.has("reserved/{stage}/{image}") }
    if parts[0] == "released" { expect parts[2] == "passed" }
  }

  expect images.size == photos and Set.of(images).size == photos
}

type Worker = asha | rafi | mita

// Takes back what the workers hold, and has one helper do all the work that's left.
fn drain(orders: [Str]) {
  for worker in Worker.all { expect retouch("put-back {worker.name}").exit_code is 0 | 1 }
  while Stage.all.first_where(stage => retouch("claim {stage.name} helper").exit_code == 0)
      is some(stage) {
    _ = ok(if stage is :inspection { "pass helper" } else { "finish helper" })
  }

  for order in orders { _ = ok("release {order}") }
}

type Step = claim(Stage, Worker) | send_on(Worker) | reject(Worker, ReworkStage) | put_back(Worker)
type Steps = List<Step> where it.size <= 30

fn take_step(step: Step) {
  match step {
    :claim(stage, worker) => {
      has_rework = files_in("line/{stage.name}/waiting").any(file => file.contains(".rework/"))
      ran = retouch("claim {stage.name} {worker.name}")
      if ran.exit_code == 0 { expect ran.stdout.contains(".rework/") == has_rework }
    }
    :send_on(worker) => if holds_at(:inspection, worker) {
      _ = ok("pass {worker.name}")
    } else if holds_at(:outlining, worker) or holds_at(:retouching, worker) {
      _ = ok("finish {worker.name}")
    }
    :reject(worker, to) => {
      is_inspecting = holds_at(:inspection, worker)
      ran = retouch("reject {worker.name} --to {to.name} --note again")
      expect ran.exit_code == if is_inspecting { 0 } else { 1 }
    }
    :put_back(worker) => _ = retouch("put-back {worker.name}")
  }
}

fn holds_at(stage: Stage, worker: Worker) -> Bool {
  files_in("line/{stage.name}/workers").any(file => file.starts_with("{worker.name}/"))
}

// Eight photos, of which four fill the ordinary places at retouching and inspection.
fn with_full_line(scene: fn()) {
  with_line(() => {
    for order in ["acme", "zara"] { _ = ok("add {order} in/a.jpg in/b.jpg in/c.jpg in/d.jpg") }
    work_at([:outlining, :outlining, :retouching, :retouching, :outlining, :outlining])
    scene()
  })
}

test "whatever the workers do, the rules hold and the orders can be finished" (steps: Steps)
    with scenarios {
  set_time_limit(120s)
  with_full_line(() => {
    _ = ok("claim inspection mita")
    for step in steps {
      take_step(step)
      audit(8)
    }

    drain(["acme", "zara"])
    audit(8)
  })
}

test "an inspector who rejects everything can't jam the line" with scenarios {
  with_full_line(() => {
    to = each(ReworkStage.all)
    stages = if each(true, false) { copy Stage.all[..] } else { Stage.all.reversed() }
    for _ in 0..20 {
      stage = stages.first_where(stage => retouch("claim {stage.name} helper").exit_code == 0)
      expect stage is not none
      _ = ok(
        if stage == :inspection {
          "reject helper --to {to.name} --note no"
        } else {
          "finish helper"
        }
      )
      audit(8)
    }

    drain(["acme", "zara"])
  })
}

// A board that doesn't change as the clock runs on.
const steady_board = "board --now 2027-01-09T08:00Z"

// Each of these can be run on the line that `with_busy_line` makes.
table Busy    | arguments: Str {
  add         | "add nova in/a.jpg in/b.jpg"
  due         | "due done 2027-01-09T12:00Z"
  setup       | "setup --outlining 3 --retouching 2 --inspection 3 --spare 1"
  outline     | "claim outlining asha"
  outline_too | "claim outlining nila"
  inspect     | "claim inspection tanvir"
  finish      | "finish rafi"
  put_back    | "put-back rafi"
  pass        | "pass mita"
  reject      | "reject mita --to outlining --note jagged"
  reject_too  | "reject mita --note dusty"
  release     | "release done"
  board       | steady_board
}

// One order is ready. Of another, rafi is retouching an image and mita is inspecting one.
fn with_busy_line(scene: fn()) {
  with_line(() => {
    _ = ok("setup --outlining 4 --retouching 4 --inspection 3 --spare 2")
    _ = ok("add done in/a.jpg")
    _ = ok("add acme in/a.jpg in/b.jpg in/c.jpg in/d.jpg")
    write_file("line/orders/done/incoming/done.1/a.jpg", "as it was passed")
    work_at(Stage.all)
    work_at([:outlining, :retouching, :outlining, :retouching, :outlining])
    _ = ok("claim retouching rafi")
    _ = ok("claim inspection mita")
    write_file("line/retouching/workers/rafi/acme.3/c.jpg", "retouched")
    write_file("line/retouching/workers/rafi/acme.3/layers.psd", "layers")
    scene()
  })
}

test "two commands at once act as if one ran after the other" (first: Busy, second: Busy)
    with scenarios {
  set_time_limit(120s)
  with_busy_line(() => {
    check_concurrent("line {first.arguments}", "line {second.arguments}", reads: [
      "line {steady_board}",
    ])
  })
}

// Runs a command while a slow board is reading the line, and starts another board while it waits.
// Returns what that one shows.
fn board_that_comes_after(arguments: Str) -> Text {
  (_, _, shown) = tasks.all(
    () => by_hand(() => {
      _lock = io.lock("line/lock", shared: true)
      _ = tasks.sleep(1s)
    }),
    () => ok_after(100ms, arguments),
    () => ok_after(800ms, steady_board),
  )

  shown
}

fn ok_after(delay: Duration, arguments: Str) -> Text {
  _ = tasks.sleep(delay)
  ok(arguments)
}

test "boards that overlap don't keep a worker out" with scenarios {
  with_line(() => {
    _ = ok("add acme in/a.jpg")
    expect board_that_comes_after("claim outlining asha").contains("asha")
  })
}

test "a board doesn't go ahead of any command that's waiting to change the line" with scenarios {
  command = each(Busy.all)
  with_busy_line(() => {
    shown = board_that_comes_after(command.arguments)
    expect shown == ok(steady_board)
  })
}

test "a command that's suspended before its turn doesn't stop the others" with scenarios {
  with_busy_line(() => {
    shared = each(true, false)
    _suspended =
      main_host().run_function(() => io.lock("line/", shared: shared) catch e { panic("{e}") })
    _ = ok(each(Busy.all).arguments)
  })
}

test "whatever fails, a command happens completely or not at all" with scenarios {
  set_time_limit(120s)
  command = each(Busy.all)
  with_busy_line(() => check_all_or_nothing("line {command.arguments}", reads: [
    "line {steady_board}",
  ]))
}

// With no `reads`, it's the files that are compared.
test "two commands at once leave the files as if one ran after the other" with scenarios {
  set_time_limit(120s)
  (first, second) = (each(Busy.all), each(Busy.all))
  with_busy_line(() => check_concurrent("line {first.arguments}", "line {second.arguments}"))
}

// What each of the line's files holds, by its path.
type Contents = Map<Text, Text>

// A save that's killed may leave its hidden temporary file, which nothing reads.
fn contents() -> Contents {
  paths = files_in("line").filter(path => not path.ends_with(".saving~"))
  Map.of(paths, path => (path, read_file("line/{path}") else panic("{path} is gone")))
}

fn move_folder(edit files: Contents, from: Str, to: Str) {
  files = Map.of(files.entry_list(), entry => {
    (
      if entry.key.strip_prefix("{from}/") is some(rest) { "{to}/{rest}" } else { entry.key },
      entry.value,
    )
  })
}

// The busy line's files after this command.
fn outcome_of(command: Busy, before: Contents) -> Contents {
  var files = copy before
  match command {
    :add => {
      files["orders/nova/order.json"] =
        `{"sequence":3,"photos":["a.jpg","b.jpg"],"needs_checksums":true}` + "\n"
      files["orders/nova/incoming/nova.1/a.jpg"] = "photo a"
      files["orders/nova/incoming/nova.2/b.jpg"] = "photo b"
    }
    :due => files["orders/done/order.json"] =
      `{"sequence":1,"photos":["a.jpg"],"needs_checksums":true,"due":"2027-01-09T12:00Z"}` + "\n"
    :setup =>
      files["limits.json"] = `{"outlining":3,"retouching":2,"inspection":3,"spare":1}` + "\n"
    :outline | :outline_too => {
      worker = if command is :outline { "asha" } else { "nila" }
      move_folder(edit files, "orders/acme/incoming/acme.4", "outlining/workers/{worker}/acme.4")
      files["reserved/retouching/acme.4"] = ""
    }
    :inspect => {
      move_folder(edit files, "inspection/waiting/acme.2", "inspection/workers/tanvir/acme.2")
      files["reserved/outlining/acme.2"] = ""
      files["reserved/retouching/acme.2"] = ""
    }
    :finish | :put_back => {
      stage = if command is :finish { "inspection" } else { "retouching" }
      move_folder(edit files, "retouching/workers/rafi/acme.3", "{stage}/waiting/acme.3")
      _ = files.swap_remove("reserved/inspection/acme.3")
    }
    :pass => {
      files = with_verdict(command, files)
      end_inspection(edit files, "orders/acme/passed/acme.1")
    }
    :reject | :reject_too => {
      stage = if command is :reject { "outlining" } else { "retouching" }
      files = with_verdict(command, files)
      end_inspection(edit files, "{stage}/waiting/acme.1.rework")
    }
    :release => {
      files["orders/done/delivery/a.jpg"] = "as it was passed"
      move_folder(edit files, "orders/done", "released/done")
    }
    :board => {}
  }

  files
}

fn end_inspection(edit files: Contents, to: Str) {
  move_folder(edit files, "inspection/workers/mita/acme.1", to)
  files.retain((path, _) => path is not "reserved/outlining/acme.1" | "reserved/retouching/acme.1")
}

fn digest(text: Str) -> Text { codec.hex(sha256.sha256(text)) }

// A pass saves its checksum before it moves the image, and a rejection its note.
fn with_verdict(command: Busy, take files: Contents) -> Contents {
  if command is :pass {
    files["orders/acme/checksums/acme.1"] =
      "\{\"sha256\":\"{digest("photo a")}\",\"second_files\":\{}}\n"
  }

  if command is :reject | :reject_too {
    files["inspection/workers/mita/acme.1/sent-back.txt"] = if command is :reject {
      "jagged\n"
    } else {
      "dusty\n"
    }
  }

  files
}

// Leaves out what an interrupted command may leave for a later one to clear up.
fn without_drafts(take files: Contents) -> Contents {
  files.retain((path, _) => {
    not (path.starts_with(".draft/") or path.starts_with("orders/done/delivery/"))
  })

  files
}

test "whatever fails, the photos, notes, deliveries and reservations change all at once"
    with scenarios {
  set_time_limit(120s)
  command = each(Busy.all)
  with_busy_line(() => {
    before = contents()
    after = outcome_of(command, before)
    ran = simulate(() => retouch(command.arguments))
    if each(false, true) { power_loss() }

    // Any worker's command clears stale reservations, even if it's refused. None may be missing.
    found = reservations()
    expect retouch("finish nobody") == failure(1, "that worker hasn't claimed an image")
    expect reservations().all(path => found.has(path))

    if ran.exit_code != 0 and contents() != after {
      expect [before, with_verdict(command, before)].has(without_drafts(contents()))
      expect retouch(command.arguments).exit_code == 0
    }

    expect contents() == after
  })
}

test "workers who all act at once, while things fail, keep the rules" with scenarios {
  set_time_limit(120s)
  with_full_line(() => {
    _ = simulate(() => tasks.map_index(3, index => {
      (stage, worker) = (Stage.all[index], Worker.all[index])
      for _ in 0..3 {
        _ = retouch("claim {stage.name} {worker.name}")
        _ = retouch(
          if stage is :inspection {
            "reject {worker.name} --note no"
          } else {
            "finish {worker.name}"
          }
        )
      }
    }))

    if each(false, true) { power_loss() }
    audit(8)
    drain(["acme", "zara"])
    audit(8)
  })
}

// The test above found this. A move whose sync had failed was built on, and then undone.
test "a power cut doesn't undo an interrupted move that another worker has relied on"
    with scenarios {
  set_time_limit(120s)
  with_full_line(() => {
    _ = ok("claim inspection mita")
    _ = simulate(() => retouch("pass mita"))
    _ = retouch("claim retouching rafi")
    before = ok("board")

    power_loss()
    expect ok("board") == before
    audit(8)
  })
}

test "a power cut doesn't lose an order that add has said is already there" with scenarios {
  set_time_limit(120s)
  with_line(() => {
    _ = simulate(() => retouch("add acme in/a.jpg"))
    again = retouch("add acme in/a.jpg")
    if again.exit_code != 0 {
      expect again == failure(1, "there's already an order called acme")
    }

    power_loss()
    expect read_file("line/orders/acme/incoming/acme.1/a.jpg") == "photo a"
  })
}

test "what any command has reported of an interrupted one survives a power cut" with scenarios {
  set_time_limit(120s)
  command = each(Busy.all)
  with_busy_line(() => {
    _ = simulate(() => retouch(command.arguments))
    _ = retouch(each("board", "finish nobody", command.arguments))
    reported = photos_and_lists()

    power_loss()
    expect photos_and_lists() == reported
  })
}

fn photos_and_lists() -> Contents {
  var files = without_drafts(contents())
  files.retain((path, _) => path.ends_with(".jpg") or path.ends_with(".json"))
  files
}

// Few editors sync what they save. Some write over the photo, and others rename a new file onto it.
test "a power cut doesn't lose the work on a photo that has moved on" with scenarios {
  set_time_limit(120s)
  with_line(() => {
    _ = ok("add acme in/a.jpg")
    is_inspected = each(false, true)
    if is_inspected { work_at([:outlining, :retouching]) }
    (stage, command, from, to) = if is_inspected {
      ("inspection", "pass", "inspection/workers/asha", "orders/acme/passed")
    } else {
      ("outlining", "finish", "outlining/workers/asha", "retouching/waiting")
    }

    _ = ok("claim {stage} asha")
    writes_in_place = each(false, true)
    by_hand(() => {
      desk = io.Folder.open_to_edit("line").subfolder("{from}/acme.1")
      if writes_in_place {
        desk.open_to_write("a.jpg", durable: false).write_at(0, "edited photo")
      } else {
        desk.save("a.jpg", "edited photo", durable: false)
      }
    })

    simulate(only: [:power_loss], () => _ = retouch("{command} asha"))
    power_loss()
    if read_file("line/{from}/acme.1/a.jpg") is none {
      expect read_file("line/{to}/acme.1/a.jpg") == "edited photo"
    }
  })
}

// Releases an order of two photos, and pauses that at each file operation in turn. If it's between
// the two copies, this calls `interfere`, and returns how the release then ended.
fn release_while(interfere: concurrent fn()) -> CommandResult? {
  _ = ok("add acme in/a.jpg in/b.jpg")
  for _ in 0..2 { work_at(Stage.all) }
  pause_release("release acme", 240, interfere)
}

// The command has to make fewer file operations than `operations`.
fn pause_release(command: Str, operations: Int, interfere: concurrent fn()) -> CommandResult? {
  operation = each(1..=operations)
  (ran, has_interfered) = sim.pause_at_file_operation(
    operation,
    1m,
    () => retouch(command),
    _ => {
      delivery = "line/orders/acme/delivery"
      is_copying =
        read_file("{delivery}/a.jpg") == "photo a" and read_file("{delivery}/b.jpg") is none
      if is_copying { interfere() }
      is_copying
    },
  )

  if operation == operations { expect has_interfered is none }  // So no operation was left out.
  if has_interfered == true { return ran }

  expect ran.exit_code == 0
  none
}

// Copying a large order takes a while, and a move by hand doesn't wait for any lock.
test "an order isn't released if an image is moved while the photos are copied" with scenarios {
  set_time_limit(120s)
  with_line(() => {
    is_taken_back = each(true, false)
    to: Path = if is_taken_back {
      "line/retouching/waiting/acme.1"
    } else {
      "line/orders/acme/passed/acme.1.rework"
    }

    ran = release_while(() => by_hand(() => io.rename("line/orders/acme/passed/acme.1", to)))
      else return
    expect ran
      == if is_taken_back {
        failure(4, "that order isn't ready: 1 of 2 passed")
      } else {
        changed_by_hand()
      }

    expect files_in("line/released") == []
  })
}

test "an image that's reworked while the photos are copied isn't delivered as it was"
    with scenarios {
  set_time_limit(120s)
  with_line(() => {
    ran = release_while(() => {
      by_hand(() => io.rename("line/orders/acme/passed/acme.1", "line/retouching/waiting/acme.1"))
      write_file(ok("claim retouching rafi").trim(), "logo removed")
      _ = ok("finish rafi")
      work_at([:inspection])
    }) else return

    if ran.exit_code != 0 { _ = ok("release acme") }
    expect read_file("line/released/acme/delivery/a.jpg") == "logo removed"

    // The first is for a change that comes just before that photo's own copy has ended.
    expect [
      failure(3, "line/orders/acme/passed/acme.1/a.jpg: it has changed since it was read"),
      changed_by_hand(),
    ].has(ran)
  })
}

type Tampering = written_over | replaced | emptied | removed

fn tamper_with(file: Path, tampering: Tampering) {
  by_hand(() => match tampering {
    :written_over => io.open_to_write(file).write_at(0, "PHOTO")
    :replaced => io.rename("in/c.jpg", file)
    :emptied => io.open_to_write(file).resize(0)
    :removed => io.remove(file)
  })
}

test "however a photo changes during the copying, the order isn't released" with scenarios {
  set_time_limit(120s)
  tampering = each(Tampering.all)
  photo: Path = "line/orders/acme/passed/acme.1/a.jpg"
  with_line(() => {
    ran = release_while(() => tamper_with(photo, tampering))

    if ran is some(ended) {
      expect files_in("line/released") == []
      expect read_file("line/orders/acme/delivery/a.jpg") == "photo a"

      // The first is for a photo that's emptied just before its own copy has ended.
      empty = failure(1, "orders/acme/passed/acme.1/a.jpg is empty: restore the photo of acme.1")
      expect (tampering is :emptied and ended == refusal([empty, would_be_lost("a.jpg")]))
        or ended.stderr.contains("changed")
    }
  })
}

// What `release` says of this image of acme.
fn not_as_passed(number: Int, photo: Str) -> CommandResult {
  failure(
    1,
    "acme.{number} has changed since it passed: restore orders/acme/passed/acme.{number}/{photo}, or move its folder to orders/acme/incoming",
  )
}

test "a photo that's overwritten after it has passed isn't delivered" with scenarios {
  with_line(() => {
    _ = ok("add acme in/a.jpg in/b.jpg")
    for _ in 0..2 { work_at(Stage.all) }
    write_file("line/orders/acme/passed/acme.2/b.jpg", "blurred")
    before = contents()

    expect retouch("release acme") == not_as_passed(2, "b.jpg")
    expect contents() == before

    write_file("line/orders/acme/passed/acme.2/b.jpg", "photo b")
    expect ok("release acme") == "line/released/acme/delivery\n"
  })
}

table AcmeImage | number: Int | photo: Str {
  first         | 1           | "a.jpg"
  second        | 2           | "b.jpg"
}

// Two of these are the originals, and have the same size.
table Picture | bytes: Str {
  a           | "photo a"
  b           | "photo b"
  longer      | "photo a, and more"
}

// What may become of an image that has passed, which leaves it in passed/ with a given picture.
type Afterward =
  | passed_again
  | rejected_and_moved_back
  | written_over_in_secret
  | saved_anew
  | folder_replaced

type History = List<(AcmeImage, Afterward, Picture)> where it.size <= 6

fn befall(image: AcmeImage, event: Afterward, picture: Picture) {
  id = "acme.{image.number}"
  passed: Path = "line/orders/acme/passed/{id}"
  photo: Path = "{passed}/{image.photo}"
  match event {
    :passed_again | :rejected_and_moved_back => {
      by_hand(() => io.rename(passed, "line/orders/acme/incoming/{id}"))
      work_at([:outlining, :retouching])
      write_file(ok("claim inspection mita").trim(), picture.bytes)
      if event is :passed_again {
        _ = ok("pass mita")
      } else {
        _ = ok("reject mita --note no")
        by_hand(() => io.rename("line/retouching/waiting/{id}.rework", passed))
      }
    }
    :written_over_in_secret => by_hand(() => {
      before = io.open(photo).stat()
      file = io.open_to_write(photo)
      file.resize(0)
      file.write_at(0, picture.bytes)
      file_details.set_times(photo, before.modified, before.modified)
    })
    :saved_anew => by_hand(() => {
      io.save(photo, picture.bytes)
      io.save("{passed}/layers.psd", picture.bytes)
    })
    :folder_replaced => by_hand(() => {
      io.remove_tree(passed)
      io.make_folders(passed)
      io.save(photo, picture.bytes)
    })
  }
}

test "an order is released just when each photo has the bytes of its latest pass" (history: History)
    with scenarios {
  set_time_limit(120s)
  with_line(() => {
    _ = ok("add acme in/a.jpg in/b.jpg")
    for _ in 0..2 { work_at(Stage.all) }

    var passed = [Picture.a, Picture.b], present = [Picture.a, Picture.b]
    for (image, event, picture) in history {
      befall(image, event, picture)
      present[Int(image)] = picture
      if event is :passed_again { passed[Int(image)] = picture }
    }

    changed = AcmeImage.all.filter(image => present[Int(image)] != passed[Int(image)])
    before = contents()
    ran = retouch("release acme")
    if changed.is_empty() {
      expect ran == CommandResult { stdout: "line/released/acme/delivery\n" }
      expect files_in("line/released/acme/delivery") == ["a.jpg", "b.jpg"]
      for image in AcmeImage.all {
        expect read_file("line/released/acme/delivery/{image.photo}") == passed[Int(image)].bytes
      }
    } else {
      stderr = changed.map(image => not_as_passed(image.number, image.photo).stderr).join("")
      expect ran == CommandResult { exit_code: 1, stderr }
      expect contents() == before
    }
  })
}

test "an unfinished order is reported before a changed photo, and one that's gone after it"
    with scenarios {
  with_line(() => {
    _ = ok("add acme in/a.jpg in/b.jpg in/c.jpg")
    for _ in 0..2 { work_at(Stage.all) }
    write_file("line/orders/acme/passed/acme.2/b.jpg", "blurred")
    expect retouch("release acme") == failure(4, "that order isn't ready: 2 of 3 passed")

    work_at(Stage.all)
    remove_file("line/orders/acme/passed/acme.1/a.jpg")
    expect retouch("release acme") == not_as_passed(2, "b.jpg")
  })
}

// Adds acme as the program did before it marked orders as needing checksums.
fn add_older_order() {
  _ = ok("add acme in/a.jpg in/b.jpg")
  write_file("line/orders/acme/order.json", `{"sequence":1,"photos":["a.jpg","b.jpg"]}` + "\n")
}

test "an image that passed before checksums were kept isn't compared, but the rest are"
    with scenarios {
  with_line(() => {
    add_older_order()
    by_hand(() => io.rename("line/orders/acme/incoming/acme.1", "line/orders/acme/passed/acme.1"))
    work_at(Stage.all)
    write_file("line/orders/acme/passed/acme.1/a.jpg", "blurred")
    write_file("line/orders/acme/passed/acme.2/b.jpg", "blurred")
    expect retouch("release acme") == not_as_passed(2, "b.jpg")

    write_file("line/orders/acme/passed/acme.2/b.jpg", "photo b")
    expect ok("release acme") == "line/released/acme/delivery\n"
    expect read_file("line/released/acme/delivery/a.jpg") == "blurred"
  })
}

// What `release` says of this image of acme.
fn no_checksum(number: Int) -> CommandResult {
  failure(
    1,
    "acme.{number} has no checksum, so it may not have been inspected: move its folder to orders/acme/incoming",
  )
}

test "a new order's image that's moved to passed/ by hand isn't delivered until it's inspected"
    with scenarios {
  with_line(() => {
    _ = ok("add acme in/a.jpg in/b.jpg")
    by_hand(() => io.rename("line/orders/acme/incoming/acme.1", "line/orders/acme/passed/acme.1"))
    expect retouch("release acme") == failure(4, "that order isn't ready: 1 of 2 passed")

    work_at(Stage.all)
    before = contents()
    expect retouch("release acme") == no_checksum(1)
    expect contents() == before

    befall(:first, :passed_again, :a)
    expect ok("release acme") == "line/released/acme/delivery\n"
  })
}

test "a new order that has lost all its checksums isn't taken for an older one" with scenarios {
  with_line(() => {
    _ = ok("add acme in/a.jpg")
    work_at(Stage.all)
    by_hand(() => io.remove_tree("line/orders/acme/checksums"))
    if each(false, true) { write_file("line/orders/acme/checksums", "a stray") }
    expect retouch("release acme") == no_checksum(1)
  })
}

test "release names each image that has no checksum, whatever else is wrong" with scenarios {
  with_line(() => {
    _ = ok("add acme in/a.jpg in/b.jpg in/c.jpg in/d.jpg")
    for _ in 0..4 { work_at(Stage.all) }
    for number in [2, 4] { remove_file("line/orders/acme/checksums/acme.{number}") }
    write_file("line/orders/acme/passed/acme.3/c.jpg", "blurred")
    if each(false, true) { write_file("line/orders/acme/checksums/acme.1", "damaged") }
    if each(false, true) { remove_file("line/orders/acme/passed/acme.2/b.jpg") }

    stderr = no_checksum(2).stderr + not_as_passed(3, "c.jpg").stderr + no_checksum(4).stderr
    expect retouch("release acme") == CommandResult { exit_code: 1, stderr }
  })
}

test "a damaged checksum isn't taken for a pass that recorded none" with scenarios {
  with_line(() => {
    _ = ok("add acme in/a.jpg")
    work_at(Stage.all)
    write_file("line/orders/acme/checksums/acme.1", each("", "\{}"))

    ran = retouch("release acme")
    expect ran.exit_code == 3
    expect ran.stderr.starts_with("retouch: orders/acme/checksums/acme.1 is damaged")

    befall(:first, :passed_again, :a)
    _ = ok("release acme")
  })
}

test "a damaged checksum is reported before a changed photo, but after a missing checksum"
    with scenarios {
  with_line(() => {
    pass_layered_order()
    write_file("line/orders/acme/checksums/acme.1", "scribble\n")
    write_file("line/orders/acme/passed/acme.2/b.jpg", "blurred")
    var before = contents()

    ran = retouch("release acme")
    expect (ran.exit_code, ran.stdout) == (3, "")
    expect ran.stderr.starts_with("retouch: orders/acme/checksums/acme.1 is damaged")
    expect contents() == before

    write_file("line/orders/acme/passed/acme.2/b.jpg", "b.jpg")
    remove_file("line/orders/acme/checksums/acme.2")
    before = contents()

    expect retouch("release acme") == no_checksum(2)
    expect contents() == before
  })
}

test "a photo that's gone is reported before its own second file is compared" with scenarios {
  with_line(() => {
    pass_with([("a.jpg", "a.psd")])
    remove_file("line/orders/acme/passed/acme.1/a.jpg")
    write_file("line/orders/acme/passed/acme.1/a.psd", "later layers")
    before = contents()

    expect retouch("release acme --also psd")
      == failure(3, "line/orders/acme/passed/acme.1/a.jpg: no such file or folder")
    expect contents() == before
  })
}

test "a new pass during the copying is noticed, even if the photo keeps its size and time"
    with scenarios {
  set_time_limit(120s)
  with_line(() => {
    ran = release_while(() => {
      befall(:first, :written_over_in_secret, :b)
      by_hand(() => io.rename("line/orders/acme/passed/acme.1", "line/inspection/waiting/acme.1"))
      work_at([:inspection])
    }) else return

    expect ran == changed_by_hand()
  })
}

test "a photo that changes just before its copy isn't delivered, even with its size and time"
    with scenarios {
  set_time_limit(120s)
  with_line(() => {
    ran = release_while(() => befall(:second, :written_over_in_secret, :a)) else return
    expect ran == not_as_passed(2, "b.jpg")
  })
}

test "a photo that's saved as 0 bytes isn't finished, and its worker keeps the image"
    with scenarios {
  with_line(() => {
    _ = ok("add acme in/a.jpg")
    photo = ok("claim outlining asha")
    write_file(photo.trim(), "")
    expect retouch("finish asha")
      == failure(1, "outlining/workers/asha/acme.1/a.jpg is empty: save it again")

    write_file(photo.trim(), "outlined")
    expect ok("finish asha") == "acme.1 is waiting for retouching\n"
  })
}

test "an order with an empty photo isn't added" with scenarios {
  with_line(() => {
    _ = ok("add zara in/a.jpg")
    before = contents()
    write_file("in/b.jpg", "")

    expect retouch("add acme in/a.jpg in/b.jpg") == failure(1, "in/b.jpg is empty")
    expect contents() == before
  })
}

test "whenever a photo is emptied, no command sends it any further" with scenarios {
  commands = [
    "claim outlining asha",
    "finish asha",
    "claim retouching asha",
    "finish asha",
    "claim inspection asha",
    "reject asha --note dusty",
    "claim retouching asha",
    "finish asha",
    "claim inspection asha",
    "pass asha",
    "release acme",
  ]

  emptied_at = each(0..commands.size)
  with_line(() => {
    _ = ok("add acme in/a.jpg")
    for at, command in commands {
      [photo] = files_in("line").filter(path => path.ends_with(".jpg")) else panic("one was added")
      if at == emptied_at { write_file("line/{photo}", "") }

      before = contents()
      ran = retouch(command)
      if at >= emptied_at and command.cut(' ').0 is "finish" | "pass" | "release" {
        expect (ran.exit_code, ran.stdout) == (1, "")
        expect ran.stderr.contains("{photo} is empty")
        expect contents() == before
        return
      }

      expect ran.exit_code == 0
    }
  })
}

test "release names an empty photo that has no checksum, along with one that has changed"
    with scenarios {
  with_line(() => {
    add_older_order()
    by_hand(() => io.rename("line/orders/acme/incoming/acme.1", "line/orders/acme/passed/acme.1"))
    work_at(Stage.all)
    write_file("line/orders/acme/passed/acme.1/a.jpg", "")
    empty = failure(1, "orders/acme/passed/acme.1/a.jpg is empty: restore the photo of acme.1")
    expect retouch("release acme") == empty

    write_file("line/orders/acme/passed/acme.2/b.jpg", "blurred")
    expect retouch("release acme")
      == CommandResult { exit_code: 1, stderr: empty.stderr + not_as_passed(2, "b.jpg").stderr }
  })
}

test "an image that's put back with no photo doesn't block the one behind it" with scenarios {
  with_line(() => {
    _ = ok("setup --outlining 3 --retouching 3 --inspection 1 --spare 1")
    _ = ok("add acme in/a.jpg in/b.jpg")
    work_at([:outlining, :outlining])
    photo = ok("claim retouching rafi")
    if each(true, false) { remove_file(photo.trim()) } else { write_file(photo.trim(), "") }
    expect retouch("finish rafi").exit_code == 1

    said = ok("put-back rafi")
    expect ok("claim retouching rafi") == "line/retouching/workers/rafi/acme.2/b.jpg\n"
    expect said == "acme.1 has lost its photo: see line/orders/acme/lost/acme.1\n"
  })
}

type Loss = removed | emptied | now_a_folder | now_a_link

fn lose(photo: Str, loss: Loss) {
  by_hand(() => {
    top = io.Folder.open_to_edit(".")
    top.remove(photo)
    match loss {
      :removed => {}
      :emptied => top.save(photo, "")
      :now_a_folder => top.make_folders(photo)
      :now_a_link => file_details.make_symlink_below(top, photo, "layers.psd")
    }
  })
}

test "wherever and however a photo is lost, put-back takes just that image off the stages"
    with scenarios {
  set_time_limit(120s)
  (stage, loss, is_rework) = (each(Stage.all), each(Loss.all), each(false, true))
  with_line(() => {
    _ = ok("setup --outlining 2 --retouching 2 --inspection 1 --spare 1")
    _ = ok("add acme in/a.jpg")
    _ = ok("add zara in/b.jpg")
    if is_rework {
      work_at([:outlining, :retouching])
      _ = ok("claim inspection mita")
      _ = ok("reject mita --to outlining --note halo")
    }

    work_at(Stage.all[..Int(stage)])
    expect retouch("claim {stage.name} asha").exit_code == 0
    name = if is_rework { "acme.1.rework" } else { "acme.1" }
    held = "{stage.name}/workers/asha/{name}"
    write_file("line/{held}/layers.psd", "layers")
    lose("line/{held}/a.jpg", loss)

    var expected = contents()
    move_folder(edit expected, held, "orders/acme/lost/{name}")
    expected.retain((path, _) => not path.starts_with("reserved/"))
    expect ok("put-back asha") == "acme.1 has lost its photo: see line/orders/acme/lost/{name}\n"
    expect contents() == expected

    work_at(Stage.all)
    _ = ok("release zara")
    expect ok("board").ends_with("acme   0/1     missing acme.1 (a.jpg)\n")
    expect retouch("release acme") == failure(4, "that order isn't ready: 0 of 1 passed")

    by_hand(() => {
      io.remove("line/orders/acme/lost/{name}/a.jpg")
      io.save("line/orders/acme/lost/{name}/a.jpg", "restored")
      io.rename("line/orders/acme/lost/{name}", "line/orders/acme/incoming/{name}")
    })

    drain(["acme"])
    expect read_file("line/released/acme/delivery/a.jpg") == "restored"
  })
}

test "an image with no photo can be claimed and rejected" with scenarios {
  with_line(() => {
    _ = ok("add acme in/a.jpg")
    work_at([:outlining, :retouching])
    lose("line/inspection/waiting/acme.1/a.jpg", each(Loss.all))

    expect ok("claim inspection mita") == "line/inspection/workers/mita/acme.1/a.jpg\n"
    expect ok("reject mita --note gone") == "acme.1 is waiting for retouching\n"
  })
}

const rafis_image = "retouching/workers/rafi/acme.3"

// What may be in the way of that image in its order's folder, and where it's set aside.
table LostStray | path: Str                | aside: Str {
  unrelated     | "invoice.pdf"            | "invoice.pdf"
  shelf         | "lost"                   | "lost.stray-1"
  file          | "lost/acme.3"            | "lost/acme.3.stray-1"
  folder        | "lost/acme.3/layers.psd" | "lost/acme.3.stray-1/layers.psd"
}

test "whatever fails, a lost photo's folder is put back whole, and overwrites nothing"
    with scenarios {
  set_time_limit(120s)
  stray = each(LostStray.all)
  with_busy_line(() => {
    lose("line/{rafis_image}/c.jpg", :removed)
    var after = contents()
    move_folder(edit after, rafis_image, "orders/acme/lost/acme.3")
    _ = after.swap_remove("reserved/inspection/acme.3")
    write_file("line/orders/acme/{stray.path}", "keep this")
    after["orders/acme/{stray.aside}"] = "keep this"

    ran = simulate(() => retouch("put-back rafi"))
    is_reported = ran.exit_code == 0 or (each(false, true) and ok("board").contains("missing"))
    power_loss()

    if holds_at(:retouching, :rafi) {
      expect not is_reported
      _ = ok("put-back rafi")
    }

    _ = retouch("finish nobody")  // This clears a stale reservation.
    expect contents() == after
  })
}

test "a power cut doesn't lose a layered copy that has gone to lost/" with scenarios {
  set_time_limit(120s)
  with_busy_line(() => {
    lose("line/{rafis_image}/c.jpg", :removed)
    by_hand(
      () => io.Folder.open_to_edit("line")
        .save("{rafis_image}/latest.psd", "unsynced", durable: false)
    )

    simulate(only: [:power_loss], () => _ = retouch("put-back rafi"))
    power_loss()
    if not holds_at(:retouching, :rafi) {
      expect read_file("line/orders/acme/lost/acme.3/latest.psd") == "unsynced"
    }
  })
}

test "a file that can't be read doesn't keep a lost photo's image at its stage" with scenarios {
  with_busy_line(() => {
    lose("line/{rafis_image}/c.jpg", :removed)
    main_host().edit_disk((edit disk) => disk.denied = ["line/{rafis_image}/layers.psd"])
    expect ok("put-back rafi") == "acme.3 has lost its photo: see line/orders/acme/lost/acme.3\n"
  })
}

test "putting back a lost photo acts as if it ran before or after any other command"
    with scenarios {
  set_time_limit(120s)
  other = each(Busy.all)
  with_busy_line(() => {
    lose("line/{rafis_image}/c.jpg", :emptied)
    check_concurrent("line put-back rafi", "line {other.arguments}")
  })
}

fn saved_due(order: Str) -> Text? {
  saved = read_file("line/orders/{order}/order.json") else panic("{order} isn't open")
  manifest = json.try_decode<survey.Manifest>(saved) else panic("{order} is damaged")
  manifest.due?.text()
}

test "a due time can be given, changed and cleared, and nothing else changes" with scenarios {
  with_busy_line(() => {
    expect ok("add rush in/a.jpg --due 2027-01-09T18:00+06:00") == "added rush, with 1 photo\n"
    expect saved_due("rush") == "2027-01-09T18:00+06:00"

    before = contents()
    for time in ["2027-01-09T18:00+06:00", "1999-12-31T23:59-00:00"] {
      expect ok("due acme {time}") == "acme is due {time}\n"
      expect saved_due("acme") == time
    }

    for _ in 0..2 {
      expect ok("due acme none") == "acme has no due time\n"
      expect contents() == before
    }
  })
}

test "a bad time, or an order that isn't open, is refused and changes nothing" with scenarios {
  with_busy_line(() => {
    _ = ok("release done")
    for folder in ["orders", "released"] { write_file("line/{folder}/scans/page.jpg", "a stray") }
    before = contents()

    for time in ["", "''", "None", "2027-01-09T08:00", "2027-02-29T08:00Z"] {
      expect retouch("due acme {time}").exit_code == 2
      expect retouch("add rush in/a.jpg --due {time}").exit_code == 2
      expect retouch("board --now {time}").exit_code == 2
    }

    expect retouch("add rush in/a.jpg --due none").exit_code == 2
    for time in ["2027-01-09T12:00Z", "none"] {
      expect retouch("due done {time}") == failure(1, "done has already been released")
      expect retouch("due nobody {time}") == failure(1, "there's no such order")
      expect retouch("due scans {time}") == failure(1, "there's no such order")
    }

    expect contents() == before
  })
}

test "a damaged due time isn't taken for none" with scenarios {
  with_line(() => {
    _ = ok("add acme in/a.jpg")
    write_file("line/orders/acme/order.json", `{"sequence":1,"photos":["a.jpg"],"due":"Friday"}`)

    ran = retouch("claim outlining asha")
    expect ran.exit_code == 3
    expect ran.stderr.starts_with("retouch: orders/acme/order.json is damaged")
  })
}

test "giving or clearing a due time doesn't change whether an order needs checksums"
    with scenarios {
  with_line(() => {
    is_older = each(false, true)
    if is_older { add_older_order() } else { _ = ok("add acme in/a.jpg in/b.jpg") }
    by_hand(() => io.rename("line/orders/acme/incoming/acme.1", "line/orders/acme/passed/acme.1"))
    work_at(Stage.all)

    _ = ok("due acme 1999-12-31T23:59Z")
    if each(false, true) { _ = ok("due acme none") }
    if is_older { _ = ok("release acme") } else { expect retouch("release acme") == no_checksum(1) }
  })
}

test "a due time that's given while the photos are copied doesn't upset the release"
    with scenarios {
  set_time_limit(120s)
  with_line(() => {
    ran = release_while(() => _ = ok("due acme 2027-01-09T12:00Z")) else return
    expect ran == CommandResult { stdout: "line/released/acme/delivery\n" }
  })
}

test "whatever fails, a due time is changed or cleared completely or not at all" with scenarios {
  set_time_limit(120s)
  (time, field) = each(("2027-01-10T18:00+06:00", `,"due":"2027-01-10T18:00+06:00"`), ("none", ""))
  with_line(() => {
    _ = ok("add acme in/a.jpg --due 2027-01-09T12:00Z")
    before = contents()
    var after = copy before
    after["orders/acme/order.json"] =
      `{"sequence":1,"photos":["a.jpg"],"needs_checksums":true` + field + "}\n"

    ran = simulate(() => retouch("due acme {time}"))
    if each(false, true) { power_loss() }
    _ = retouch("finish nobody")  // The next turn clears the lock file's mark of a change.
    if ran.exit_code != 0 and contents() != after {
      expect contents() == before
      _ = ok("due acme {time}")
    }

    power_loss()
    _ = retouch("finish nobody")
    expect contents() == after
  })
}

test "two changes to one due time act as if one ran after the other" with scenarios {
  with_line(() => {
    _ = ok("add acme in/a.jpg --due 2027-01-09T12:00Z")
    check_concurrent("line due acme 2027-01-10T18:00+06:00", "line due acme none")
  })
}

// Has asha claim an image and put it back. Returns the name of its folder.
fn next_at(stage: Stage) -> Text {
  ran = retouch("claim {stage.name} asha")
  [.., name, _] = ran.stdout.split('/').list() else panic("the claim was refused")
  _ = ok("put-back asha")
  name
}

test "at each stage the order due soonest goes first, from the next claim on" with scenarios {
  stage = each(Stage.all)
  with_line(() => {
    _ = ok("setup --outlining 9 --retouching 9 --inspection 9 --spare 1")
    for order in ["zara", "nova", "acme"] { _ = ok("add {order} in/b.jpg in/a.jpg") }
    for _ in 0..6 { work_at(Stage.all[..Int(stage)]) }

    for (change, next) in [
      ("acme 9999-12-31T23:59-14:00", "acme.1"),
      ("acme 2027-01-09T13:00Z", "acme.1"),
      ("nova 2027-01-09T18:00+06:00", "nova.1"),  // It's sooner, though it's written as later.
      ("acme 2027-01-09T12:00Z", "nova.1"),       // They tie, and nova is older.
      ("zara 2027-01-09T07:00-05:00", "zara.1"),
      ("acme 1969-12-31T23:59Z", "acme.1"),
      ("acme none", "zara.1"),
      ("zara none", "nova.1"),
      ("nova none", "zara.1"),
    ] {
      _ = ok("due {change}")
      expect next_at(stage) == next
    }
  })
}

test "rework goes before an order that's due sooner, and the soonest due rework first"
    with scenarios {
  to = each(ReworkStage.all)
  with_line(() => {
    _ = ok("setup --outlining 9 --retouching 9 --inspection 9 --spare 1")
    for order in ["zara", "acme"] {
      _ = ok("add {order} in/a.jpg")
      work_at([:outlining, :retouching])
    }

    _ = ok("add rush in/a.jpg --due 2027-01-09T12:00Z")
    work_at(Stage.all[..Int(to.stage)])
    for _ in 0..2 {
      _ = ok("claim inspection mita")
      _ = ok("reject mita --to {to.name} --note halo")
    }

    expect next_at(to.stage) == "zara.1.rework"

    _ = ok("due acme 2027-01-10T18:00+06:00")
    desk = "line/{to.name}/workers/rafi/acme.1.rework"
    expect retouch("claim {to.name} rafi") == CommandResult {
      stdout: "{desk}/a.jpg\n",
      stderr: "This is rework: see {desk}/sent-back.txt\nacme is due 2027-01-10T18:00+06:00\n",
    }
  })
}

test "a rush order waits for a place, and its claim gives its due time" with scenarios {
  with_line(() => {
    _ = ok("add acme in/a.jpg in/b.jpg in/c.jpg")
    work_at([:outlining, :outlining])
    _ = ok("add rush in/d.jpg --due 2027-01-09T18:00+06:00")
    expect retouch("claim outlining asha") == failure(4, "there's no place free at retouching")

    _ = ok("claim retouching rafi")
    _ = ok("finish rafi")
    expect retouch("claim outlining asha") == CommandResult {
      stdout: "line/outlining/workers/asha/rush.1/d.jpg\n",
      stderr: "rush is due 2027-01-09T18:00+06:00\n",
    }
  })
}

test "the board counts from the clock, and is as before once no open order has a due time"
    with scenarios {
  with_line(() => {
    _ = ok("add acme in/a.jpg")
    before = ok("board")
    expect ok(steady_board) == before

    due = Time.read("2100-01-09T18:00+06:00") else panic("it's a time")
    _ = ok("add rush in/b.jpg --due {due}")
    move_clock(due.instant - Clock.now() - 19m - 15s)
    expect ok("board").contains("rush   0/1     {due}  0h20m  3     not started\n")

    move_clock(1h)
    work_at(Stage.all)
    _ = ok("release rush")
    expect ok("board") == before

    _ = ok("due acme {due}")
    _ = ok("due acme none")
    expect ok("board") == before
  })
}

// Three orders, as the program left them before it had due times.
fn write_older_line() {
  for (path, text) in [
    ("limits.json", `{"outlining": 4, "retouching": 8, "inspection": 3, "spare": 2}`),
    ("orders/old/order.json", `{"sequence": 1, "photos": ["a.jpg", "b.jpg", "c.jpg"]}`),
    ("orders/acme/order.json", `{"sequence": 2, "photos": ["d.jpg", "e.jpg", "f.jpg", "g.jpg"]}`),
    ("orders/done/order.json", `{"sequence": 3, "photos": ["h.jpg"]}`),
    ("retouching/waiting/old.1/a.jpg", "a"),
    ("retouching/waiting/old.2.rework/b.jpg", "b"),
    ("retouching/waiting/old.2.rework/sent-back.txt", "halo"),
    ("orders/old/incoming/old.3/c.jpg", "c"),
    ("orders/acme/passed/acme.1/d.jpg", "d"),
    ("retouching/waiting/acme.2/e.jpg", "e"),
    ("orders/acme/incoming/acme.3/f.jpg", "f"),
    ("orders/acme/incoming/acme.4/g.jpg", "g"),
    ("orders/done/passed/done.1/h.jpg", "h"),
  ] {
    write_file("line/{path}", "{text}\n")
  }

  for empty in ["old/passed", "done/incoming"] { write_file("line/orders/{empty}/.keep", "") }
}

test "a rush order overtakes older ones, and the board shows the pace that each needs"
    with scenarios {
  with_line(() => {
    write_older_line()
    for name in ["r", "s"] { write_file("{name}.jpg", name) }

    expect ok("due acme 2027-01-09T13:00Z") == "acme is due 2027-01-09T13:00Z\n"
    expect ok("add rush r.jpg s.jpg --due 2027-01-09T18:00+06:00") == "added rush, with 2 photos\n"
    expect retouch("due old 2027-01-09T08:00") is CommandResult { exit_code: 2, stdout: "", .. }
    expect retouch("claim outlining asha") == CommandResult {
      stdout: "line/outlining/workers/asha/rush.1/r.jpg\n",
      stderr: "rush is due 2027-01-09T18:00+06:00\n",
    }

    desks = "line/retouching/workers"
    expect retouch("claim retouching rafi").stdout == "{desks}/rafi/old.2.rework/b.jpg\n"
    expect retouch("claim retouching nila").stdout == "{desks}/nila/acme.2/e.jpg\n"
    expect ok("due done 2027-01-09T05:05-05:00") == "done is due 2027-01-09T05:05-05:00\n"
    expect ok("board --now 2027-01-09T17:35+06:00") == """
      STAGE       LOAD  WAITING  CLAIMED  RESERVED  REWORK  SPARE
      outlining   1/4   0        1        0         0       2
      retouching  4/8   1        2        1         1       2
      inspection  2/3   0        0        2         0       0

      Bottleneck: outlining, with 4 waiting and 1 claimed

      WORKER  STAGE       IMAGE         PHOTO
      asha    outlining   rush.1        r.jpg
      nila    retouching  acme.2        e.jpg
      rafi    retouching  old.2.rework  b.jpg

      ORDER  PASSED  DUE                     LEFT    PACE  STATUS
      done   1/1     2027-01-09T05:05-05:00  -1h30m  -     ready to deliver
      rush   0/2     2027-01-09T18:00+06:00  0h25m   5     in progress
      acme   1/4     2027-01-09T13:00Z       1h25m   4     in progress
      old    0/3     -                       -       -     in progress

      """
  })
}

test "a pass records each second file that it can read, and no other file" with scenarios {
  with_line(() => {
    _ = ok("add acme in/a.jpg")
    work_at([:outlining, :retouching])
    _ = ok("claim inspection mita")
    held = "line/inspection/workers/mita/acme.1"
    for name in ["a.png", "a.psd", "a.psd~", "a.raw", "a.tif/page", "mask.psd"] {
      write_file("{held}/{name}", name)
    }

    main_host().edit_disk((edit disk) => disk.denied = ["{held}/a.raw"])
    expect ok("pass mita") == "acme.1 has passed\n"

    saved = read_file("line/orders/acme/checksums/acme.1") else panic("it has passed")
    expect json.try_decode<checksums.Checksum>(saved) == checksums.Checksum {
      sha256: digest("photo a"),
      second_files: Map.of_pairs([("a.png", digest("a.png")), ("a.psd", digest("a.psd"))]),
    }
  })
}

// What each file in a released order's delivery holds, by its name.
fn delivered(order: Str) -> Contents {
  delivery: Path = "line/released/{order}/delivery"
  Map.of(files_in(delivery), name => {
    (name, read_file("line/released/{order}/delivery/{name}") else panic("{name} is gone"))
  })
}

fn no_second_file(id: Str, path: Str) -> CommandResult {
  failure(
    1,
    "{id} has no second file: orders/acme/passed/{path} is missing, or isn't a regular file",
  )
}

test "release --also delivers each photo's second file, and no other" with scenarios {
  with_line(() => {
    (shirt, cap) = ("inspection/workers/mita/acme.1", "inspection/workers/omar/acme.2.rework")
    _ = ok("setup --outlining 4 --retouching 6 --inspection 3 --spare 2")
    for (path, text) in [
      (
        "orders/acme/order.json",
        `{"sequence": 1, "photos": ["shirt.jpg", "cap.v2.jpg"], "needs_checksums": true}`,
      ),
      ("orders/acme/incoming/.keep", ""),
      ("orders/acme/passed/.keep", ""),
    ] {
      write_file("line/{path}", text)
    }

    for name in ["shirt.jpg", "shirt.psd", "shirt.png", "mask.psd"] {
      write_file("line/{shirt}/{name}", "in {name}")
    }

    for name in ["cap.v2.jpg", "cap.v2.psd", "cap.png", "cap.v2.PNG", "sent-back.txt"] {
      write_file("line/{cap}/{name}", "in {name}")
    }

    expect ok("pass mita") == "acme.1 has passed\n"
    expect retouch("release acme --also {each("psd", "png")}")
      == failure(4, "that order isn't ready: 1 of 2 passed")
    expect ok("pass omar") == "acme.2 has passed\n"
    expect retouch("release acme --also png")
      == no_second_file("acme.2", "acme.2.rework/cap.v2.png")

    expect ok("release acme --also psd") == "line/released/acme/delivery\n"
    names: List<Text> = ["shirt.jpg", "shirt.psd", "cap.v2.jpg", "cap.v2.psd"]
    expect delivered("acme") == Map.of(names, name => (name, "in {name}"))
  })
}

test "--also needs no second file for a photo with that extension, and no checksum from an older pass"
    with scenarios {
  with_line(() => {
    // This is how the program left an order before it kept checksums of second files.
    for (path, text) in [
      ("order.json", `{"sequence": 1, "photos": ["logo.png"], "needs_checksums": true}`),
      ("incoming/.keep", ""),
      ("passed/nova.1/logo.png", "logo\n"),
      ("passed/nova.1/logo.psd", "layers"),
      ("checksums/nova.1", "\{\"sha256\": \"{digest("logo\n")}\"}\n"),
    ] {
      write_file("line/orders/nova/{path}", text)
    }

    for bad in [".psd", "''", "", "afphoto22", "p/d", "é"] {
      expect retouch("release nova --also {bad}") is CommandResult { exit_code: 2, stdout: "", .. }
    }

    option = each("", "--also png", "--also psd")
    expect ok("release nova {option}") == "line/released/nova/delivery\n"
    var expected: Contents = Map.of_pairs([("logo.png", "logo\n")])
    if option == "--also psd" { expected["logo.psd"] = "layers" }
    expect delivered("nova") == expected
  })
}

// Adds acme, and passes each photo with a file of the given name beside it. Each file holds its
// own name.
fn pass_with(photos: [(Str, Str)]) {
  for (photo, _) in photos { write_file("in/{photo}", photo) }
  _ = ok("add acme {photos.map(((photo, _)) => "in/{photo}").join(" ")}")
  for at, (_, second) in photos {
    write_file("line/orders/acme/incoming/acme.{at + 1}/{second}", second)
    work_at(Stage.all)
  }
}

fn pass_layered_order() { pass_with([("a.jpg", "a.psd"), ("b.jpg", "b.psd")]) }

fn holding_own_names(names: [Text]) -> Contents { Map.of(names, name => (name, name)) }

test "release --also names each image whose second file isn't a regular file" with scenarios {
  with_line(() => {
    pass_with([("a.jpg", "a.psd"), ("b.jpg", "b.psd"), ("c.jpg", "c.PSD")])
    lose("line/orders/acme/passed/acme.1/a.psd", each(:removed, :now_a_folder, :now_a_link))
    write_file("line/orders/acme/passed/acme.1/layers.psd", "a.psd")
    before = contents()

    stderr = no_second_file("acme.1", "acme.1/a.psd").stderr
      + no_second_file("acme.3", "acme.3/c.psd").stderr
    expect retouch("release acme --also psd") == CommandResult { exit_code: 1, stderr }
    expect contents() == before
  })
}

test "release --also is refused if two files would have one name" with scenarios {
  with_line(() => {
    (first, last) = each(("a.jpg", "a.tif"), ("a.jpg", "a.psd"), ("a.psd", "a"))
    pass_with([(first, "a.psd"), ("b.jpg", "b.psd"), (last, "a.psd")])
    before = contents()

    clash = "isn't the only image that would deliver a file called a.psd"
    expect retouch("release acme --also psd") == CommandResult {
      exit_code: 1,
      stderr: "retouch: acme.1 {clash}\nretouch: acme.3 {clash}\n",
    }

    expect contents() == before

    _ = ok("release acme")
    expect delivered("acme") == holding_own_names([first, "b.jpg", last])
  })
}

test "a missing second file is named along with the other flaws, whatever else is wrong"
    with scenarios {
  with_line(() => {
    pass_with([("a.jpg", "a.psd"), ("b.jpg", "b.psd"), ("c.jpg", "c.png")])
    write_file("line/orders/acme/passed/acme.2/b.jpg", "blurred")
    if each(false, true) { write_file("line/orders/acme/checksums/acme.1", "damaged") }
    if each(false, true) { remove_file("line/orders/acme/passed/acme.1/a.jpg") }

    stderr = no_second_file("acme.3", "acme.3/c.psd").stderr + not_as_passed(2, "b.jpg").stderr
    expect retouch("release acme --also psd") == CommandResult { exit_code: 1, stderr }
  })
}

fn second_not_as_passed(number: Int, name: Str) -> CommandResult {
  failure(
    1,
    "acme.{number} didn't pass with this {name}: restore orders/acme/passed/acme.{number}/{name}, or move its folder to orders/acme/incoming",
  )
}

test "a second file that's changed or added after the pass isn't delivered" with scenarios {
  with_line(() => {
    pass_with([("a.jpg", "layers.psd"), ("b.jpg", "b.psd")])
    write_file("line/orders/acme/passed/acme.1/a.psd", "a.psd")
    (bytes, reasons) = each(
      ("B.PSD", [second_not_as_passed(1, "a.psd"), second_not_as_passed(2, "b.psd")]),
      ("", [empty_second_file(2, "b.psd"), second_not_as_passed(1, "a.psd")]),
    )
    write_file("line/orders/acme/passed/acme.2/b.psd", bytes)
    before = contents()

    expect retouch("release acme --also psd") == refusal(reasons)
    expect contents() == before

    if each(false, true) {
      _ = ok("release acme")
      expect delivered("acme") == holding_own_names(["a.jpg", "b.jpg"])
      return
    }

    by_hand(() => io.rename("line/orders/acme/passed/acme.1", "line/orders/acme/incoming/acme.1"))
    work_at(Stage.all)
    write_file("line/orders/acme/passed/acme.2/b.psd", "b.psd")
    _ = ok("release acme --also psd")
    expect delivered("acme") == holding_own_names(["a.jpg", "a.psd", "b.jpg", "b.psd"])
  })
}

fn empty_second_file(number: Int, name: Str) -> CommandResult {
  failure(
    1,
    "acme.{number} has an empty second file: restore orders/acme/passed/acme.{number}/{name}, or move its folder to orders/acme/incoming",
  )
}

test "a second file that was empty when it passed isn't delivered" with scenarios {
  with_line(() => {
    _ = ok("add acme in/a.jpg")
    write_file("line/orders/acme/incoming/acme.1/a.psd", "")
    work_at(Stage.all)
    expect retouch("release acme --also psd") == empty_second_file(1, "a.psd")

    expect ok("release acme") == "line/released/acme/delivery\n"
    expect delivered("acme") == Map.of_pairs([("a.jpg", "photo a")])
  })
}

fn open_in_editor(path: Str) -> io.File {
  main_host()
    .run_function(() => io.Folder.open_to_edit(".").open_to_write(path) catch e { panic("{e}") })
}

fn still_being_saved(number: Int, name: Str) -> CommandResult {
  failure(
    1,
    "acme.{number} has a second file that's still being saved: close orders/acme/passed/acme.{number}/{name}",
  )
}

test "a second file that's still being saved passes, but isn't delivered" with scenarios {
  with_line(() => {
    _ = ok("add acme in/a.jpg")
    write_file("line/orders/acme/incoming/acme.1/a.psd", "half of the lay")
    _editor = open_in_editor("line/orders/acme/incoming/acme.1/a.psd")
    work_at(Stage.all)
    expect retouch("release acme --also psd") == still_being_saved(1, "a.psd")

    _ = ok("release acme")
    expect delivered("acme") == Map.of_pairs([("a.jpg", "photo a")])
  })
}

test "an inspector's note isn't delivered as a second file" with scenarios {
  with_line(() => {
    photo = each("sent-back.jpg", "sent-back")
    write_file("in/{photo}", photo)
    _ = ok("add acme in/{photo}")
    work_at([:outlining, :retouching])
    _ = ok("claim inspection mita")
    _ = ok("reject mita --note 'halo on the sleeve'")
    work_at([:retouching, :inspection])
    if each(false, true) {
      write_file("line/orders/acme/checksums/acme.1", json.encode(checksums.Checksum {
        sha256: digest(photo),
      }))
    }

    expect retouch("release acme --also txt") == failure(
      1,
      "acme.1 can't have sent-back.txt as its second file, since that name is for the inspector's note",
    )

    _ = ok("release acme")
    expect delivered("acme") == holding_own_names([photo])
  })
}

test "a second file in the delivery is only replaced by a release that delivers it" with scenarios {
  with_line(() => {
    pass_layered_order()
    by_hand(() => {
      io.make_folders("line/orders/acme/delivery")
      io.rename("line/orders/acme/passed/acme.1/a.psd", "line/orders/acme/delivery/a.psd")
    })

    before = contents()
    expect retouch("release acme --also psd")
      == refusal([no_second_file("acme.1", "acme.1/a.psd"), would_be_lost("a.psd")])
    expect retouch("release acme {each("", "--also jpg")}")
      == failure(1, "orders/acme/delivery/a.psd would be lost: move it first")
    expect contents() == before

    write_file("line/orders/acme/passed/acme.1/a.psd", "a.psd")
    _ = ok("release acme --also psd")
    expect delivered("acme") == holding_own_names(["a.jpg", "a.psd", "b.jpg", "b.psd"])
  })
}

test "whatever fails, an order released with --also has all its files and no others"
    with scenarios {
  set_time_limit(120s)
  with_line(() => {
    pass_with([("a.jpg", "a.psd"), ("logo.psd", "logo.png")])
    if each(false, true) { write_file("line/orders/acme/delivery/a.psd", "half a co") }

    ran = simulate(() => retouch("release acme --also psd"))
    if each(false, true) { power_loss() }
    if read_file("line/released/acme/order.json") is none {
      expect ran.exit_code != 0
      _ = ok("release acme --also psd")
      power_loss()
    }

    expect delivered("acme") == holding_own_names(["a.jpg", "a.psd", "logo.psd"])
  })
}

test "an interrupted release --also leaves nothing in a delivery that's made without it"
    with scenarios {
  set_time_limit(120s)
  with_line(() => {
    pass_with([("a.jpg", "a.psd")])
    _ = simulate(() => retouch("release acme --also psd"))
    if read_file("line/released/acme/order.json") is not none { return }

    if read_file("line/orders/acme/delivery/a.psd") is not none {
      expect retouch("release acme")
        == failure(1, "orders/acme/delivery/a.psd would be lost: move it first")
      remove_file("line/orders/acme/delivery/a.psd")
    }

    _ = ok("release acme")
    expect delivered("acme") == holding_own_names(["a.jpg"])
  })
}

test "whatever fails, no image passes without its second file's checksum" with scenarios {
  set_time_limit(120s)
  with_line(() => {
    _ = ok("add acme in/a.jpg")
    write_file("line/orders/acme/incoming/acme.1/a.psd", "layers")
    work_at([:outlining, :retouching])
    _ = ok("claim inspection mita")

    _ = simulate(() => retouch("pass mita"))
    power_loss()
    if holds_at(:inspection, :mita) { _ = ok("pass mita") }

    write_file("line/orders/acme/passed/acme.1/a.psd", "LAYERS")
    expect retouch("release acme --also psd") == second_not_as_passed(1, "a.psd")
    write_file("line/orders/acme/passed/acme.1/a.psd", "layers")
    _ = ok("release acme --also psd")
  })
}

test "release --also acts as if it ran before or after another command on its order"
    with scenarios {
  set_time_limit(120s)
  other = each(
    "release acme",
    "release acme --also psd",
    "release acme --also png",
    "due acme 2027-01-09T12:00Z",
  )
  with_line(() => {
    pass_layered_order()
    check_concurrent("line release acme --also psd", "line {other}")
  })
}

test "however a second file changes during the copying, the order isn't released" with scenarios {
  set_time_limit(120s)
  tampering = each(Tampering.all)
  second: Path = "line/orders/acme/passed/acme.1/a.psd"
  with_line(() => {
    _ = ok("add acme in/a.jpg in/b.jpg")
    write_file("line/orders/acme/incoming/acme.1/a.psd", "layers a")
    write_file("line/orders/acme/incoming/acme.2/b.psd", "layers b")
    for _ in 0..2 { work_at(Stage.all) }

    ran = pause_release("release acme --also psd", 320, () => tamper_with(second, tampering))
      else return

    before_copy = match tampering {
      :removed => no_second_file("acme.1", "acme.1/a.psd")
      :emptied => empty_second_file(1, "a.psd")
      :written_over | :replaced => second_not_as_passed(1, "a.psd")
    }

    // The copy was whole by then, and is now the only one.
    at_end_of_copy = refusal([before_copy, would_be_lost("a.psd")])
    after_copy = changed_by_hand()
    expect [before_copy, at_end_of_copy, after_copy].has(ran)
    if ran != before_copy {
      expect read_file("line/orders/acme/delivery/a.psd") == "layers a"
    }

    expect files_in("line/released") == []
  })
}

test "a new pass of a second file doesn't upset a release that leaves it out" with scenarios {
  set_time_limit(120s)
  with_line(() => {
    ran = release_while(() => {
      write_file("line/orders/acme/passed/acme.1/a.psd", "layers")
      by_hand(() => io.rename("line/orders/acme/passed/acme.1", "line/inspection/waiting/acme.1"))
      work_at([:inspection])
    }) else return

    expect ran == CommandResult { stdout: "line/released/acme/delivery\n" }
  })
}

test "with --also, a new pass of any second file is noticed, even one that isn't delivered"
    with scenarios {
  with_line(() => {
    pass_with([("a.jpg", "a.psd")])
    write_file("line/orders/acme/passed/acme.1/a.png", "a.png")
    passed_again = checksums.Checksum {
      sha256: digest("a.jpg"),
      second_files: Map.of_pairs([("a.png", digest("a.png")), ("a.psd", digest("a.psd"))]),
    }

    (_, ran) = tasks.all(
      () => by_hand(() => {
        _lock = io.lock("line/lock", shared: true)
        _ = tasks.sleep(1s)
        io.save("line/orders/acme/checksums/acme.1", json.encode(passed_again))
      }),
      () => retouch("release acme --also psd"),
    )

    expect ran == changed_by_hand()
  })
}

test "a second file that changes during a pass doesn't stop it" with scenarios {
  set_time_limit(120s)
  (tampering, operation) = (each(Tampering.all), each(1..=160))
  with_line(() => {
    _ = ok("add acme in/a.jpg")
    write_file("line/orders/acme/incoming/acme.1/a.psd", "layers")
    work_at([:outlining, :retouching])
    _ = ok("claim inspection mita")

    (ran, was_paused) = sim.pause_at_file_operation(
      operation,
      1m,
      () => retouch("pass mita"),
      _ => {
        if holds_at(:inspection, :mita) {
          tamper_with("line/inspection/workers/mita/acme.1/a.psd", tampering)
        }

        true
      },
    )

    if operation == 160 { expect was_paused is none }  // So no operation was left out.
    expect ran == CommandResult { stdout: "acme.1 has passed\n" }
  })
}

fn would_be_lost(name: Str) -> CommandResult {
  failure(1, "orders/acme/delivery/{name} would be lost: move it first")
}

// A refusal that gives all of these reasons.
fn refusal(reasons: [CommandResult]) -> CommandResult {
  CommandResult { exit_code: 1, stderr: reasons.map(reason => reason.stderr).join("") }
}

fn move_to_delivery(image: Str, name: Str) {
  by_hand(() => {
    io.make_folders("line/orders/acme/delivery")
    io.rename("line/orders/acme/passed/{image}/{name}", "line/orders/acme/delivery/{name}")
  })
}

test "a photo that was moved to the delivery by hand isn't deleted" with scenarios {
  with_line(() => {
    pass_with([("a.jpg", "a.psd")])
    move_to_delivery("acme.1", "a.jpg")
    before = contents()

    ran = retouch("release acme")
    expect contents() == before
    expect ran == would_be_lost("a.jpg")

    expect retouch("release acme --also png")
      == refusal([no_second_file("acme.1", "acme.1/a.png"), would_be_lost("a.jpg")])
    expect contents() == before
  })
}

test "an interrupted release's copy is kept while its original is overwritten" with scenarios {
  with_line(() => {
    pass_with([("a.jpg", "a.psd")])
    (name, flaw) =
      each(("a.jpg", not_as_passed(1, "a.jpg")), ("a.psd", second_not_as_passed(1, "a.psd")))
    for copied in ["a.jpg", "a.psd"] { write_file("line/orders/acme/delivery/{copied}", copied) }
    write_file("line/orders/acme/passed/acme.1/{name}", "overwritten")
    before = contents()

    ran = retouch("release acme --also psd")
    expect contents() == before
    expect ran == refusal([flaw, would_be_lost(name)])

    // Once passed/ is intact, even a copy that was cut short is replaced.
    write_file("line/orders/acme/passed/acme.1/{name}", name)
    write_file("line/orders/acme/delivery/a.psd", "a.")
    expect ok("release acme --also psd") == "line/released/acme/delivery\n"
    expect delivered("acme") == holding_own_names(["a.jpg", "a.psd"])
  })
}

table AcmeFile | number: Int | file_name: Str | is_second: Bool {
  a_jpg        | 1           | "a.jpg"        | false
  a_psd        | 1           | "a.psd"        | true
  b_jpg        | 2           | "b.jpg"        | false
  b_psd        | 2           | "b.psd"        | true
}

fn AcmeFile.original(self) -> Text { "line/orders/acme/passed/acme.{@number}/{@file_name}" }
fn AcmeFile.draft(self) -> Text { "line/orders/acme/delivery/{@file_name}" }

// What the line has on record of acme.1's pass.
type Record = whole | from_before_also | from_before_checksums | deleted | damaged

// Writes acme as it is once both of its layered images have passed. Each file holds its own name.
fn write_passed_order(record: Record) {
  by_hand(() => {
    for folder in ["orders", "released"] { io.remove_tree("line/{folder}/acme") }
    io.make_folders("line/orders/acme/incoming")
  })

  manifest = survey.Manifest {
    sequence: 1,
    photos: ["a.jpg", "b.jpg"],
    needs_checksums: record is not :from_before_checksums,
  }

  write_file("line/orders/acme/order.json", json.encode(manifest))
  for file in AcmeFile.all { write_file(file.original(), file.file_name) }
  for (id, photo, second) in [("acme.1", "a.jpg", "a.psd"), ("acme.2", "b.jpg", "b.psd")] {
    checksum = checksums.Checksum {
      sha256: digest(photo),
      second_files: Map.of_pairs([(Text(second), digest(second))]),
    }

    write_file("line/orders/acme/checksums/{id}", json.encode(checksum))
  }

  path = "line/orders/acme/checksums/acme.1"
  match record {
    :whole => {}
    :from_before_also =>
      write_file(path, json.encode(checksums.Checksum { sha256: digest("a.jpg") }))
    :from_before_checksums | :deleted => remove_file(path)
    :damaged => write_file(path, "damaged")
  }
}

type Mishap = overwritten | lost(Loss)
type Mishaps = List<(AcmeFile, Mishap)> where it.size <= 3

// Whether passed/ still has the file as it passed, in the ticket's words.
fn is_still_in_passed(file: AcmeFile, mishap: Mishap?, record: Record) -> Bool {
  match if file.number == 1 { record } else { Record.whole } {
    :deleted | :damaged => false
    :from_before_checksums => mishap is none | some(:overwritten)
    :from_before_also => mishap is none or (file.is_second and mishap == :overwritten)
    :whole => mishap is none
  }
}

test "a file in the delivery is discarded only if passed/ has it, and any other is named" (
  record: Record,
  mishaps: Mishaps,
  in_delivery: [Bool; 4],
) with scenarios {
  set_time_limit(120s)
  with_also = each(false, true)
  command = if with_also { "release acme --also psd" } else { "release acme" }
  by_file = Map.of_pairs(mishaps)
  with_line(() => {
    // The first release has no delivery to begin with, and shows what's refused in any case.
    var runs = List<CommandResult>(), at_risk = List<AcmeFile>()
    for has_delivery in [false, true] {
      write_passed_order(record)
      for file, mishap in by_file {
        match mishap {
          :overwritten => write_file(file.original(), "overwritten")
          :lost(loss) => lose(file.original(), loss)
        }
      }

      for file in AcmeFile.all {
        if not (has_delivery and in_delivery[Int(file)]) { continue }
        write_file(file.draft(), "found here")
        is_asked_for = with_also or not file.is_second
        if not (is_asked_for and is_still_in_passed(file, by_file.get(file), record)) {
          at_risk.push(file)
        }
      }

      runs.push(retouch(command))
    }

    for file in at_risk { expect read_file(file.draft()) == "found here" }

    named = refusal(at_risk.map(file => would_be_lost(file.file_name)))
    if at_risk.is_empty() {
      expect runs[1] == runs[0]
    } else if runs[0].exit_code == 1 {
      expect runs[1] == refusal([runs[0], named])
    } else {
      expect runs[1].exit_code == 1 and runs[1].stderr.ends_with(named.stderr)
    }
  })
}

test "whatever fails, release keeps the last copy of what passed" with scenarios {
  set_time_limit(120s)
  file = each(AcmeFile.a_jpg, AcmeFile.b_psd)
  with_line(() => {
    write_passed_order(:whole)
    for other in AcmeFile.all { write_file(other.draft(), other.file_name) }
    write_file(file.original(), "overwritten")

    // A photo that has just been restored may not be on the disk yet.
    if each(false, true) {
      by_hand(() => {
        io.Folder.open_to_edit(".").open_to_write(file.original()).resize(0)
        io.Folder.open_to_edit(".").open_to_write(file.original()).write_at(0, file.file_name)
      })
    }

    simulate(() => _ = retouch("release acme --also psd"))
    power_loss()
    expect contents().values().has(file.file_name)
  })
}

// Runs a release once for each of its file operations, each time on the order that `arrange`
// writes. `interfere` is called just before that operation, and returns whether it did anything. If
// so, `inspect` is given the operation's number, and how the release ended.
fn at_each_step_of_release(
  command: Str,
  arrange: fn(),
  interfere: concurrent fn() -> Bool,
  inspect: fn(Int, CommandResult),
) {
  var operation = 1
  loop {
    arrange()
    (ran, has_interfered) =
      sim.pause_at_file_operation(operation, 1m, () => retouch(command), _ => interfere())
    if has_interfered is none { return }
    if has_interfered == true { inspect(operation, ran) }
    operation += 1
  }
}

// The release has to discard a draft first, and its own copies later, since b.jpg is refused.
test "a photo's last copy is kept if the photo leaves passed/ during a release" with scenarios {
  set_time_limit(120s)
  (record, is_moved) = (each(Record.whole, Record.from_before_checksums), each(false, true))
  photo = AcmeFile.a_jpg
  with_line(() => {
    var losses = List<Int>()
    at_each_step_of_release(
      "release acme",
      () => {
        write_passed_order(record)
        write_file(photo.draft(), "a.jpg")
        write_file(AcmeFile.b_jpg.original(), "blurred")
      },
      () => {
        if is_moved { move_to_delivery("acme.1", "a.jpg") } else { remove_file(photo.original()) }
        read_file(photo.draft()) == "a.jpg"
      },
      (operation, ran) => if read_file(photo.draft()) == "a.jpg" {
        expect ran.exit_code == 1
      } else {
        losses.push(operation)
      },
    )

    // No program can check one file and remove another in a single step. So each of the two
    // removals misses a change that comes during its own two operations, an open and an unlink.
    expect losses is [first, _, second, _] and losses == [first, first + 1, second, second + 1]
  })
}

fn changed_by_hand() -> CommandResult {
  failure(1, "acme was changed by hand while it was being copied: release it again")
}

test "a delivery that's changed while release waits for a busy line doesn't go out" with scenarios {
  with_line(() => {
    pass_with([("a.jpg", "a.psd")])
    (_, ran) = tasks.all(
      () => by_hand(() => {
        _lock = io.lock("line/lock", shared: true)
        _ = tasks.sleep(1s)
        io.save("line/orders/acme/delivery/a.jpg", "blur")
        io.remove("line/orders/acme/delivery/a.psd")
        io.save("line/orders/acme/delivery/Thumbs.db", "")
      }),
      () => retouch("release acme --also psd"),
    )

    expect ran == changed_by_hand()
    expect files_in("line/released") == []

    expect retouch("release acme --also psd") == would_be_lost("Thumbs.db")
    remove_file("line/orders/acme/delivery/Thumbs.db")
    _ = ok("release acme --also psd")
    expect delivered("acme") == holding_own_names(["a.jpg", "a.psd"])
  })
}

// What may happen to one file in a delivery, or to its folder.
type Meddling =
  | saved_over
  | written_over_in_secret
  | appended_to
  | removed
  | now_a_folder
  | now_a_link
  | stray_file
  | stray_folder
  | all_removed
  | all_now_a_file

// Returns false if there was nothing to meddle with yet.
fn meddle(file: AcmeFile, meddling: Meddling) -> Bool {
  delivery: Path = "line/orders/acme/delivery"
  path: Path = "{delivery}/{file.file_name}"
  if not main_host().edit_disk(disk => disk.is_folder("line/orders/acme/delivery")) { return false }
  if meddling is :written_over_in_secret and read_file(file.draft()) is none { return false }

  _ = tasks.sleep(10ms)  // A change within a tick of the disk's clock needn't show.
  match meddling {
    :saved_over => by_hand(() => io.save(path, "blurred"))
    :written_over_in_secret => by_hand(() => {
      before = io.open(path).stat()
      io.open_to_write(path).write_at(0, file.file_name.upper_ascii())
      file_details.set_times(path, before.modified, before.modified)
    })
    :appended_to => by_hand(() => io.open_to_write(path).write_at(5, "more"))
    :removed => lose(file.draft(), :removed)
    :now_a_folder => lose(file.draft(), :now_a_folder)
    :now_a_link => lose(file.draft(), :now_a_link)
    :stray_file => by_hand(() => io.save("{delivery}/Thumbs.db", ""))
    :stray_folder => by_hand(() => io.make_folders("{delivery}/.thumbnails"))
    :all_removed | :all_now_a_file => by_hand(() => {
      io.remove_tree(delivery)
      if meddling is :all_now_a_file { io.save(delivery, "a stray") }
    })
  }

  true
}

fn is_turn_taken() -> Bool {
  main_host().run_function(() => {
    _ = io.lock("line/lock", wait: 0s, shared: true) catch e {
      if e.reason is :busy { return true } else { panic("{e}") }
    }

    false
  })
}

// Its last check of the delivery is in its turn, so a change during that may come too late.
test "however the delivery changes before release's turn, it's right or the order stays open"
    with scenarios {
  set_time_limit(120s)
  meddling = each(Meddling.all)
  (option, file, record, has_draft) = each(
    ("", AcmeFile.a_jpg, Record.from_before_checksums, false),
    ("--also psd", AcmeFile.b_psd, Record.whole, true),
  )
  names = AcmeFile.all
    .filter(other => option != "" or not other.is_second)
    .map(other => Text(other.file_name))
  with_line(() => {
    var refusals = 0
    at_each_step_of_release(
      "release acme {option}",
      () => {
        write_passed_order(record)
        if has_draft { write_file(file.draft(), "b.") }
      },
      () => not is_turn_taken() and meddle(file, meddling),
      (_, ran) => if ran.exit_code == 0 {
        expect delivered("acme") == holding_own_names(names)
        expect main_host().run_function(() => io.list_names("line/released/acme/delivery") catch e {
          panic("{e}")
        }) == names
      } else {
        expect ran.exit_code == 1 and files_in("line/released") == []
        expect not ran.stderr.contains("passed")  // Nothing is wrong with the images.
        refusals += 1
      },
    )

    expect refusals > 0
  })
}

test "each second file that's empty or open is named, whatever is on record" with scenarios {
  (record, is_empty) = (
    each(Record.whole, Record.from_before_also, Record.from_before_checksums, Record.damaged),
    each(false, true),
  )
  with_line(() => {
    write_passed_order(record)
    seconds = [AcmeFile.a_psd, AcmeFile.b_psd]
    var editors = List<io.File>()
    for file in seconds {
      if is_empty {
        write_file(file.original(), "")
      } else {
        editors.push(open_in_editor(file.original()))
      }
    }

    expect retouch("release acme --also psd") == refusal(seconds.map(file => {
      if is_empty {
        empty_second_file(file.number, file.file_name)
      } else {
        still_being_saved(file.number, file.file_name)
      }
    }))

    expect files_in("line/released") == []
  })
}

test "a second file that's opened while release waits for a busy line isn't delivered"
    with scenarios {
  with_line(() => {
    pass_with([("a.jpg", "a.psd")])
    (_, ran) = tasks.all(
      () => by_hand(() => {
        lock = io.lock("line/lock", shared: true)
        _ = tasks.sleep(1s)
        _editor = io.open_to_write("line/orders/acme/passed/acme.1/a.psd")
        _ = take lock
        _ = tasks.sleep(1s)
      }),
      () => retouch("release acme --also psd"),
    )

    expect ran == still_being_saved(1, "a.psd")
  })
}

test "a second --also is a bad command line, and changes nothing" with scenarios {
  with_line(() => {
    _ = ok("add acme in/a.jpg")
    for name in ["a.psd", "a.png"] { write_file("line/orders/acme/incoming/acme.1/{name}", name) }
    work_at(Stage.all)
    before = contents()

    arguments = each(
      "acme --also psd --also png",
      "acme --also psd --also psd",
      "--also=png acme --also=psd",
      "acme --also psd --also png --also psd",
    )
    expect retouch("release {arguments}") is CommandResult { exit_code: 2, stdout: "", .. }
    expect contents() == before
  })
}

test "any other option that's repeated has its last value" with scenarios {
  with_line(() => {
    _ = ok("add acme in/a.jpg --due 2027-01-09T12:00Z --due 2027-01-10T12:00Z")
    expect saved_due("acme") == "2027-01-10T12:00Z"
  })
}
