// Files and folders that the program didn't put there.
import io
import server/scenarios { read_file, remove_file, write_file }
import /src/layout
import /src/main { by_hand, failure, ok, retouch, with_line, work_at }
import /src/stages { Stage }
import ./helpers/files { contents, reservations }

test "stray files are ignored, and an image that's taken away is shown as missing" with scenarios {
  with_line(() => {
    _ = ok("add acme in/a.jpg in/b.jpg")
    for folder in ["orders", "orders/acme/incoming", "retouching/waiting", "retouching/workers"] {
      write_file("line/{folder}/Thumbs.db", "")
    }

    expect ok("board").ends_with("acme   0/2     not started\n")
    by_hand(() => io.rename("line/orders/acme/incoming/acme.2", "desktop"))
    expect ok("board").ends_with("acme   0/2     missing acme.2 (b.jpg)\n")
  })
}

test "a stray folder isn't taken for an order" with scenarios {
  with_line(() => {
    _ = ok("add acme in/a.jpg")
    before = ok("board")
    by_hand(() => io.make_folders("line/orders/New folder"))
    write_file("line/orders/scans/page.jpg", "a scan")

    expect ok("board") == before
    expect retouch("add scans in/b.jpg")
      == failure(1, "orders/scans isn't an order, but it's in the way: move it first")
    _ = ok("add zara in/b.jpg")
    _ = ok("setup --outlining 4 --retouching 3 --inspection 2 --spare 1")
    work_at(Stage.all)
    _ = ok("release acme")
  })
}

test "a stray in released/ isn't taken for an order that has been released" with scenarios {
  with_line(() => {
    _ = ok("add acme in/a.jpg")
    work_at(Stage.all)
    (order, command) = each(("acme", "release acme"), ("zara", "add zara in/b.jpg"))
    write_file("line/released/{order}{each("", "/invoice.pdf")}", "keep this")

    expect retouch(command)
      == failure(1, "released/{order} isn't an order, but it's in the way: move it first")
  })
}

test "an order that has lost its list isn't taken for a stray" with scenarios {
  with_line(() => {
    _ = ok("add acme in/a.jpg")
    remove_file("line/orders/acme/order.json")
    expect retouch("board") == failure(3, "line/orders/acme/order.json: no such file or folder")
  })
}

test "a plain file isn't taken for the image that it's named after" with scenarios {
  with_line(() => {
    _ = ok("add acme in/a.jpg")
    if each(false, true) {
      by_hand(() => io.rename("line/orders/acme/incoming/acme.1", "desktop"))
    }

    before = ok("board")

    shelf = each(
      "retouching/waiting",
      "inspection/workers/mita",
      "orders/acme/incoming",
      "orders/acme/passed",
    )
    write_file("line/{shelf}/acme.1.rework", "")
    write_file("line/retouching/waiting/acme.1", "")
    write_file("line/retouching/waiting/zara.1", "")

    expect ok("board") == before
    expect retouch("claim retouching rafi") == failure(4, "nothing is waiting for retouching")
    expect retouch("release acme") == failure(4, "that order isn't ready: 0 of 1 passed")
    _ = ok("add zara in/b.jpg")
  })
}

test "a folder isn't taken for a reservation" with scenarios {
  with_line(() => {
    _ = ok("add acme in/a.jpg")
    write_file("line/reserved/inspection/backup.2026/notes.txt", "keep this")
    _ = ok("claim outlining asha")
    expect reservations() == ["inspection/backup.2026/notes.txt", "retouching/acme.1"]
  })
}

test "a file with something in it isn't cleared away as a stale reservation" with scenarios {
  with_line(() => {
    _ = ok("add acme in/a.jpg")
    write_file("line/reserved/inspection/rota.2027", "keep this")
    _ = ok("claim outlining asha")
    expect reservations() == ["inspection/rota.2027", "retouching/acme.1"]
  })
}

test "a stray that's in the way of a move is set aside, and kept" with scenarios {
  with_line(() => {
    _ = ok("add acme in/a.jpg")
    (stray, aside) = each(
      ("outlining/workers/helper", "outlining/workers/helper.stray-1"),
      ("retouching/workers/helper/acme.1", "retouching/workers/helper/acme.1.stray-1"),
      ("retouching/waiting/acme.1", "retouching/waiting/acme.1.stray-2"),
      ("retouching/waiting/acme.1.rework", "retouching/waiting/acme.1.rework.stray-1"),
      ("reserved/outlining/acme.1/x", "reserved/outlining/acme.1.stray-1/x"),
      ("orders/acme/checksums", "released/acme/checksums.stray-1"),
      ("orders/acme/checksums/acme.1", "released/acme/checksums/acme.1.stray-1"),
      ("orders/acme/checksums/acme.1/x", "released/acme/checksums/acme.1.stray-1/x"),
      ("orders/acme/passed/acme.1.rework", "released/acme/passed/acme.1.rework.stray-1"),
      (
        "orders/acme/incoming/acme.1/sent-back.txt/x",
        "released/acme/passed/acme.1.rework/sent-back.txt.stray-1/x",
      ),
    )
    write_file("line/{stray}", "keep this")
    write_file("line/retouching/waiting/acme.1.stray-1", "set aside earlier")

    work_at([:outlining, :retouching])
    _ = ok("claim inspection mita")
    _ = ok("reject mita --note dusty")
    work_at([:retouching, :inspection])
    _ = ok("release acme")

    expect read_file("line/released/acme/delivery/a.jpg") == "photo a"
    expect read_file("line/{aside}") == "keep this"
    expect read_file("line/retouching/waiting/acme.1.stray-1") == "set aside earlier"
  })
}

// A stray may make a command refuse, but none may destroy it.
test "a stray is never lost, wherever it is and whatever it's called" with scenarios {
  set_time_limit(120s)
  order_folders =
    ["", "/incoming", "/passed", "/checksums", "/delivery"].map(below => "orders/acme{below}")
  desks = Stage.all.map(stage => layout.desk(stage, "asha"))
  folder = each(layout.fixed_folders() + order_folders + desks)
  name = each("notes.txt", "acme", "acme.1", "acme.1.rework", "asha", "checksums", "delivery")
  if "{folder}/{name}" is "orders/acme" | "orders/acme/incoming/acme.1" { return }  // Not strays

  with_line(() => {
    _ = ok("add acme in/a.jpg")
    write_file("line/{folder}/{name}{each("", "/inside.txt")}", "keep this")
    for command in [
      "setup --outlining 4 --retouching 3 --inspection 2 --spare 1",
      "add zara in/b.jpg",
      "due acme 2027-01-09T12:00Z",
      "claim outlining asha",
      "finish asha",
      "claim retouching asha",
      "finish asha",
      "claim inspection asha",
      "reject asha --note dusty",
      "claim retouching asha",
      "put-back asha",
      "claim retouching asha",
      "finish asha",
      "claim inspection asha",
      "pass asha",
      "release acme",
    ] {
      _ = retouch(command)
    }

    expect contents().values().has("keep this")
  })
}

test "an image that's in two places stops the line" with scenarios {
  with_line(() => {
    _ = ok("add acme in/a.jpg")
    write_file("line/retouching/waiting/acme.1/a.jpg", "a copy")
    expect retouch("board") == failure(
      3,
      "retouching/waiting/acme.1 and orders/acme/incoming/acme.1 are the same image: remove one of them",
    )
  })
}
