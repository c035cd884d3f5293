// Adding orders.
import server/scenarios { power_loss, read_file, write_file }
import /src/main { failure, ok, retouch, with_line }
import ./helpers/files { contents }

test "orders are copied in, and listed in the order that they came" with scenarios {
  with_line(() => {
    expect ok("add zara in/a.jpg in/b.jpg") == "added zara, with 2 photos\n"
    expect ok("add ঢাকা in/a.jpg") == "added ঢাকা, with 1 photo\n"
    _ = ok("add acme in/c.jpg")

    expect read_file("line/orders/zara/incoming/zara.2/b.jpg") == "photo b"
    expect read_file("in/b.jpg") == "photo b"
    expect ok("board").lines().last_items(3).map(row => Text(row.cut(' ').0))
      == ["zara", "ঢাকা", "acme"]
  })
}

test "an order with anything wrong isn't added at all" with scenarios {
  with_line(() => {
    _ = ok("add acme in/a.jpg")
    before = ok("board")

    expect retouch("add acme in/b.jpg") == failure(1, "there's already an order called acme")
    expect retouch("add zara in/a.jpg ./in/a.jpg")
      == failure(1, "two of the photos are called a.jpg")
    expect retouch("add zara in/a.jpg in/x.jpg") == failure(3, "in/x.jpg: no such file or folder")
    expect retouch("add zara sent-back.txt")
      == failure(1, "a photo can't be called \"sent-back.txt\"")
    expect retouch("add zara in/") == failure(1, "a photo can't be called \"\"")
    for arguments in ["zara", "../zara in/a.jpg", ".zara in/a.jpg", "'' in/a.jpg"] {
      expect retouch("add {arguments}").exit_code == 2
    }

    expect ok("board") == before
    expect read_file("line/.draft/incoming/zara.1/a.jpg") is none
  })
}

test "an order with an empty photo isn't added" with scenarios {
  with_line(() => {
    _ = ok("add zara in/a.jpg")
    before = contents()
    write_file("in/b.jpg", "")

    expect retouch("add acme in/a.jpg in/b.jpg") == failure(1, "in/b.jpg is empty")
    expect contents() == before
  })
}

test "an order's number that's too large to follow is reported as damage" with scenarios {
  with_line(() => {
    _ = ok("add acme in/a.jpg")
    write_file("line/orders/acme/order.json", `{"sequence":72057594037927936,"photos":["a.jpg"]}`)
    expect retouch("add zara in/b.jpg")
      == failure(3, "orders/acme/order.json is damaged: its sequence is too large")
  })
}

test "a new order doesn't inherit the images of one that was deleted" with scenarios {
  with_line(() => {
    write_file("line/inspection/waiting/acme.1/a.jpg", "an old photo")
    expect retouch("add acme in/a.jpg") == failure(
      1,
      "inspection/waiting/acme.1 is left from an earlier order of that name: remove it first",
    )
  })
}

test "a power cut doesn't lose an order that add has said is already there" with scenarios {
  set_time_limit(120s)
  with_line(() => {
    _ = simulate(() => retouch("add acme in/a.jpg"))
    again = retouch("add acme in/a.jpg")
    if again.exit_code != 0 {
      expect again == failure(1, "there's already an order called acme")
    }

    power_loss()
    expect read_file("line/orders/acme/incoming/acme.1/a.jpg") == "photo a"
  })
}
