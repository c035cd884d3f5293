// Which orders `release` delivers, going by their photos and checksums.
import io
import server/scenarios { CommandResult, read_file, remove_file, write_file }
import /src/main { by_hand, failure, ok, refusal, retouch, with_line, work_at }
import /src/scenarios/helpers/acme {
  AcmeFile, AcmePhoto, Event, Picture, add_older_order, befall, pass_layered_order,
}
import /src/scenarios/helpers/files { contents, files_in }
import /src/scenarios/helpers/refusals { empty_photo, no_checksum, not_as_passed }
import /src/stages { Stage }

test "an order is released once every image has passed, with just its photos" with scenarios {
  with_line(() => {
    _ = ok("add acme in/a.jpg in/b.jpg")
    _ = ok("add zara in/c.jpg")
    work_at(Stage.all)
    work_at([:outlining, :retouching])
    _ = ok("claim inspection mita")
    expect retouch("release acme") == failure(4, "that order isn't ready: 1 of 2 passed")

    _ = ok("reject mita --note dusty")
    write_file(retouch("claim retouching rafi").stdout.trim(), "cleaned")
    _ = ok("finish rafi")
    work_at([:inspection])
    expect ok("board").ends_with("acme   2/2     ready to deliver\nzara   0/1     not started\n")

    expect ok("release acme") == "line/released/acme/delivery\n"
    expect files_in("line/released/acme/delivery") == ["a.jpg", "b.jpg"]
    expect read_file("line/released/acme/delivery/b.jpg") == "cleaned"
    expect not ok("board").contains("acme")

    expect retouch("release acme") == failure(1, "acme has already been released")
    expect retouch("add acme in/a.jpg") == failure(1, "acme has already been released")
    expect retouch("release nobody") == failure(1, "there's no such order")
  })
}

test "an order isn't released without an image or a photo that was taken away" with scenarios {
  with_line(() => {
    _ = ok("add acme in/a.jpg in/b.jpg")
    for _ in 0..2 { work_at(Stage.all) }

    by_hand(() => io.rename("line/orders/acme/passed/acme.2", "desktop"))
    expect retouch("release acme") == failure(4, "that order isn't ready: 1 of 2 passed")

    by_hand(() => io.rename("desktop", "line/orders/acme/passed/acme.2"))
    remove_file("line/orders/acme/passed/acme.2/b.jpg")
    expect retouch("release acme")
      == failure(3, "line/orders/acme/passed/acme.2/b.jpg: no such file or folder")
    expect files_in("line/released") == []
  })
}

test "a photo that's overwritten after it has passed isn't delivered" with scenarios {
  with_line(() => {
    _ = ok("add acme in/a.jpg in/b.jpg")
    for _ in 0..2 { work_at(Stage.all) }
    write_file("line/orders/acme/passed/acme.2/b.jpg", "blurred")
    before = contents()

    expect retouch("release acme") == not_as_passed(2, "b.jpg")
    expect contents() == before

    write_file("line/orders/acme/passed/acme.2/b.jpg", "photo b")
    expect ok("release acme") == "line/released/acme/delivery\n"
  })
}

type History = List<(AcmePhoto, Event, Picture)> where it.size <= 6

test "an order is released just when each photo has the bytes of its latest pass" (history: History)
    with scenarios {
  set_time_limit(120s)
  with_line(() => {
    _ = ok("add acme in/a.jpg in/b.jpg")
    for _ in 0..2 { work_at(Stage.all) }

    var passed = Map.of_pairs([(AcmeFile.a_jpg, Picture.a), (AcmeFile.b_jpg, Picture.b)])
    var present = copy passed
    for (photo, event, picture) in history {
      befall(photo, event, picture)
      present[photo] = picture
      if event is :passed_again { passed[photo] = picture }
    }

    changed = passed.keys().filter(photo => present.get(photo) != passed.get(photo))
    before = contents()
    ran = retouch("release acme")
    if changed.is_empty() {
      expect ran == CommandResult { stdout: "line/released/acme/delivery\n" }
      expect files_in("line/released/acme/delivery") == ["a.jpg", "b.jpg"]
      for photo, picture in passed {
        expect read_file("line/released/acme/delivery/{photo.file_name}") == picture.bytes
      }
    } else {
      expect ran == refusal(changed.map(photo => not_as_passed(photo.number, photo.file_name)))
      expect contents() == before
    }
  })
}

test "an unfinished order is reported before a changed photo, and one that's gone after it"
    with scenarios {
  with_line(() => {
    _ = ok("add acme in/a.jpg in/b.jpg in/c.jpg")
    for _ in 0..2 { work_at(Stage.all) }
    write_file("line/orders/acme/passed/acme.2/b.jpg", "blurred")
    expect retouch("release acme") == failure(4, "that order isn't ready: 2 of 3 passed")

    work_at(Stage.all)
    remove_file("line/orders/acme/passed/acme.1/a.jpg")
    expect retouch("release acme") == not_as_passed(2, "b.jpg")
  })
}

test "an image that passed before checksums were kept isn't compared, but the rest are"
    with scenarios {
  with_line(() => {
    add_older_order()
    by_hand(() => io.rename("line/orders/acme/incoming/acme.1", "line/orders/acme/passed/acme.1"))
    work_at(Stage.all)
    write_file("line/orders/acme/passed/acme.1/a.jpg", "blurred")
    write_file("line/orders/acme/passed/acme.2/b.jpg", "blurred")
    expect retouch("release acme") == not_as_passed(2, "b.jpg")

    write_file("line/orders/acme/passed/acme.2/b.jpg", "photo b")
    expect ok("release acme") == "line/released/acme/delivery\n"
    expect read_file("line/released/acme/delivery/a.jpg") == "blurred"
  })
}

test "release names an empty photo that has no checksum, along with one that has changed"
    with scenarios {
  with_line(() => {
    add_older_order()
    by_hand(() => io.rename("line/orders/acme/incoming/acme.1", "line/orders/acme/passed/acme.1"))
    work_at(Stage.all)
    write_file("line/orders/acme/passed/acme.1/a.jpg", "")
    expect retouch("release acme") == empty_photo(1, "a.jpg")

    write_file("line/orders/acme/passed/acme.2/b.jpg", "blurred")
    expect retouch("release acme") == refusal([empty_photo(1, "a.jpg"), not_as_passed(2, "b.jpg")])
  })
}

test "a new order's image that's moved to passed/ by hand isn't delivered until it's inspected"
    with scenarios {
  with_line(() => {
    _ = ok("add acme in/a.jpg in/b.jpg")
    by_hand(() => io.rename("line/orders/acme/incoming/acme.1", "line/orders/acme/passed/acme.1"))
    expect retouch("release acme") == failure(4, "that order isn't ready: 1 of 2 passed")

    work_at(Stage.all)
    before = contents()
    expect retouch("release acme") == no_checksum(1)
    expect contents() == before

    befall(:a_jpg, :passed_again, :a)
    expect ok("release acme") == "line/released/acme/delivery\n"
  })
}

test "a new order that has lost all its checksums isn't taken for an older one" with scenarios {
  with_line(() => {
    _ = ok("add acme in/a.jpg")
    work_at(Stage.all)
    by_hand(() => io.remove_tree("line/orders/acme/checksums"))
    if each(false, true) { write_file("line/orders/acme/checksums", "a stray") }
    expect retouch("release acme") == no_checksum(1)
  })
}

test "release names each image that has no checksum, whatever else is wrong" with scenarios {
  with_line(() => {
    _ = ok("add acme in/a.jpg in/b.jpg in/c.jpg in/d.jpg")
    for _ in 0..4 { work_at(Stage.all) }
    for number in [2, 4] { remove_file("line/orders/acme/checksums/acme.{number}") }
    write_file("line/orders/acme/passed/acme.3/c.jpg", "blurred")
    if each(false, true) { write_file("line/orders/acme/checksums/acme.1", "damaged") }
    if each(false, true) { remove_file("line/orders/acme/passed/acme.2/b.jpg") }

    expect retouch("release acme")
      == refusal([no_checksum(2), not_as_passed(3, "c.jpg"), no_checksum(4)])
  })
}

test "a damaged checksum isn't taken for a pass that recorded none" with scenarios {
  with_line(() => {
    _ = ok("add acme in/a.jpg")
    work_at(Stage.all)
    write_file("line/orders/acme/checksums/acme.1", each("", "\{}"))

    ran = retouch("release acme")
    expect ran.exit_code == 3
    expect ran.stderr.starts_with("retouch: orders/acme/checksums/acme.1 is damaged")

    befall(:a_jpg, :passed_again, :a)
    _ = ok("release acme")
  })
}

test "a damaged checksum is reported before a changed photo, but after a missing checksum"
    with scenarios {
  with_line(() => {
    pass_layered_order()
    write_file("line/orders/acme/checksums/acme.1", "scribble\n")
    write_file("line/orders/acme/passed/acme.2/b.jpg", "blurred")
    var before = contents()

    ran = retouch("release acme")
    expect (ran.exit_code, ran.stdout) == (3, "")
    expect ran.stderr.starts_with("retouch: orders/acme/checksums/acme.1 is damaged")
    expect contents() == before

    write_file("line/orders/acme/passed/acme.2/b.jpg", "b.jpg")
    remove_file("line/orders/acme/checksums/acme.2")
    before = contents()

    expect retouch("release acme") == no_checksum(2)
    expect contents() == before
  })
}
