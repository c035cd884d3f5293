// Images whose photos are empty or gone.
import io
import server/scenarios {
  check_concurrent, main_host, power_loss, read_file, remove_file, write_file,
}
import /src/main { by_hand, failure, ok, retouch, with_line, work_at }
import /src/stages { Stage }
import ./helpers/changes { change, losses }
import ./helpers/files { contents, files_in, move_folder }
import ./helpers/lines { Busy, drain, holds_at, with_busy_line }

test "an image whose photo is gone keeps its places, and can't go forward" with scenarios {
  with_line(() => {
    _ = ok("add acme in/a.jpg")
    _ = ok("claim outlining asha")
    before = ok("board")
    remove_file("line/outlining/workers/asha/acme.1/a.jpg")

    expect ok("board") == before
    expect retouch("finish asha")
      == failure(1, "the photo isn't there: save it as outlining/workers/asha/acme.1/a.jpg")
  })
}

test "a photo that's saved as 0 bytes isn't finished, and its worker keeps the image"
    with scenarios {
  with_line(() => {
    _ = ok("add acme in/a.jpg")
    photo = ok("claim outlining asha")
    write_file(photo.trim(), "")
    expect retouch("finish asha")
      == failure(1, "outlining/workers/asha/acme.1/a.jpg is empty: save it again")

    write_file(photo.trim(), "outlined")
    expect ok("finish asha") == "acme.1 is waiting for retouching\n"
  })
}

test "whenever a photo is emptied, no command sends it any further" with scenarios {
  commands = [
    "claim outlining asha",
    "finish asha",
    "claim retouching asha",
    "finish asha",
    "claim inspection asha",
    "reject asha --note dusty",
    "claim retouching asha",
    "finish asha",
    "claim inspection asha",
    "pass asha",
    "release acme",
  ]

  emptied_at = each(0..commands.size)
  with_line(() => {
    _ = ok("add acme in/a.jpg")
    for at, command in commands {
      [photo] = files_in("line").filter(path => path.ends_with(".jpg")) else panic("one was added")
      if at == emptied_at { write_file("line/{photo}", "") }

      before = contents()
      ran = retouch(command)
      if at >= emptied_at and command.cut(' ').0 is "finish" | "pass" | "release" {
        expect (ran.exit_code, ran.stdout) == (1, "")
        expect ran.stderr.contains("{photo} is empty")
        expect contents() == before
        return
      }

      expect ran.exit_code == 0
    }
  })
}

test "an image that's put back with no photo doesn't block the one behind it" with scenarios {
  with_line(() => {
    _ = ok("setup --outlining 3 --retouching 3 --inspection 1 --spare 1")
    _ = ok("add acme in/a.jpg in/b.jpg")
    work_at([:outlining, :outlining])
    photo = ok("claim retouching rafi")
    if each(true, false) { remove_file(photo.trim()) } else { write_file(photo.trim(), "") }
    expect retouch("finish rafi").exit_code == 1

    said = ok("put-back rafi")
    expect ok("claim retouching rafi") == "line/retouching/workers/rafi/acme.2/b.jpg\n"
    expect said == "acme.1 has lost its photo: see line/orders/acme/lost/acme.1\n"
  })
}

test "wherever and however a photo is lost, put-back takes just that image off the stages"
    with scenarios {
  set_time_limit(120s)
  (stage, loss, is_rework) = (each(Stage.all), each(losses), each(false, true))
  with_line(() => {
    _ = ok("setup --outlining 2 --retouching 2 --inspection 1 --spare 1")
    _ = ok("add acme in/a.jpg")
    _ = ok("add zara in/b.jpg")
    if is_rework {
      work_at([:outlining, :retouching])
      _ = ok("claim inspection mita")
      _ = ok("reject mita --to outlining --note halo")
    }

    work_at(Stage.all[..Int(stage)])
    expect retouch("claim {stage.name} asha").exit_code == 0
    name = if is_rework { "acme.1.rework" } else { "acme.1" }
    held = "{stage.name}/workers/asha/{name}"
    write_file("line/{held}/layers.psd", "layers")
    change("line/{held}/a.jpg", loss)

    var expected = contents()
    move_folder(edit expected, held, "orders/acme/lost/{name}")
    expected.retain((path, _) => not path.starts_with("reserved/"))
    expect ok("put-back asha") == "acme.1 has lost its photo: see line/orders/acme/lost/{name}\n"
    expect contents() == expected

    work_at(Stage.all)
    _ = ok("release zara")
    expect ok("board").ends_with("acme   0/1     missing acme.1 (a.jpg)\n")
    expect retouch("release acme") == failure(4, "that order isn't ready: 0 of 1 passed")

    by_hand(() => {
      io.remove("line/orders/acme/lost/{name}/a.jpg")
      io.save("line/orders/acme/lost/{name}/a.jpg", "restored")
      io.rename("line/orders/acme/lost/{name}", "line/orders/acme/incoming/{name}")
    })

    drain(["acme"])
    expect read_file("line/released/acme/delivery/a.jpg") == "restored"
  })
}

test "an image with no photo can be claimed and rejected" with scenarios {
  with_line(() => {
    _ = ok("add acme in/a.jpg")
    work_at([:outlining, :retouching])
    change("line/inspection/waiting/acme.1/a.jpg", each(losses))

    expect ok("claim inspection mita") == "line/inspection/workers/mita/acme.1/a.jpg\n"
    expect ok("reject mita --note gone") == "acme.1 is waiting for retouching\n"
  })
}

const rafis_image = "retouching/workers/rafi/acme.3"

// What may be in the way of that image in its order's folder, and where it's set aside.
table LostStray | path: Str                | aside: Str {
  unrelated     | "invoice.pdf"            | "invoice.pdf"
  shelf         | "lost"                   | "lost.stray-1"
  file          | "lost/acme.3"            | "lost/acme.3.stray-1"
  folder        | "lost/acme.3/layers.psd" | "lost/acme.3.stray-1/layers.psd"
}

test "whatever fails, a lost photo's folder is put back whole, and overwrites nothing"
    with scenarios {
  set_time_limit(120s)
  stray = each(LostStray.all)
  with_busy_line(() => {
    change("line/{rafis_image}/c.jpg", :removed)
    var after = contents()
    move_folder(edit after, rafis_image, "orders/acme/lost/acme.3")
    _ = after.swap_remove("reserved/inspection/acme.3")
    write_file("line/orders/acme/{stray.path}", "keep this")
    after["orders/acme/{stray.aside}"] = "keep this"

    ran = simulate(() => retouch("put-back rafi"))
    is_reported = ran.exit_code == 0 or (each(false, true) and ok("board").contains("missing"))
    power_loss()

    if holds_at(:retouching, :rafi) {
      expect not is_reported
      _ = ok("put-back rafi")
    }

    _ = retouch("finish nobody")  // This clears a stale reservation.
    expect contents() == after
  })
}

test "a power cut doesn't lose a layered copy that has gone to lost/" with scenarios {
  set_time_limit(120s)
  with_busy_line(() => {
    change("line/{rafis_image}/c.jpg", :removed)
    by_hand(
      () => io.Folder.open_to_edit("line")
        .save("{rafis_image}/latest.psd", "unsynced", durable: false)
    )

    simulate(only: [:power_loss], () => _ = retouch("put-back rafi"))
    power_loss()
    if not holds_at(:retouching, :rafi) {
      expect read_file("line/orders/acme/lost/acme.3/latest.psd") == "unsynced"
    }
  })
}

test "a file that can't be read doesn't keep a lost photo's image at its stage" with scenarios {
  with_busy_line(() => {
    change("line/{rafis_image}/c.jpg", :removed)
    main_host().edit_disk((edit disk) => disk.denied = ["line/{rafis_image}/layers.psd"])
    expect ok("put-back rafi") == "acme.3 has lost its photo: see line/orders/acme/lost/acme.3\n"
  })
}

test "putting back a lost photo acts as if it ran before or after any other command"
    with scenarios {
  set_time_limit(120s)
  other = each(Busy.all)
  with_busy_line(() => {
    change("line/{rafis_image}/c.jpg", :now_empty)
    check_concurrent("line put-back rafi", "line {other.arguments}")
  })
}
