// `release --also`, and the checksums that `pass` records for it.
import io
import json
import server/scenarios { CommandResult, main_host, power_loss, read_file, remove_file, write_file }
import /src/checksums
import /src/main { by_hand, failure, ok, refusal, retouch, with_line, work_at }
import /src/scenarios/helpers/acme { AcmeFile, Record, pass_with, write_passed_order }
import /src/scenarios/helpers/changes { change, open_in_editor, tamperings }
import /src/scenarios/helpers/files {
  Contents, contents, delivered, digest, files_in, holding_own_names,
}
import /src/scenarios/helpers/lines { holds_at }
import /src/scenarios/helpers/pauses { at_each_file_operation }
import /src/scenarios/helpers/refusals {
  empty_second_file, no_second_file, not_as_passed, second_not_as_passed, still_being_saved,
}
import /src/stages { Stage }

test "a pass records each second file that it can read, and no other file" with scenarios {
  with_line(() => {
    _ = ok("add acme in/a.jpg")
    work_at([:outlining, :retouching])
    _ = ok("claim inspection mita")
    held = "line/inspection/workers/mita/acme.1"
    for name in ["a.png", "a.psd", "a.psd~", "a.raw", "a.tif/page", "mask.psd"] {
      write_file("{held}/{name}", name)
    }

    main_host().edit_disk((edit disk) => disk.denied = ["{held}/a.raw"])
    expect ok("pass mita") == "acme.1 has passed\n"

    saved = read_file("line/orders/acme/checksums/acme.1") else panic("it has passed")
    expect json.try_decode<checksums.Checksum>(saved) == checksums.Checksum {
      sha256: digest("photo a"),
      second_files: Map.of_pairs([("a.png", digest("a.png")), ("a.psd", digest("a.psd"))]),
    }
  })
}

test "a second file that changes during a pass doesn't stop it" with scenarios {
  set_time_limit(120s)
  tampering = each(tamperings)
  at_each_file_operation(
    "pass mita",
    arrange: () => {
      _ = ok("add acme in/a.jpg")
      write_file("line/orders/acme/incoming/acme.1/a.psd", "layers")
      work_at([:outlining, :retouching])
      _ = ok("claim inspection mita")
    },
    interfere: () => {
      is_held = holds_at(:inspection, :mita)
      if is_held {
        change("line/inspection/workers/mita/acme.1/a.psd", tampering)
      }

      is_held
    },
    inspect: run => {
      expect run.ran == CommandResult { stdout: "acme.1 has passed\n" }
    },
  )
}

test "whatever fails, no image passes without its second file's checksum" with scenarios {
  set_time_limit(120s)
  with_line(() => {
    _ = ok("add acme in/a.jpg")
    write_file("line/orders/acme/incoming/acme.1/a.psd", "layers")
    work_at([:outlining, :retouching])
    _ = ok("claim inspection mita")

    _ = simulate(() => retouch("pass mita"))
    power_loss()
    if holds_at(:inspection, :mita) { _ = ok("pass mita") }

    write_file("line/orders/acme/passed/acme.1/a.psd", "LAYERS")
    expect retouch("release acme --also psd") == second_not_as_passed(1, "a.psd")
    write_file("line/orders/acme/passed/acme.1/a.psd", "layers")
    _ = ok("release acme --also psd")
  })
}

test "release --also delivers each photo's second file, and no other" with scenarios {
  with_line(() => {
    (shirt, cap) = ("inspection/workers/mita/acme.1", "inspection/workers/omar/acme.2.rework")
    _ = ok("setup --outlining 4 --retouching 6 --inspection 3 --spare 2")
    for (path, text) in [
      (
        "orders/acme/order.json",
        `{"sequence": 1, "photos": ["shirt.jpg", "cap.v2.jpg"], "needs_checksums": true}`,
      ),
      ("orders/acme/incoming/.keep", ""),
      ("orders/acme/passed/.keep", ""),
    ] {
      write_file("line/{path}", text)
    }

    for name in ["shirt.jpg", "shirt.psd", "shirt.png", "mask.psd"] {
      write_file("line/{shirt}/{name}", "in {name}")
    }

    for name in ["cap.v2.jpg", "cap.v2.psd", "cap.png", "cap.v2.PNG", "sent-back.txt"] {
      write_file("line/{cap}/{name}", "in {name}")
    }

    expect ok("pass mita") == "acme.1 has passed\n"
    expect retouch("release acme --also {each("psd", "png")}")
      == failure(4, "that order isn't ready: 1 of 2 passed")
    expect ok("pass omar") == "acme.2 has passed\n"
    expect retouch("release acme --also png")
      == no_second_file("acme.2", "acme.2.rework/cap.v2.png")

    expect ok("release acme --also psd") == "line/released/acme/delivery\n"
    names: List<Text> = ["shirt.jpg", "shirt.psd", "cap.v2.jpg", "cap.v2.psd"]
    expect delivered("acme") == Map.of(names, name => (name, "in {name}"))
  })
}

test "--also needs no second file for a photo with that extension, and no checksum from an older pass"
    with scenarios {
  with_line(() => {
    // This is how the program left an order before it kept checksums of second files.
    for (path, text) in [
      ("order.json", `{"sequence": 1, "photos": ["logo.png"], "needs_checksums": true}`),
      ("incoming/.keep", ""),
      ("passed/nova.1/logo.png", "logo\n"),
      ("passed/nova.1/logo.psd", "layers"),
      ("checksums/nova.1", "\{\"sha256\": \"{digest("logo\n")}\"}\n"),
    ] {
      write_file("line/orders/nova/{path}", text)
    }

    for bad in [".psd", "''", "", "afphoto22", "p/d", "é"] {
      expect retouch("release nova --also {bad}") is CommandResult { exit_code: 2, stdout: "", .. }
    }

    option = each("", "--also png", "--also psd")
    expect ok("release nova {option}") == "line/released/nova/delivery\n"
    var expected: Contents = Map.of_pairs([("logo.png", "logo\n")])
    if option == "--also psd" { expected["logo.psd"] = "layers" }
    expect delivered("nova") == expected
  })
}

test "a second --also is a bad command line, and changes nothing" with scenarios {
  with_line(() => {
    _ = ok("add acme in/a.jpg")
    for name in ["a.psd", "a.png"] { write_file("line/orders/acme/incoming/acme.1/{name}", name) }
    work_at(Stage.all)
    before = contents()

    arguments = each(
      "acme --also psd --also png",
      "acme --also psd --also psd",
      "--also=png acme --also=psd",
      "acme --also psd --also png --also psd",
    )
    expect retouch("release {arguments}") is CommandResult { exit_code: 2, stdout: "", .. }
    expect contents() == before
  })
}

test "release --also names each image whose second file isn't a regular file" with scenarios {
  with_line(() => {
    pass_with([("a.jpg", "a.psd"), ("b.jpg", "b.psd"), ("c.jpg", "c.PSD")])
    change("line/orders/acme/passed/acme.1/a.psd", each(:removed, :now_a_folder, :now_a_link))
    write_file("line/orders/acme/passed/acme.1/layers.psd", "a.psd")
    before = contents()

    expect retouch("release acme --also psd") == refusal([
      no_second_file("acme.1", "acme.1/a.psd"),
      no_second_file("acme.3", "acme.3/c.psd"),
    ])
    expect contents() == before
  })
}

test "release --also is refused if two files would have one name" with scenarios {
  with_line(() => {
    (first, last) = each(("a.jpg", "a.tif"), ("a.jpg", "a.psd"), ("a.psd", "a"))
    pass_with([(first, "a.psd"), ("b.jpg", "b.psd"), (last, "a.psd")])
    before = contents()

    clash = "isn't the only image that would deliver a file called a.psd"
    expect retouch("release acme --also psd")
      == refusal([failure(1, "acme.1 {clash}"), failure(1, "acme.3 {clash}")])

    expect contents() == before

    _ = ok("release acme")
    expect delivered("acme") == holding_own_names([first, "b.jpg", last])
  })
}

test "a missing second file is named along with the other flaws, whatever else is wrong"
    with scenarios {
  with_line(() => {
    pass_with([("a.jpg", "a.psd"), ("b.jpg", "b.psd"), ("c.jpg", "c.png")])
    write_file("line/orders/acme/passed/acme.2/b.jpg", "blurred")
    if each(false, true) { write_file("line/orders/acme/checksums/acme.1", "damaged") }
    if each(false, true) { remove_file("line/orders/acme/passed/acme.1/a.jpg") }

    expect retouch("release acme --also psd")
      == refusal([no_second_file("acme.3", "acme.3/c.psd"), not_as_passed(2, "b.jpg")])
  })
}

test "a photo that's gone is reported before its own second file is compared" with scenarios {
  with_line(() => {
    pass_with([("a.jpg", "a.psd")])
    remove_file("line/orders/acme/passed/acme.1/a.jpg")
    write_file("line/orders/acme/passed/acme.1/a.psd", "later layers")
    before = contents()

    expect retouch("release acme --also psd")
      == failure(3, "line/orders/acme/passed/acme.1/a.jpg: no such file or folder")
    expect contents() == before
  })
}

test "a second file that's changed or added after the pass isn't delivered" with scenarios {
  with_line(() => {
    pass_with([("a.jpg", "layers.psd"), ("b.jpg", "b.psd")])
    write_file("line/orders/acme/passed/acme.1/a.psd", "a.psd")
    (bytes, reasons) = each(
      ("B.PSD", [second_not_as_passed(1, "a.psd"), second_not_as_passed(2, "b.psd")]),
      ("", [empty_second_file(2, "b.psd"), second_not_as_passed(1, "a.psd")]),
    )
    write_file("line/orders/acme/passed/acme.2/b.psd", bytes)
    before = contents()

    expect retouch("release acme --also psd") == refusal(reasons)
    expect contents() == before

    if each(false, true) {
      _ = ok("release acme")
      expect delivered("acme") == holding_own_names(["a.jpg", "b.jpg"])
      return
    }

    by_hand(() => io.rename("line/orders/acme/passed/acme.1", "line/orders/acme/incoming/acme.1"))
    work_at(Stage.all)
    write_file("line/orders/acme/passed/acme.2/b.psd", "b.psd")
    _ = ok("release acme --also psd")
    expect delivered("acme") == holding_own_names(["a.jpg", "a.psd", "b.jpg", "b.psd"])
  })
}

test "a second file that was empty when it passed isn't delivered" with scenarios {
  with_line(() => {
    _ = ok("add acme in/a.jpg")
    write_file("line/orders/acme/incoming/acme.1/a.psd", "")
    work_at(Stage.all)
    expect retouch("release acme --also psd") == empty_second_file(1, "a.psd")

    expect ok("release acme") == "line/released/acme/delivery\n"
    expect delivered("acme") == Map.of_pairs([("a.jpg", "photo a")])
  })
}

test "a second file that's still being saved passes, but isn't delivered" with scenarios {
  with_line(() => {
    _ = ok("add acme in/a.jpg")
    write_file("line/orders/acme/incoming/acme.1/a.psd", "half of the lay")
    _editor = open_in_editor("line/orders/acme/incoming/acme.1/a.psd")
    work_at(Stage.all)
    expect retouch("release acme --also psd") == still_being_saved(1, "a.psd")

    _ = ok("release acme")
    expect delivered("acme") == Map.of_pairs([("a.jpg", "photo a")])
  })
}

test "each second file that's empty or open is named, whatever is on record" with scenarios {
  (record, is_empty) = (
    each(Record.whole, Record.from_before_also, Record.from_before_checksums, Record.damaged),
    each(false, true),
  )
  with_line(() => {
    write_passed_order(record)
    seconds = [AcmeFile.a_psd, AcmeFile.b_psd]
    var editors = List<io.File>()
    for file in seconds {
      if is_empty {
        write_file(file.original(), "")
      } else {
        editors.push(open_in_editor(file.original()))
      }
    }

    expect retouch("release acme --also psd") == refusal(seconds.map(file => {
      if is_empty {
        empty_second_file(file.number, file.file_name)
      } else {
        still_being_saved(file.number, file.file_name)
      }
    }))

    expect files_in("line/released") == []
  })
}

test "an inspector's note isn't delivered as a second file" with scenarios {
  with_line(() => {
    photo = each("sent-back.jpg", "sent-back")
    write_file("in/{photo}", photo)
    _ = ok("add acme in/{photo}")
    work_at([:outlining, :retouching])
    _ = ok("claim inspection mita")
    _ = ok("reject mita --note 'halo on the sleeve'")
    work_at([:retouching, :inspection])
    if each(false, true) {
      write_file("line/orders/acme/checksums/acme.1", json.encode(checksums.Checksum {
        sha256: digest(photo),
      }))
    }

    expect retouch("release acme --also txt") == failure(
      1,
      "acme.1 can't have sent-back.txt as its second file, since that name is for the inspector's note",
    )

    _ = ok("release acme")
    expect delivered("acme") == holding_own_names([photo])
  })
}
