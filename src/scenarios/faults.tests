// Commands that are interrupted by kills, power cuts and a failing disk.
import io
import server/scenarios { check_all_or_nothing, power_loss, read_file }
import /src/main { by_hand, failure, ok, retouch, with_line, work_at }
import ./helpers/files { Contents, contents, digest, move_folder, reservations }
import ./helpers/lines { Busy, audit, steady_board, with_busy_line, with_full_line }

test "whatever fails, a command happens completely or not at all" with scenarios {
  set_time_limit(120s)
  command = each(Busy.all)
  with_busy_line(() => check_all_or_nothing("line {command.arguments}", reads: [
    "line {steady_board}",
  ]))
}

fn end_inspection(edit files: Contents, to: Str) {
  move_folder(edit files, "inspection/workers/mita/acme.1", to)
  files.retain((path, _) => path is not "reserved/outlining/acme.1" | "reserved/retouching/acme.1")
}

// A pass saves its checksum before it moves the image, and a rejection its note.
fn with_verdict(command: Busy, take files: Contents) -> Contents {
  if command is :pass {
    files["orders/acme/checksums/acme.1"] =
      "\{\"sha256\":\"{digest("photo a")}\",\"second_files\":\{}}\n"
  }

  if command is :reject | :reject_too {
    files["inspection/workers/mita/acme.1/sent-back.txt"] = if command is :reject {
      "jagged\n"
    } else {
      "dusty\n"
    }
  }

  files
}

// The busy line's files after this command.
fn outcome_of(command: Busy, before: Contents) -> Contents {
  var files = copy before
  match command {
    :add => {
      files["orders/nova/order.json"] =
        `{"sequence":3,"photos":["a.jpg","b.jpg"],"needs_checksums":true}` + "\n"
      files["orders/nova/incoming/nova.1/a.jpg"] = "photo a"
      files["orders/nova/incoming/nova.2/b.jpg"] = "photo b"
    }
    :due => files["orders/done/order.json"] =
      `{"sequence":1,"photos":["a.jpg"],"needs_checksums":true,"due":"2027-01-09T12:00Z"}` + "\n"
    :setup =>
      files["limits.json"] = `{"outlining":3,"retouching":2,"inspection":3,"spare":1}` + "\n"
    :outline | :outline_too => {
      worker = if command is :outline { "asha" } else { "nila" }
      move_folder(edit files, "orders/acme/incoming/acme.4", "outlining/workers/{worker}/acme.4")
      files["reserved/retouching/acme.4"] = ""
    }
    :inspect => {
      move_folder(edit files, "inspection/waiting/acme.2", "inspection/workers/tanvir/acme.2")
      files["reserved/outlining/acme.2"] = ""
      files["reserved/retouching/acme.2"] = ""
    }
    :finish | :put_back => {
      stage = if command is :finish { "inspection" } else { "retouching" }
      move_folder(edit files, "retouching/workers/rafi/acme.3", "{stage}/waiting/acme.3")
      _ = files.swap_remove("reserved/inspection/acme.3")
    }
    :pass => {
      files = with_verdict(command, files)
      end_inspection(edit files, "orders/acme/passed/acme.1")
    }
    :reject | :reject_too => {
      stage = if command is :reject { "outlining" } else { "retouching" }
      files = with_verdict(command, files)
      end_inspection(edit files, "{stage}/waiting/acme.1.rework")
    }
    :release => {
      files["orders/done/delivery/a.jpg"] = "as it was passed"
      move_folder(edit files, "orders/done", "released/done")
    }
    :board => {}
  }

  files
}

// Leaves out what an interrupted command may leave for a later one to clear up.
fn without_drafts(take files: Contents) -> Contents {
  files.retain((path, _) => {
    not (path.starts_with(".draft/") or path.starts_with("orders/done/delivery/"))
  })

  files
}

test "whatever fails, the photos, notes, deliveries and reservations change all at once"
    with scenarios {
  set_time_limit(120s)
  command = each(Busy.all)
  with_busy_line(() => {
    before = contents()
    after = outcome_of(command, before)
    ran = simulate(() => retouch(command.arguments))
    if each(false, true) { power_loss() }

    // Any worker's command clears stale reservations, even if it's refused. None may be missing.
    found = reservations()
    expect retouch("finish nobody") == failure(1, "that worker hasn't claimed an image")
    expect reservations().all(path => found.has(path))

    if ran.exit_code != 0 and contents() != after {
      expect [before, with_verdict(command, before)].has(without_drafts(contents()))
      expect retouch(command.arguments).exit_code == 0
    }

    expect contents() == after
  })
}

// The test above found this. A move whose sync had failed was built on, and then undone.
test "a power cut doesn't undo an interrupted move that another worker has relied on"
    with scenarios {
  set_time_limit(120s)
  with_full_line(() => {
    _ = ok("claim inspection mita")
    _ = simulate(() => retouch("pass mita"))
    _ = retouch("claim retouching rafi")
    before = ok("board")

    power_loss()
    expect ok("board") == before
    audit(8)
  })
}

fn photos_and_lists() -> Contents {
  var files = without_drafts(contents())
  files.retain((path, _) => path.ends_with(".jpg") or path.ends_with(".json"))
  files
}

test "what any command has reported of an interrupted one survives a power cut" with scenarios {
  set_time_limit(120s)
  command = each(Busy.all)
  with_busy_line(() => {
    _ = simulate(() => retouch(command.arguments))
    _ = retouch(each("board", "finish nobody", command.arguments))
    reported = photos_and_lists()

    power_loss()
    expect photos_and_lists() == reported
  })
}

// Few editors sync what they save. Some write over the photo, and others rename a new file onto it.
test "a power cut doesn't lose the work on a photo that has moved on" with scenarios {
  set_time_limit(120s)
  with_line(() => {
    _ = ok("add acme in/a.jpg")
    is_inspected = each(false, true)
    if is_inspected { work_at([:outlining, :retouching]) }
    (stage, command, from, to) = if is_inspected {
      ("inspection", "pass", "inspection/workers/asha", "orders/acme/passed")
    } else {
      ("outlining", "finish", "outlining/workers/asha", "retouching/waiting")
    }

    _ = ok("claim {stage} asha")
    writes_in_place = each(false, true)
    by_hand(() => {
      desk = io.Folder.open_to_edit("line").subfolder("{from}/acme.1")
      if writes_in_place {
        desk.open_to_write("a.jpg", durable: false).write_at(0, "edited photo")
      } else {
        desk.save("a.jpg", "edited photo", durable: false)
      }
    })

    simulate(only: [:power_loss], () => _ = retouch("{command} asha"))
    power_loss()
    if read_file("line/{from}/acme.1/a.jpg") is none {
      expect read_file("line/{to}/acme.1/a.jpg") == "edited photo"
    }
  })
}
