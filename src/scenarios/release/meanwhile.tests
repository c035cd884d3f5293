// Changes that come while `release` is running.
import io
import json
import tasks
import server/scenarios {
  CommandResult, check_concurrent, main_host, read_file, remove_file, write_file,
}
import /src/checksums
import /src/main { by_hand, failure, ok, refusal, retouch, with_line, work_at }
import /src/scenarios/helpers/acme {
  AcmeFile, Record, befall, move_to_delivery, pass_layered_order, pass_with, write_passed_order,
}
import /src/scenarios/helpers/changes { Change, change, tamperings }
import /src/scenarios/helpers/files { delivered, digest, files_in, holding_own_names }
import /src/scenarios/helpers/pauses { at_each_file_operation }
import /src/scenarios/helpers/refusals {
  changed_by_hand, empty_photo, empty_second_file, no_second_file, not_as_passed,
  second_not_as_passed, still_being_saved, would_be_lost,
}
import /src/stages { Stage }

// Releases an order of two photos, and calls `interfere` at each moment between their two copies in
// turn. `inspect` is given how each of those releases ended.
fn while_copying(interfere: concurrent fn(), inspect: fn(CommandResult), with_also: Bool = false) {
  at_each_file_operation(
    if with_also { "release acme --also psd" } else { "release acme" },
    arrange: () => {
      _ = ok("add acme in/a.jpg in/b.jpg")
      if with_also {
        write_file("line/orders/acme/incoming/acme.1/a.psd", "layers a")
        write_file("line/orders/acme/incoming/acme.2/b.psd", "layers b")
      }

      for _ in 0..2 { work_at(Stage.all) }
    },
    interfere: () => {
      delivery = "line/orders/acme/delivery"
      is_copying =
        read_file("{delivery}/a.jpg") == "photo a" and read_file("{delivery}/b.jpg") is none
      if is_copying { interfere() }
      is_copying
    },
    inspect: run => if run.has_interfered {
      inspect(run.ran)
    } else {
      expect run.ran.exit_code == 0
    },
  )
}

// Copying a large order takes a while, and a move by hand doesn't wait for any lock.
test "an order isn't released if an image is moved while the photos are copied" with scenarios {
  set_time_limit(120s)
  is_taken_back = each(true, false)
  to: Path = if is_taken_back {
    "line/retouching/waiting/acme.1"
  } else {
    "line/orders/acme/passed/acme.1.rework"
  }

  while_copying(
    () => by_hand(() => io.rename("line/orders/acme/passed/acme.1", to)),
    ran => {
      expect ran
        == if is_taken_back {
          failure(4, "that order isn't ready: 1 of 2 passed")
        } else {
          changed_by_hand()
        }

      expect files_in("line/released") == []
    },
  )
}

test "an image that's reworked while the photos are copied isn't delivered as it was"
    with scenarios {
  set_time_limit(120s)
  while_copying(
    () => {
      by_hand(() => io.rename("line/orders/acme/passed/acme.1", "line/retouching/waiting/acme.1"))
      write_file(ok("claim retouching rafi").trim(), "logo removed")
      _ = ok("finish rafi")
      work_at([:inspection])
    },
    ran => {
      if ran.exit_code != 0 { _ = ok("release acme") }
      expect read_file("line/released/acme/delivery/a.jpg") == "logo removed"

      // The first is for a change that comes just before that photo's own copy has ended.
      expect [
        failure(3, "line/orders/acme/passed/acme.1/a.jpg: it has changed since it was read"),
        changed_by_hand(),
      ].has(ran)
    },
  )
}

test "however a photo changes during the copying, the order isn't released" with scenarios {
  set_time_limit(120s)
  tampering = each(tamperings)
  while_copying(
    () => change("line/orders/acme/passed/acme.1/a.jpg", tampering),
    ran => {
      expect files_in("line/released") == []
      expect read_file("line/orders/acme/delivery/a.jpg") == "photo a"

      // This is for a photo that's emptied just before its own copy has ended.
      at_end_of_copy = refusal([empty_photo(1, "a.jpg"), would_be_lost("a.jpg")])
      expect (tampering is :truncated and ran == at_end_of_copy) or ran.stderr.contains("changed")
    },
  )
}

test "a new pass during the copying is noticed, even if the photo keeps its size and time"
    with scenarios {
  set_time_limit(120s)
  while_copying(
    () => {
      befall(:a_jpg, :edited(:written_over_in_secret), :b)
      by_hand(() => io.rename("line/orders/acme/passed/acme.1", "line/inspection/waiting/acme.1"))
      work_at([:inspection])
    },
    ran => { expect ran == changed_by_hand() },
  )
}

test "a photo that changes just before its copy isn't delivered, even with its size and time"
    with scenarios {
  set_time_limit(120s)
  while_copying(
    () => befall(:b_jpg, :edited(:written_over_in_secret), :a),
    ran => { expect ran == not_as_passed(2, "b.jpg") },
  )
}

test "however a second file changes during the copying, the order isn't released" with scenarios {
  set_time_limit(120s)
  tampering = each(tamperings)
  before_copy = match tampering {
    :removed => no_second_file("acme.1", "acme.1/a.psd")
    :truncated => empty_second_file(1, "a.psd")
    else => second_not_as_passed(1, "a.psd")
  }

  // The copy was whole by then, and is now the only one.
  at_end_of_copy = refusal([before_copy, would_be_lost("a.psd")])
  after_copy = changed_by_hand()
  while_copying(
    () => change("line/orders/acme/passed/acme.1/a.psd", tampering),
    ran => {
      expect [before_copy, at_end_of_copy, after_copy].has(ran)
      if ran != before_copy {
        expect read_file("line/orders/acme/delivery/a.psd") == "layers a"
      }

      expect files_in("line/released") == []
    },
    with_also: true,
  )
}

test "a new pass of a second file doesn't upset a release that leaves it out" with scenarios {
  set_time_limit(120s)
  while_copying(
    () => {
      write_file("line/orders/acme/passed/acme.1/a.psd", "layers")
      by_hand(() => io.rename("line/orders/acme/passed/acme.1", "line/inspection/waiting/acme.1"))
      work_at([:inspection])
    },
    ran => {
      expect ran == CommandResult { stdout: "line/released/acme/delivery\n" }
    },
  )
}

test "with --also, a new pass of any second file is noticed, even one that isn't delivered"
    with scenarios {
  with_line(() => {
    pass_with([("a.jpg", "a.psd")])
    write_file("line/orders/acme/passed/acme.1/a.png", "a.png")
    passed_again = checksums.Checksum {
      sha256: digest("a.jpg"),
      second_files: Map.of_pairs([("a.png", digest("a.png")), ("a.psd", digest("a.psd"))]),
    }

    (_, ran) = tasks.all(
      () => by_hand(() => {
        _lock = io.lock("line/lock", shared: true)
        _ = tasks.sleep(1s)
        io.save("line/orders/acme/checksums/acme.1", json.encode(passed_again))
      }),
      () => retouch("release acme --also psd"),
    )

    expect ran == changed_by_hand()
  })
}

test "a second file that's opened while release waits for a busy line isn't delivered"
    with scenarios {
  with_line(() => {
    pass_with([("a.jpg", "a.psd")])
    (_, ran) = tasks.all(
      () => by_hand(() => {
        lock = io.lock("line/lock", shared: true)
        _ = tasks.sleep(1s)
        _editor = io.open_to_write("line/orders/acme/passed/acme.1/a.psd")
        _ = take lock
        _ = tasks.sleep(1s)
      }),
      () => retouch("release acme --also psd"),
    )

    expect ran == still_being_saved(1, "a.psd")
  })
}

test "a due time that's given while the photos are copied doesn't upset the release"
    with scenarios {
  set_time_limit(120s)
  while_copying(
    () => _ = ok("due acme 2027-01-09T12:00Z"),
    ran => {
      expect ran == CommandResult { stdout: "line/released/acme/delivery\n" }
    },
  )
}

test "release --also acts as if it ran before or after another command on its order"
    with scenarios {
  set_time_limit(120s)
  other = each(
    "release acme",
    "release acme --also psd",
    "release acme --also png",
    "due acme 2027-01-09T12:00Z",
  )
  with_line(() => {
    pass_layered_order()
    check_concurrent("line release acme --also psd", "line {other}")
  })
}

// The release has to discard a draft first, and its own copies later, since b.jpg is refused.
test "a photo's last copy is kept if the photo leaves passed/ during a release" with scenarios {
  set_time_limit(120s)
  (record, is_moved) = (each(Record.whole, Record.from_before_checksums), each(false, true))
  photo = AcmeFile.a_jpg
  var lost_at = List<Int>()
  at_each_file_operation(
    "release acme",
    arrange: () => {
      write_passed_order(record)
      write_file(photo.draft(), "a.jpg")
      write_file(AcmeFile.b_jpg.original(), "blurred")
    },
    interfere: () => {
      if is_moved { move_to_delivery("acme.1", "a.jpg") } else { remove_file(photo.original()) }
      read_file(photo.draft()) == "a.jpg"
    },
    inspect: run => if run.has_interfered {
      if read_file(photo.draft()) == "a.jpg" {
        expect run.ran.exit_code == 1
      } else {
        lost_at.push(run.operation)
      }
    },
  )

  // No program can check one file and remove another in a single step. So each of the two
  // removals misses a change that comes during its own two operations, an open and an unlink.
  expect lost_at is [first, _, second, _] and lost_at == [first, first + 1, second, second + 1]
}

test "a delivery that's changed while release waits for a busy line doesn't go out" with scenarios {
  with_line(() => {
    pass_with([("a.jpg", "a.psd")])
    (_, ran) = tasks.all(
      () => by_hand(() => {
        _lock = io.lock("line/lock", shared: true)
        _ = tasks.sleep(1s)
        io.save("line/orders/acme/delivery/a.jpg", "blur")
        io.remove("line/orders/acme/delivery/a.psd")
        io.save("line/orders/acme/delivery/Thumbs.db", "")
      }),
      () => retouch("release acme --also psd"),
    )

    expect ran == changed_by_hand()
    expect files_in("line/released") == []

    expect retouch("release acme --also psd") == would_be_lost("Thumbs.db")
    remove_file("line/orders/acme/delivery/Thumbs.db")
    _ = ok("release acme --also psd")
    expect delivered("acme") == holding_own_names(["a.jpg", "a.psd"])
  })
}

// Returns false if there was nothing to meddle with yet.
fn meddle(path: Str, how: Change, bytes: Str) -> Bool {
  if not main_host().edit_disk(disk => disk.is_folder("line/orders/acme/delivery")) { return false }
  if how is :written_over_in_secret and read_file(path) is none { return false }

  _ = tasks.sleep(10ms)  // A change within a tick of the disk's clock needn't show.
  change(path, how, bytes)
  true
}

fn is_turn_taken() -> Bool {
  main_host().run_function(() => {
    _ = io.lock("line/lock", wait: 0s, shared: true) catch e {
      if e.reason is :busy { return true } else { panic("{e}") }
    }

    false
  })
}

// Its last check of the delivery is in its turn, so a change during that may come too late.
test "however the delivery changes before release's turn, it's right or the order stays open"
    with scenarios {
  set_time_limit(120s)
  (option, file, record, has_draft) = each(
    ("", AcmeFile.a_jpg, Record.from_before_checksums, false),
    ("--also psd", AcmeFile.b_psd, Record.whole, true),
  )
  delivery = "line/orders/acme/delivery"
  (path, how, bytes): (Text, Change, Text) = each(
    (file.draft(), :saved_anew, "blurred"),
    (file.draft(), :written_over_in_secret, file.file_name.upper_ascii()),
    (file.draft(), :appended_to, file.file_name),
    (file.draft(), :removed, ""),
    (file.draft(), :now_a_folder, ""),
    (file.draft(), :now_a_link, ""),
    ("{delivery}/Thumbs.db", :saved_anew, ""),
    ("{delivery}/.thumbnails", :now_a_folder, ""),
    (delivery, :removed, ""),
    (delivery, :now_a_file, "a stray"),
  )
  names = AcmeFile.all
    .filter(other => option != "" or not other.is_second)
    .map(other => Text(other.file_name))
  var refusals = 0
  at_each_file_operation(
    "release acme {option}",
    arrange: () => {
      write_passed_order(record)
      if has_draft { write_file(file.draft(), "b.") }
    },
    interfere: () => not is_turn_taken() and meddle(path, how, bytes),
    inspect: run => if run.ran.exit_code == 0 {
      expect delivered("acme") == holding_own_names(names)
      expect main_host()
          .run_function(() => io.list_names("line/released/acme/delivery") catch e { panic("{e}") })
        == names
    } else {
      expect run.has_interfered and run.ran.exit_code == 1 and files_in("line/released") == []
      expect not run.ran.stderr.contains("passed")  // Nothing is wrong with the images.
      refusals += 1
    },
  )

  expect refusals > 0
}
