// What `release` may discard from a delivery that it finds, and what an interrupted one leaves.
import io
import server/scenarios { CommandResult, power_loss, read_file, remove_file, write_file }
import /src/main { by_hand, ok, refusal, retouch, with_line, work_at }
import /src/scenarios/helpers/acme {
  AcmeFile, Record, move_to_delivery, pass_layered_order, pass_with, write_passed_order,
}
import /src/scenarios/helpers/changes { Change, change, losses }
import /src/scenarios/helpers/files { contents, delivered, holding_own_names }
import /src/scenarios/helpers/refusals {
  no_second_file, not_as_passed, second_not_as_passed, would_be_lost,
}
import /src/stages { Stage }

test "a delivery that someone has begun by hand isn't discarded as a draft" with scenarios {
  with_line(() => {
    _ = ok("add acme in/a.jpg")
    work_at(Stage.all)
    write_file("line/orders/acme/delivery/invoice.pdf", "keep this")

    ran = retouch("release acme")
    expect read_file("line/orders/acme/delivery/invoice.pdf") == "keep this"
    expect ran == would_be_lost("invoice.pdf")

    remove_file("line/orders/acme/delivery/invoice.pdf")
    _ = ok("release acme")
  })
}

test "a photo that was moved to the delivery by hand isn't deleted" with scenarios {
  with_line(() => {
    pass_with([("a.jpg", "a.psd")])
    move_to_delivery("acme.1", "a.jpg")
    before = contents()

    ran = retouch("release acme")
    expect contents() == before
    expect ran == would_be_lost("a.jpg")

    expect retouch("release acme --also png")
      == refusal([no_second_file("acme.1", "acme.1/a.png"), would_be_lost("a.jpg")])
    expect contents() == before
  })
}

test "a second file in the delivery is only replaced by a release that delivers it" with scenarios {
  with_line(() => {
    pass_layered_order()
    move_to_delivery("acme.1", "a.psd")
    before = contents()
    expect retouch("release acme --also psd")
      == refusal([no_second_file("acme.1", "acme.1/a.psd"), would_be_lost("a.psd")])
    expect retouch("release acme {each("", "--also jpg")}") == would_be_lost("a.psd")
    expect contents() == before

    write_file("line/orders/acme/passed/acme.1/a.psd", "a.psd")
    _ = ok("release acme --also psd")
    expect delivered("acme") == holding_own_names(["a.jpg", "a.psd", "b.jpg", "b.psd"])
  })
}

test "an interrupted release's copy is kept while its original is overwritten" with scenarios {
  with_line(() => {
    pass_with([("a.jpg", "a.psd")])
    (name, flaw) =
      each(("a.jpg", not_as_passed(1, "a.jpg")), ("a.psd", second_not_as_passed(1, "a.psd")))
    for copied in ["a.jpg", "a.psd"] { write_file("line/orders/acme/delivery/{copied}", copied) }
    write_file("line/orders/acme/passed/acme.1/{name}", "overwritten")
    before = contents()

    ran = retouch("release acme --also psd")
    expect contents() == before
    expect ran == refusal([flaw, would_be_lost(name)])

    // Once passed/ is intact, even a copy that was cut short is replaced.
    write_file("line/orders/acme/passed/acme.1/{name}", name)
    write_file("line/orders/acme/delivery/a.psd", "a.")
    expect ok("release acme --also psd") == "line/released/acme/delivery\n"
    expect delivered("acme") == holding_own_names(["a.jpg", "a.psd"])
  })
}

type Loss = Change where losses.has(it)
type Mishap = overwritten | lost(Loss)
type Mishaps = List<(AcmeFile, Mishap)> where it.size <= 3

// Whether passed/ still has the file as it passed. This is a model, so it shares nothing with
// the code.
fn is_still_in_passed(file: AcmeFile, mishap: Mishap?, record: Record) -> Bool {
  match if file.number == 1 { record } else { Record.whole } {
    :deleted | :damaged => false
    :from_before_checksums => mishap is none | some(:overwritten)
    :from_before_also => mishap is none or (file.is_second and mishap == :overwritten)
    :whole => mishap is none
  }
}

test "a file in the delivery is discarded only if passed/ has it, and any other is named" (
  record: Record,
  mishaps: Mishaps,
  in_delivery: [Bool; 4],
) with scenarios {
  set_time_limit(120s)
  with_also = each(false, true)
  command = if with_also { "release acme --also psd" } else { "release acme" }
  by_file = Map.of_pairs(mishaps)
  with_line(() => {
    // The first release has no delivery to begin with, and shows what's refused in any case.
    var runs = List<CommandResult>(), at_risk = List<AcmeFile>()
    for has_delivery in [false, true] {
      write_passed_order(record)
      for file, mishap in by_file {
        match mishap {
          :overwritten => write_file(file.original(), "overwritten")
          :lost(loss) => change(file.original(), loss)
        }
      }

      for file in AcmeFile.all {
        if not (has_delivery and in_delivery[Int(file)]) { continue }
        write_file(file.draft(), "found here")
        is_asked_for = with_also or not file.is_second
        if not (is_asked_for and is_still_in_passed(file, by_file.get(file), record)) {
          at_risk.push(file)
        }
      }

      runs.push(retouch(command))
    }

    for file in at_risk { expect read_file(file.draft()) == "found here" }

    named = refusal(at_risk.map(file => would_be_lost(file.file_name)))
    if at_risk.is_empty() {
      expect runs[1] == runs[0]
    } else if runs[0].exit_code == 1 {
      expect runs[1] == refusal([runs[0], named])
    } else {
      expect runs[1].exit_code == 1 and runs[1].stderr.ends_with(named.stderr)
    }
  })
}

test "whatever fails, release keeps the last copy of what passed" with scenarios {
  set_time_limit(120s)
  file = each(AcmeFile.a_jpg, AcmeFile.b_psd)
  with_line(() => {
    write_passed_order(:whole)
    for other in AcmeFile.all { write_file(other.draft(), other.file_name) }
    write_file(file.original(), "overwritten")

    // A photo that has just been restored may not be on the disk yet.
    if each(false, true) {
      by_hand(() => {
        io.Folder.open_to_edit(".").open_to_write(file.original()).resize(0)
        io.Folder.open_to_edit(".").open_to_write(file.original()).write_at(0, file.file_name)
      })
    }

    simulate(() => _ = retouch("release acme --also psd"))
    power_loss()
    expect contents().values().has(file.file_name)
  })
}

test "whatever fails, an order released with --also has all its files and no others"
    with scenarios {
  set_time_limit(120s)
  with_line(() => {
    pass_with([("a.jpg", "a.psd"), ("logo.psd", "logo.png")])
    if each(false, true) { write_file("line/orders/acme/delivery/a.psd", "half a co") }

    ran = simulate(() => retouch("release acme --also psd"))
    if each(false, true) { power_loss() }
    if read_file("line/released/acme/order.json") is none {
      expect ran.exit_code != 0
      _ = ok("release acme --also psd")
      power_loss()
    }

    expect delivered("acme") == holding_own_names(["a.jpg", "a.psd", "logo.psd"])
  })
}

test "an interrupted release --also leaves nothing in a delivery that's made without it"
    with scenarios {
  set_time_limit(120s)
  with_line(() => {
    pass_with([("a.jpg", "a.psd")])
    _ = simulate(() => retouch("release acme --also psd"))
    if read_file("line/released/acme/order.json") is not none { return }

    if read_file("line/orders/acme/delivery/a.psd") is not none {
      expect retouch("release acme") == would_be_lost("a.psd")
      remove_file("line/orders/acme/delivery/a.psd")
    }

    _ = ok("release acme")
    expect delivered("acme") == holding_own_names(["a.jpg"])
  })
}
