// The workers' commands, one at a time.
import server/scenarios { CommandResult, read_file, remove_file, write_file }
import /src/commands { ReworkStage }
import /src/main { failure, ok, retouch, with_line, work_at }
import /src/stages { Stage }
import ./helpers/files { files_in, reservations }
import ./helpers/lines { Worker, audit, drain, holds_at, with_full_line }

test "a photo goes through the three stages, with its next place reserved" with scenarios {
  with_line(() => {
    _ = ok("add acme in/a.jpg")
    expect ok("claim outlining asha") == "line/outlining/workers/asha/acme.1/a.jpg\n"
    expect reservations() == ["retouching/acme.1"]
    write_file("line/outlining/workers/asha/acme.1/a.jpg", "outlined")
    expect ok("finish asha") == "acme.1 is waiting for retouching\n"
    expect reservations() == []

    expect ok("claim retouching rafi") == "line/retouching/workers/rafi/acme.1/a.jpg\n"
    expect reservations() == ["inspection/acme.1"]
    expect ok("finish rafi") == "acme.1 is waiting for inspection\n"

    expect ok("claim inspection mita") == "line/inspection/workers/mita/acme.1/a.jpg\n"
    expect reservations() == ["outlining/acme.1", "retouching/acme.1"]
    expect ok("pass mita") == "acme.1 has passed\n"
    expect reservations() == []
    expect read_file("line/orders/acme/passed/acme.1/a.jpg") == "outlined"
  })
}

test "the oldest order goes first, and its photos in the order that they were given"
    with scenarios {
  with_line(() => {
    // In alphabetical order, acme would come before zara, and zara.10 before zara.2.
    photos = List.filled_by(11, index => "{30 - index}.jpg")
    for photo in photos { write_file("in/{photo}", photo) }
    _ = ok("add done in/a.jpg")
    _ = ok("add zara {photos.map(photo => "in/{photo}").join(" ")}")
    work_at(Stage.all)
    _ = ok("release done")
    _ = ok("add acme in/a.jpg")

    for photo in photos + ["a.jpg"] {
      expect ok("claim outlining asha").ends_with("/{photo}\n")
      _ = ok("finish asha")
      work_at([:retouching, :inspection])
    }
  })
}

test "a claim is refused while the next stage is full, counting reservations" with scenarios {
  with_line(() => {
    _ = ok("add acme in/a.jpg in/b.jpg in/c.jpg")
    expect retouch("claim retouching rafi") == failure(4, "nothing is waiting for retouching")
    work_at([:outlining])
    _ = ok("claim outlining asha")
    expect retouch("claim outlining nila") == failure(4, "there's no place free at retouching")

    expect ok("put-back asha") == "acme.2 is waiting to be started\n"
    expect ok("claim outlining nila") == "line/outlining/workers/nila/acme.2/b.jpg\n"
  })
}

test "a worker's mistakes are explained" with scenarios {
  with_line(() => {
    _ = ok("add acme in/a.jpg in/b.jpg")
    expect retouch("finish asha") == failure(1, "that worker hasn't claimed an image")
    work_at([:outlining, :retouching])
    _ = ok("claim inspection mita")
    _ = ok("claim outlining asha")

    expect retouch("claim outlining asha")
      == failure(1, "that worker already has outlining/workers/asha/acme.2/b.jpg")
    expect retouch("pass asha") == failure(1, "that image is at outlining: use finish")
    expect retouch("finish mita") == failure(1, "that image is at inspection: use pass or reject")
  })
}

test "reservations that are stale or lost are put right" with scenarios {
  with_line(() => {
    _ = ok("add acme in/a.jpg in/b.jpg")
    _ = ok("claim outlining asha")
    remove_file("line/reserved/retouching/acme.1")
    write_file("line/reserved/inspection/acme.2", "")

    expect retouch("claim inspection mita").exit_code == 4
    expect reservations() == ["retouching/acme.1"]
  })
}

test "a rejected image gets back into a stage that's full, and is taken first" with scenarios {
  with_line(() => {
    _ = ok("add early in/a.jpg in/b.jpg in/c.jpg in/d.jpg")
    _ = ok("add late in/a.jpg")
    work_at([:outlining, :outlining, :retouching, :retouching, :outlining, :outlining])
    expect retouch("claim outlining asha") == failure(4, "there's no place free at retouching")

    _ = ok("claim inspection mita")
    expect ok("reject mita --note 'halo on the sleeve'") == "early.1 is waiting for retouching\n"
    expect retouch("claim inspection mita") == failure(4, "there's no place free at retouching")

    desk = "line/retouching/workers/rafi/early.1.rework"
    expect retouch("claim retouching rafi") == CommandResult {
      stdout: "{desk}/a.jpg\n",
      stderr: "This is rework: see {desk}/sent-back.txt\n",
    }

    expect read_file("{desk}/sent-back.txt") == "halo on the sleeve\n"
  })
}

test "rework in a spare place is on the board, and keeps that place from being given up"
    with scenarios {
  with_line(() => {
    write_file("in/e.jpg", "photo e")
    _ = ok("add acme in/a.jpg in/b.jpg in/c.jpg in/d.jpg in/e.jpg")
    work_at([:outlining, :outlining, :retouching, :retouching, :outlining, :outlining])
    expect retouch("claim outlining asha") == failure(4, "there's no place free at retouching")

    expect ok("claim inspection mita") == "line/inspection/workers/mita/acme.1/a.jpg\n"
    expect ok("reject mita --note 'halo on the sleeve'") == "acme.1 is waiting for retouching\n"
    expect read_file("line/retouching/waiting/acme.1.rework/sent-back.txt")
      == "halo on the sleeve\n"

    expect retouch("setup --outlining 3 --retouching 2 --inspection 2 --spare 1")
      == failure(1, "the work in progress doesn't fit those limits")
    expect ok("board") == """
      STAGE       LOAD  WAITING  CLAIMED  RESERVED  REWORK  SPARE
      outlining   0/3   0        0        0         0       1
      retouching  3/3   3        0        0         1       1
      inspection  1/2   1        0        0         0       0

      Bottleneck: retouching, with 3 waiting and 0 claimed

      ORDER  PASSED  STATUS
      acme   0/5     in progress

      """
  })
}

test "an image can go back to outlining, and stays rework if it's put back" with scenarios {
  with_line(() => {
    _ = ok("add acme in/a.jpg in/b.jpg")
    work_at([:outlining, :retouching])
    _ = ok("claim inspection mita")
    expect retouch("reject mita --to inspection --note no").exit_code == 2
    for note in ["", "--note ''", "--note ' '"] {
      expect retouch("reject mita {note}").exit_code == 2
    }

    expect ok("reject mita --to outlining --note jagged") == "acme.1 is waiting for outlining\n"
    expect reservations() == []

    expect retouch("claim outlining asha").stdout.contains("acme.1.rework")
    expect ok("put-back asha") == "acme.1 is waiting for outlining\n"
    expect retouch("claim outlining nila").stdout.contains("acme.1.rework")
  })
}

type Step = claim(Stage, Worker) | send_on(Worker) | reject(Worker, ReworkStage) | put_back(Worker)
type Steps = List<Step> where it.size <= 30

fn take_step(step: Step) {
  match step {
    :claim(stage, worker) => {
      has_rework = files_in("line/{stage.name}/waiting").any(file => file.contains(".rework/"))
      ran = retouch("claim {stage.name} {worker.name}")
      if ran.exit_code == 0 { expect ran.stdout.contains(".rework/") == has_rework }
    }
    :send_on(worker) => if holds_at(:inspection, worker) {
      _ = ok("pass {worker.name}")
    } else if holds_at(:outlining, worker) or holds_at(:retouching, worker) {
      _ = ok("finish {worker.name}")
    }
    :reject(worker, to) => {
      is_inspecting = holds_at(:inspection, worker)
      ran = retouch("reject {worker.name} --to {to.name} --note again")
      expect ran.exit_code == if is_inspecting { 0 } else { 1 }
    }
    :put_back(worker) => _ = retouch("put-back {worker.name}")
  }
}

test "whatever the workers do, the rules hold and the orders can be finished" (steps: Steps)
    with scenarios {
  set_time_limit(120s)
  with_full_line(() => {
    _ = ok("claim inspection mita")
    for step in steps {
      take_step(step)
      audit(8)
    }

    drain(["acme", "zara"])
    audit(8)
  })
}

test "an inspector who rejects everything can't jam the line" with scenarios {
  with_full_line(() => {
    to = each(ReworkStage.all)
    stages = if each(true, false) { copy Stage.all[..] } else { Stage.all.reversed() }
    for _ in 0..20 {
      stage = stages.first_where(stage => retouch("claim {stage.name} helper").exit_code == 0)
      expect stage is not none
      _ = ok(
        if stage == :inspection {
          "reject helper --to {to.name} --note no"
        } else {
          "finish helper"
        }
      )
      audit(8)
    }

    drain(["acme", "zara"])
  })
}
