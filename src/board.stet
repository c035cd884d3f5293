// The board, which shows the state of the line.
import unicode
import ./layout
import ./line { Image, Line, is_ready, never_jams }
import ./rules { is_open, is_queued }
import ./stages { Stage }
import ./times { Time }

pub fn render(line: Line, now: Moment) -> Text {
  sections: List<Text> = [
    stage_table(line),
    "Bottleneck: {describe_bottleneck(line)}\n",
    worker_table(line),
    order_table(line, now),
  ]

  sections.filter(section => not section.is_empty()).join("\n")
}

// The stage that's holding the line up. That's the one with the longest queue, among those where
// another worker could start now, since a stage that's waiting for room isn't at fault. If none
// could, then everything is waiting for work in hand, so it's the last stage that has any.
fn bottleneck(line: Line) -> Stage? {
  claim (result is none) == not line.images.any(image => image.place is :incoming | :waiting(_))

  // No stage is blamed while it's waiting for room and another could get on with its work.
  claim if result is some(blamed) {
    every other: Stage {
      if is_open(line.limits, line.images, line.due_times, other) {
        is_open(line.limits, line.images, line.due_times, blamed)
          and queued_at(line, other) <= queued_at(line, blamed)
          and (queued_at(line, other) < queued_at(line, blamed) or Int(other) <= Int(blamed))
      }
    }
  }

  claim if result is some(blamed)
      and not is_open(line.limits, line.images, line.due_times, blamed) {
    claimed_at(line, blamed) > 0 and every other: Stage {
      if Int(other) > Int(blamed) { claimed_at(line, other) == 0 }
    }
  }

  proof if line.images.any(image => image.place is :incoming | :waiting(_))
      and not line.images.any(image => image.place is :claimed(_, _)) {
    never_jams(line)
  }

  if Stage.all.all(stage => queue_length(line, stage) == 0) { return none }

  // Of equal queues this picks the later stage's, which holds up more of the line.
  open = Stage.all.reversed().filter(stage => line.can_claim(stage))
  prove every stage: Stage {
    open.has(stage) == is_open(line.limits, line.images, line.due_times, stage)
  }

  prove every j in 0..open.size {
    every i in 0..j { Int(open[i]) > Int(open[j]) }
  }

  open.max_by(stage => queue_length(line, stage))
    else Stage.all.last_where(stage => claimed_count(line, stage) > 0)
}

spec fn queued_at(line: Line, stage: Stage) -> Int {
  line.images.count(image => is_queued(image, stage))
}

spec fn claimed_at(line: Line, stage: Stage) -> Int {
  line.images.count(image => image.place is :claimed(at, _) and at == stage)
}

// At outlining, this includes the photos that nobody has started.
fn queue_length(line: Line, stage: Stage) -> Int {
  claim result == queued_at(line, stage)

  line.images.count(image => image.is_waiting_for(stage))
}

fn claimed_count(line: Line, stage: Stage) -> Int {
  line.images.count(image => image.place is :claimed(at, _) and at == stage)
}

fn describe_bottleneck(line: Line) -> Text {
  stage = bottleneck(line) else return "none"
  "{stage.name}, with {queue_length(line, stage)} waiting and {claimed_count(line, stage)} claimed"
}

// A table with no rows is left out.
fn format(take headings: List<Text>, rows: [List<Text>]) -> Text {
  if rows.is_empty() { "" } else { unicode.format_table([headings] + rows, []) }
}

fn stage_table(line: Line) -> Text {
  rows = Stage.all.map(stage => stage_row(line, stage))
  format(["STAGE", "LOAD", "WAITING", "CLAIMED", "RESERVED", "REWORK", "SPARE"], rows)
}

fn stage_row(line: Line, stage: Stage) -> List<Text> {
  [
    stage.name,
    "{line.load(stage)}/{line.limits.at(stage)}",
    "{line.images.count(image => image.place == :waiting(stage))}",
    "{claimed_count(line, stage)}",
    "{line.images.count(image => image.place.reserves(stage))}",
    "{line.images.count(image => image.place.is_at(stage) and image.is_rework)}",
    "{line.limits.spare_at(stage)}",
  ]
}

fn worker_table(line: Line) -> Text {
  held = line.images.filter(image => image.place is :claimed(_, _))
  var rows = List<List<Text>>()
  for image in held.sorted_by(image => line.due_key(image.order)) {
    :claimed(stage, worker) = image.place else continue
    rows.push([worker, stage.name, layout.Label.of(image).folder_name(), image.photo])
  }

  format(["WORKER", "STAGE", "IMAGE", "PHOTO"], rows)
}

fn order_table(line: Line, now: Moment) -> Text {
  has_due_times = not line.due_times.is_empty()
  by_order = line.images.group_by(image => image.order)
  var rows = List<List<Text>>(), backlog: Size = 0
  for order in by_order.keys().sorted_by(order => line.due_key(order)) {
    images = by_order.get(order) else panic("it's one of the keys")
    passed = images.count(image => image.place is :passed)
    backlog = Size.of(backlog + images.size - passed) else panic("no image is counted twice")

    var row: List<Text> = [order, "{passed}/{images.size}"]
    if has_due_times {
      row.append(due_cells(line.due_times.get(order), now, backlog, is_ready(images)))
    }

    rows.push(row + [order_status(images)])
  }

  var headings: List<Text> = ["ORDER", "PASSED"]
  if has_due_times { headings.append(["DUE", "LEFT", "PACE"]) }
  format(headings + ["STATUS"], rows)
}

// `backlog` counts the images that haven't passed, in this order and all those listed above it.
fn due_cells(due: Time?, now: Moment, backlog: Size, is_order_ready: Bool) -> List<Text> {
  time = due else return ["-", "-", "-"]
  minutes = (time.instant - now.round_down(1m)) / 1m
  needs_pace = minutes > 0 and not is_order_ready
  [
    time.text(),
    describe_minutes(minutes),
    if needs_pace { "{pace(backlog, minutes)}" } else { "-" },
  ]
}

fn describe_minutes(minutes: Int) -> Text {
  sign = if minutes < 0 { "-" } else { "" }
  "{sign}{(minutes / 60).abs()}h{(minutes % 60).abs().zero_pad(2)}m"
}

// The fewest photos an hour that get through the backlog in time.
fn pace(backlog: Size, minutes: Int) -> Int {
  require minutes > 0
  claim (result - 1) * minutes < backlog * 60 <= result * minutes

  (backlog * 60).ceil_div(minutes)
}

fn order_status(images: [Image]) -> Text {
  missing = images.filter(image => image.place is :missing)
  if not missing.is_empty() {
    "missing {missing.map(image => "{layout.id(image)} ({image.photo})").join(", ")}"
  } else if is_ready(images) {
    "ready to deliver"
  } else if images.all(image => image.place is :incoming) {
    "not started"
  } else {
    "in progress"
  }
}
