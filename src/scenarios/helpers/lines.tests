// Lines with work in progress, and the checks that suit them.
import server/scenarios { read_file, write_file }
import /src/main { ok, retouch, with_line, work_at }
import /src/stages { Stage }
import ./files { files_in }

pub type Worker = asha | rafi | mita

pub fn holds_at(stage: Stage, worker: Worker) -> Bool {
  files_in("line/{stage.name}/workers").any(file => file.starts_with("{worker.name}/"))
}

// Checks the rules from the files alone, for the limits of `with_line`. `photos` is how many were
// added.
pub fn audit(photos: Int) {
  files = files_in("line")
  for (stage, limit) in [("outlining", 3), ("retouching", 3), ("inspection", 2)] {
    // An image that has just arrived may still have its reservation, which is the same place.
    var places = Set<Text>()
    for file in files {
      match file.split('/').list() {
        [at, .., image, _] if at == stage => _ = places.add(image.trim_suffix(".rework"))
        ["reserved", at, image] if at == stage => _ = places.add(image)
        else => {}
      }
    }

    expect places.size <= limit
  }

  var images = List<Text>()
  for file in files {
    if not file.ends_with(".jpg") or file.contains("/delivery/") { continue }
    parts = file.split('/').list()
    image = parts[parts.size - 2].trim_suffix(".rework")
    images.push(image)
    expect read_file("line/{file}") == "photo {parts[parts.size - 1].trim_suffix(".jpg")}"

    needs: List<Text> = match parts {
      ["outlining", "workers", ..] => ["retouching"]
      ["retouching", "workers", ..] => ["inspection"]
      ["inspection", "workers", ..] => ["outlining", "retouching"]
      else => []
    }

    for stage in needs { expect files.has("reserved/{stage}/{image}") }
    if parts[0] == "released" { expect parts[2] == "passed" }
  }

  expect images.size == photos and Set.of(images).size == photos
}

// Takes back what the workers hold, and has one helper do all the work that's left.
pub fn drain(orders: [Str]) {
  for worker in Worker.all { expect retouch("put-back {worker.name}").exit_code is 0 | 1 }
  while Stage.all.first_where(stage => retouch("claim {stage.name} helper").exit_code == 0)
      is some(stage) {
    _ = ok(if stage is :inspection { "pass helper" } else { "finish helper" })
  }

  for order in orders { _ = ok("release {order}") }
}

// Eight photos, of which four fill the ordinary places at retouching and inspection.
pub fn with_full_line(scene: fn()) {
  with_line(() => {
    for order in ["acme", "zara"] { _ = ok("add {order} in/a.jpg in/b.jpg in/c.jpg in/d.jpg") }
    work_at([:outlining, :outlining, :retouching, :retouching, :outlining, :outlining])
    scene()
  })
}

// A board that doesn't change as the clock runs on.
pub const steady_board = "board --now 2027-01-09T08:00Z"

// Each of these can be run on the line that `with_busy_line` makes.
pub table Busy | arguments: Str {
  add          | "add nova in/a.jpg in/b.jpg"
  due          | "due done 2027-01-09T12:00Z"
  setup        | "setup --outlining 3 --retouching 2 --inspection 3 --spare 1"
  outline      | "claim outlining asha"
  outline_too  | "claim outlining nila"
  inspect      | "claim inspection tanvir"
  finish       | "finish rafi"
  put_back     | "put-back rafi"
  pass         | "pass mita"
  reject       | "reject mita --to outlining --note jagged"
  reject_too   | "reject mita --note dusty"
  release      | "release done"
  board        | steady_board
}

// One order is ready. Of another, rafi is retouching an image and mita is inspecting one.
pub fn with_busy_line(scene: fn()) {
  with_line(() => {
    _ = ok("setup --outlining 4 --retouching 4 --inspection 3 --spare 2")
    _ = ok("add done in/a.jpg")
    _ = ok("add acme in/a.jpg in/b.jpg in/c.jpg in/d.jpg")
    write_file("line/orders/done/incoming/done.1/a.jpg", "as it was passed")
    work_at(Stage.all)
    work_at([:outlining, :retouching, :outlining, :retouching, :outlining])
    _ = ok("claim retouching rafi")
    _ = ok("claim inspection mita")
    write_file("line/retouching/workers/rafi/acme.3/c.jpg", "retouched")
    write_file("line/retouching/workers/rafi/acme.3/layers.psd", "layers")
    scene()
  })
}
