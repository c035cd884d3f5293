// The board, which shows the state of the line.
import unicode
import ./layout
import ./line { Image, Line, is_ready }
import ./stages { Stage }

pub fn render(line: Line) -> Text {
  var sections: List<Text> = [stage_table(line)]
  if not line.images.is_empty() { sections.push(order_table(line)) }
  sections.join("\n")
}

fn stage_table(line: Line) -> Text {
  var rows: List<List<Text>> = [
    ["STAGE", "LOAD", "WAITING", "CLAIMED", "RESERVED", "REWORK", "SPARE"],
  ]
  for stage in Stage.all {
    rows.push([
      stage.name,
      "{line.load(stage)}/{line.limits.at(stage)}",
      "{line.images.count(image => image.place == :waiting(stage))}",
      "{line.images.count(image => image.place is :claimed(at, _) and at == stage)}",
      "{line.images.count(image => image.place.reserves(stage))}",
      "{line.images.count(image => image.place.is_at(stage) and image.is_rework)}",
      "{line.limits.spare_at(stage)}",
    ])
  }

  unicode.format_table(rows, [])
}

fn order_table(line: Line) -> Text {
  var rows: List<List<Text>> = [["ORDER", "PASSED", "STATUS"]]
  for order, images in line.images.group_by(image => image.order) {
    passed = images.count(image => image.place is :passed)
    rows.push([order, "{passed}/{images.size}", order_status(images)])
  }

  unicode.format_table(rows, [])
}

fn order_status(images: [Image]) -> Text {
  missing = images.filter(image => image.place is :missing)
  if not missing.is_empty() {
    "missing {missing.map(image => "{layout.id(image)} ({image.photo})").join(", ")}"
  } else if is_ready(images) {
    "ready to deliver"
  } else if images.all(image => image.place is :incoming) {
    "not started"
  } else {
    "in progress"
  }
}
