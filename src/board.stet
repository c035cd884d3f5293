// The board, which shows the state of the line.
import unicode
import ./line { Line }
import ./stages { Stage }

pub fn render(line: Line) -> Text { stage_table(line) }

fn stage_table(line: Line) -> Text {
  var rows: List<List<Text>> = [
    ["STAGE", "LOAD", "WAITING", "CLAIMED", "RESERVED", "REWORK", "SPARE"],
  ]
  for stage in Stage.all {
    rows.push([
      stage.name,
      "{line.load(stage)}/{line.limits.at(stage)}",
      "{line.images.count(image => image.place == :waiting(stage))}",
      "{line.images.count(image => image.place is :claimed(at, _) and at == stage)}",
      "{line.images.count(image => image.place.reserves(stage))}",
      "{line.images.count(image => image.place.is_at(stage) and image.is_rework)}",
      "{line.limits.spare_at(stage)}",
    ])
  }

  unicode.format_table(rows, [])
}
