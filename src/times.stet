// Times as people write them, such as an order's due time.
import time { Date, TimeOfDay }

// It's shown as it was written, so compare times by their `instant`.
pub type Time { written: Text, pub readonly instant: Moment }

pub Time is Shown {
  fn text(self) -> Text { @written }
}

pub Time is FromText {
  misfit = "must be a time such as 2027-01-09T12:00Z or 2027-01-09T18:00+06:00"

  fn read(text: Str) -> Time? {
    (day, some(rest)) = text.cut('T') else return none
    date = try Date.parse(day)
    clock = try parse_clock(try rest.slice(0, clock_size))
    offset = try parse_offset(try rest.slice(clock_size, rest.size))
    Time { written: text, instant: date.at(clock) - offset }
  }
}

const clock_size = "HH:MM".size
const largest_offset = 14h

fn parse_clock(text: Str) -> TimeOfDay? {
  if text.size == clock_size { TimeOfDay.parse(text) } else { none }
}

// How far ahead of UTC the clock is.
fn parse_offset(text: Str) -> Duration? {
  if text == "Z" { return 0s }

  clock = try parse_clock(try (text.strip_prefix("+") else text.strip_prefix("-")))
  size = Duration.from_ms(clock.ms_since_midnight())
  if size > largest_offset { return none }
  if text.starts_with("-") { -size } else { size }
}
