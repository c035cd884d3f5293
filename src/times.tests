test "a time is the instant that GNU date gives, and is shown as it was written" {
  (written, seconds) = each(
    ("2027-01-09T12:00Z", 1799496000),
    ("2027-01-09T18:00+06:00", 1799496000),
    ("2027-01-09T12:00-00:00", 1799496000),
    ("2027-01-09T11:30-00:30", 1799496000),
    ("2027-01-10T01:59+13:59", 1799496000),
    ("2028-02-29T23:59Z", 1835481540),
    ("1969-12-31T23:59Z", -60),
    ("0000-01-01T00:00+14:00", -62167269600),
    ("9999-12-31T23:59-14:00", 253402351140),
  )

  parsed = Time.read(written) else panic("it was refused")
  expect (parsed.text(), parsed.instant.seconds()) == (written, seconds)
}

test "nothing else is a time" {
  for text in [
    "",
    "none",
    "2027-01-09",
    "2027-01-09T08:00",
    "2027-01-09T08:00:00Z",
    "2027-01-09 08:00Z",
    "2027-01-09t08:00Z",
    "2027-01-09T08:00z",
    "2027-01-09T8:00Z",
    "2027-01-09T+8:00Z",
    "2027-1-9T08:00Z",
    "+027-01-09T08:00Z",
    "12027-01-09T08:00Z",
    "2027-02-29T08:00Z",
    "2100-02-29T08:00Z",
    "2027-04-31T08:00Z",
    "2027-13-01T08:00Z",
    "2027-01-00T08:00Z",
    "2027-01-09T08:00+06",
    "2027-01-09T08:00+0600",
    "2027-01-09T08:00+6:00",
    "2027-01-09T08:00+-6:00",
    "2027-01-09T08:00+06:00:00",
    "2027-01-09T08:00Z+06:00",
    "2027-01-09T08:00 06:00",
    "2027-01-09T08:00−06:00",
    "2027-01-09T০৮:০০Z",
    " 2027-01-09T08:00Z",
    "2027-01-09T08:00Z\n",
  ] {
    expect Time.read(text) is none
  }
}

test "a clock goes up to 23:59, and an offset to 14:00" {
  for hours in 0..100 {
    for minutes in 0..100 {
      digits = "{hours.zero_pad(2)}:{minutes.zero_pad(2)}"
      expect Time.read("2027-01-09T{digits}Z")?.instant
        == if hours < 24 and minutes < 60 { time.parse("2027-01-09T{digits}:00Z") } else { none }

      is_offset = minutes < 60 and (hours, minutes) <= (14, 0)
      for sign in ["+", "-"] {
        expect Time.read("2027-01-09T08:00{sign}{digits}")?.instant
          == if is_offset { time.parse("2027-01-09T08:00:00{sign}{digits}") } else { none }
      }
    }
  }
}
