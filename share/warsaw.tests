fn reading(day: Str, clock: Str, season: Season? = none) -> Reading {
  Reading {
    day: time.Date.parse(day) else panic("that's a date"),
    clock: time.TimeOfDay.parse(clock) else panic("that's a time"),
    season,
  }
}

test "Warsaw is an hour ahead of UTC in winter, and two in summer" {
  expect reading("2027-02-18", "00:30:05").moment() == time.parse("2027-02-17T23:30:05Z")
  expect reading("2026-07-01", "19:00:00").moment() == time.parse("2026-07-01T17:00:00Z")
  expect exact_text(reading("2027-02-18", "00:30:05").moment()) == "18 Feb 2027, 00:30:05"
}

test "a fraction of a second is dropped" {
  expect reading("2027-02-18", "19:00:00.900").moment() == reading("2027-02-18", "19:00").moment()
}

test "the hour that's skipped in March is refused" {
  expect reading("2026-03-29", "02:30").moment() fails Unclear.skipped
}

test "the hour that's repeated in October needs its season, and is shown with it" {
  expect reading("2026-10-25", "02:30").moment() fails Unclear.repeated
  (first, second) =
    (reading("2026-10-25", "02:50", :summer), reading("2026-10-25", "02:10", :winter))
  expect second.moment() - first.moment() == 20m
  expect clock_text(first.moment()) == "02:50:00 CEST"
    and clock_text(second.moment()) == "02:10:00 CET"
  expect reading_at(first.moment()) == first and reading_at(second.moment()) == second
}
