// Every time is typed and shown as Warsaw's clocks had it, wherever the reader or the server is.
import time
import tzdata
import zone

const clocks: zone.Zone = tzdata.load("Europe/Warsaw") else panic("the database has Warsaw")

// When the clocks go back in October, the hour after 02:00 comes round twice.
pub table Season | label: Str {
  summer         | "The first time (summer time)"
  winter         | "The second time (winter time)"
}

// What a clock showed. `season` only matters in the repeated hour.
pub data Reading { day: time.Date, clock: time.TimeOfDay, season: Season? = none }

pub type Unclear = skipped | repeated

// Fractions of a second are dropped, so that the order of two times is always the one that's shown.
pub fn Reading.moment(self) -> Moment fails Unclear {
  whole_second = time.TimeOfDay { ..@clock, ms: 0 }
  match (clocks.to_moment(zone.LocalTime { date: @day, time: whole_second }), @season) {
    (:unique(at), _) | (:ambiguous(at, _), some(:summer)) | (:ambiguous(_, at), some(:winter)) => at
    (:ambiguous(_, _), none) => fail Unclear.repeated
    (:skipped(_, _), _) => fail Unclear.skipped
  }
}

pub fn is_repeated(day: time.Date, clock: time.TimeOfDay) -> Bool {
  clocks.to_moment(zone.LocalTime { date: day, time: clock }) is :ambiguous(_, _)
}

pub fn reading_at(at: Moment) -> Reading {
  local = clocks.to_local(at)
  season = if clocks.offset_at(at).dst { Season.summer } else { Season.winter }
  Reading {
    day: local.date,
    clock: local.time,
    season: if is_repeated(local.date, local.time) { season } else { none },
  }
}

pub fn day_of(at: Moment) -> time.Date { clocks.to_local(at).date }

pub fn day_text(day: time.Date) -> Text { zone.format("%-d %b %Y", day.start_of_day()) }

pub fn day_text_of(at: Moment) -> Text { day_text(day_of(at)) }

pub fn clock_text(at: Moment) -> Text {
  clocks.format(if reading_at(at).season is none { "%H:%M:%S" } else { "%H:%M:%S %Z" }, at)
}

// For a notice or a bid, where seconds matter.
pub fn exact_text(at: Moment) -> Text { "{day_text_of(at)}, {clock_text(at)}" }

pub fn minute_text(at: Moment) -> Text { clocks.format("%-d %b %Y, %H:%M", at) }
