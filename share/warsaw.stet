// Dates and times as the auction house writes them.
import time
import zone

pub fn day_text(day: time.Date) -> Text { zone.format("%-d %b %Y", day.start_of_day()) }
