// Reads the time of a notice or a bid, as a clerk typed it.
import calls
import ../share/warsaw { Reading }

pub fn moment(reading: Reading, now: Moment) -> Moment {
  claim if succeeds { result <= now and result.micros() % 1_000_000 == 0 }

  at = reading.moment() catch unclear {
    fail match unclear {
      :skipped => calls.invalid("Warsaw's clocks skipped that hour, when summer time began.")
      :repeated => calls.invalid("Warsaw's clocks showed that time twice. Say which one it was.")
    }
  }

  if at > now {
    fail calls.invalid("That time hasn't come yet in Warsaw. Check the day and the time.")
  }

  at
}
