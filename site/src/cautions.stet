// Things that are worth a second look before anyone relies on the evidence.
import time
import ../../share/evidence { Evidence }
import ../../share/statement { Statement }
import ../../share/warsaw

// The clocks of the saleroom and of the website may not agree to the second.
const close_call = 1m

// A notice or a bid that's older than this probably has the wrong month or year.
const most_days_before_sale = 90

pub fn cautions(shown: Evidence, said: Statement) -> List<Text> {
  var found = List<Text>()
  (bid, sale_day) = (shown.bid, shown.entry.heading.held_on)
  if said.channel != bid.channel {
    found.push(
      "The buyer says that they bid {said.channel.way}, but the bid was entered as {bid.channel.way}."
    )
  }

  // Online and written bids can be left in advance.
  if bid.channel is :room | :telephone and warsaw.day_of(bid.at) != sale_day {
    found.push("The bid isn't dated on the day of the sale, {warsaw.day_text(sale_day)}.")
  } else if warsaw.day_of(bid.at) > sale_day {
    found.push("The bid is dated after the day of the sale, {warsaw.day_text(sale_day)}.")
  } else if is_long_before(bid.at, sale_day) {
    found.push(
      "The bid is dated over {most_days_before_sale} days before the sale. Check its day and year."
    )
  }

  for given in shown.notices {
    if given.channel != bid.channel { continue }
    if bid.at - close_call <= given.at <= bid.at + close_call {
      found.push(
        "Notice {given.number} came {gap_text(given.at - bid.at)} the bid. Check both times."
      )
    }

    // This includes one that a later notice replaces, since the slip may be why it lost.
    if given.at < bid.at and is_long_before(given.at, sale_day) {
      found.push(
        "Notice {given.number} is dated over {most_days_before_sale} days before the sale. Check its day and year."
      )
    }
  }

  found
}

fn is_long_before(at: Moment, sale_day: time.Date) -> Bool {
  sale_day.plus_days(-most_days_before_sale) is some(earliest) and warsaw.day_of(at) < earliest
}

fn gap_text(gap: Duration) -> Text {
  seconds = gap.ms() / 1_000
  if seconds == 0 { return "in the same second as" }
  "{seconds.abs().with_noun("second", "seconds")} {if seconds < 0 { "before" } else { "after" }}"
}
