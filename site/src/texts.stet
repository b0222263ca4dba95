// Words that several views share.
import ../../share/catalog { Heading }
import ../../share/money
import ../../share/warsaw
import ../../src/rows/settlement { SettlementEntry }
import ../../src/settling { Balance }

// Such as "Sztuka Dawna, 10 Dec 2026".
pub fn sale_text(heading: Heading) -> Text { "{heading.sale}, {warsaw.day_text(heading.held_on)}" }

// Such as "Lot 14: Patrol, Sztuka Dawna, 10 Dec 2026".
pub fn lot_text(heading: Heading) -> Text { "{heading.label()}, {sale_text(heading)}" }

// This follows a verb, such as "recorded".
pub fn settlement_entry_text(entry: SettlementEntry) -> Text {
  match entry {
    :returned(day) => "the lot's return on {warsaw.day_text(day)}"
    :paid(payment) => "a payment of {money.text(payment.amount)} on {warsaw.day_text(payment.day)}"
  }
}

pub fn due_text(balance: Balance) -> Text {
  if balance.awaits_lot { return "The refund awaits the lot's return." }
  day = warsaw.day_text(balance.due else return "Nothing is owed.")
  if balance.is_overdue {
    "Overdue: the money was due by {day}."
  } else {
    "The money is due by {day}."
  }
}
