// Recording a lot's return and the house's payments, and showing what's still owed.
import calls
import fields
import time
import server/backend { Staff, Tx }
import ../share/money { TypedAmount, Zloty }
import ../share/warsaw
import ./access
import ./history
import ./rows/complaint { Complaint }
import ./rows/settlement { SettlementEntry, Payment, SavedSettlementEntry }
import ./rows/stamp { Reason, Stamp, Strike }
import ./signatures { ShownStrike, Signature, shown_strike, signature }
import ./state { State }

pub data Balance {
  awarded: Zloty,
  paid: Zloty,
  owed: Zloty,
  overpaid: Zloty,
  awaits_lot: Bool,
  due: time.Date?,
  is_overdue: Bool,
}

pub Balance is fields.Fields

pub fn balance_of(saved: Complaint, now: Moment) -> Balance {
  (awarded, paid, due) =
    (saved.settlement.awarded(), saved.settlement.paid(), saved.settlement.due())
  Balance {
    awarded,
    paid,
    owed: saved.settlement.owed(),
    // While it's open, its payments count toward the next decision.
    overpaid: if saved.status.is_open() { 0 } else { max(paid - awarded, 0) },
    awaits_lot: saved.settlement.awaits_lot(),
    due,
    is_overdue: due is some(last_day) and warsaw.day_of(now) > last_day,
  }
}

pub data ShownSettlementEntry {
  key number: Int,
  entry: SettlementEntry,
  entered: Signature,
  struck: ShownStrike?,
}

// Gives the oldest first, numbered from 1.
pub fn entries_of(db: State, saved: Complaint) -> List<ShownSettlementEntry> {
  var shown = List<ShownSettlementEntry>()
  for i, it in saved.settlement.entries {
    shown.push(ShownSettlementEntry {
      number: i + 1,
      entry: it.entry,
      entered: signature(db, it.entered),
      struck: it.struck.map(strike => shown_strike(db, strike)),
    })
  }

  shown
}

export mutation record_return(
  _staff: Staff,
  edit db: State,
  edit tx: Tx,
  id: Text,
  day: time.Date,
) {
  var saved = access.complaint_to(:settle, db, tx, id)
  if not saved.settlement.awaits_lot() {
    fail calls.invalid("A return is recorded only once, and only for a refund.")
  }

  add_entry(edit saved, tx, :returned(day))
  history.save(edit db, edit tx, id, saved, :settled(:returned(day)))
}

// An earlier release may have saved a longer one, so a Payment's own has no limit.
pub type Reference = Text where it.char_count() <= 300, "Keep the reference to 300 characters."

export mutation record_payment(
  _staff: Staff,
  edit db: State,
  edit tx: Tx,
  id: Text,
  amount: TypedAmount,
  day: time.Date,
  reference: Reference = "",
) {
  var saved = access.complaint_to(:settle, db, tx, id)
  if saved.settlement.awaits_lot() {
    fail calls.invalid("A refund takes no payment until the lot's return is recorded.")
  }

  (payment, owed) =
    (Payment { amount: money.amount_of(amount), day, reference }, saved.settlement.owed())
  if payment.amount > owed {
    fail calls.invalid("That's more than the {money.text(owed)} that's owed.", field: "amount")
  }

  add_entry(edit saved, tx, :paid(payment))
  history.save(edit db, edit tx, id, saved, :settled(:paid(payment)))
}

fn add_entry(edit saved: Complaint, tx: Tx, entry: SettlementEntry) {
  first_day = warsaw.day_of(saved.filed_at)
  if not (first_day <= entry.day() <= warsaw.day_of(tx.now)) {
    fail calls.invalid(
      "Enter a day from {warsaw.day_text(first_day)}, when the complaint was made, to today.",
      field: "day",
    )
  }

  saved.settlement.entries.push(SavedSettlementEntry { entry, entered: Stamp.of(tx) })
}

export mutation strike(
  _staff: Staff,
  edit db: State,
  edit tx: Tx,
  id: Text,
  number: Int,
  reason: Reason,
) {
  var saved = access.complaint_to(:strike, db, tx, id)
  if not (1 <= number <= saved.settlement.entries.size) {
    fail calls.not_found("There's no such entry.")
  }

  position = number - 1
  SavedSettlementEntry { entry, struck, .. } = copy saved.settlement.entries[position]
  if struck is not none { fail calls.invalid("That has already been struck out.") }
  if saved.settlement.is_relied_on(position) {
    fail calls.invalid(
      "A payment that was entered after this return stands. Strike that out first."
    )
  }

  saved.settlement.strike(position, Strike { reason, stamp: Stamp.of(tx) })
  history.save(edit db, edit tx, id, saved, :struck(number, entry, reason))
}
