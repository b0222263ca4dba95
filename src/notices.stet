// Entering a lot's notices, and striking out one that was entered by mistake.
import calls
import server/backend { Staff, Tx }
import ../share/notice { Channel, Corrections, Notice, Source }
import ../share/warsaw { Reading }
import ./access
import ./past
import ./rows/lot { Lot, SavedNotice }
import ./rows/stamp { Reason, Stamp, Strike }
import ./state { State }

pub data NewNotice {
  given: Reading,
  channel: Channel,
  corrections: Corrections,
  source: Source = "",
}

// A docket carries all of a lot's notices back to the server, and has to fit in one request.
const max_standing_notices = 50

export mutation add(staff: Staff, edit db: State, edit tx: Tx, lot_id: Text, typed: NewNotice) {
  var saved = access.lot_to_change(db, staff, tx, lot_id)
  added = next_notice(saved, typed, tx.now)
  saved.notices.push(SavedNotice { notice: added, entered: Stamp.of(tx) })
  db.lots.put(lot_id, saved)
}

fn next_notice(saved: Lot, typed: NewNotice, now: Moment) -> Notice {
  // The store's rules are proved from these, without looking inside it.
  claim if succeeds {
    result.number == saved.notices.size + 1
      and result.at <= now
      and result.at.micros() % 1_000_000 == 0
  }

  claim if succeeds {
    every other in saved.notices {
      other.struck is not none or not result.ties_with(other.notice)
    }
  }

  if saved.standing_notices().size >= max_standing_notices {
    fail calls.invalid(
      "A lot can have at most {max_standing_notices} notices that aren't struck out."
    )
  }

  if typed.corrections.details().is_empty() {
    fail calls.invalid("Enter the new wording of at least one detail.")
  }

  added = Notice {
    number: saved.notices.size + 1,
    at: past.moment(typed.given, now),
    channel: typed.channel,
    corrections: typed.corrections,
    source: typed.source,
  }

  check_no_tie(saved, added)
  added
}

// In a tie, neither notice would be the latest. This also stops two clerks entering the same one.
fn check_no_tie(saved: Lot, added: Notice) {
  claim succeeds == every other in saved.notices {
    other.struck is not none or not added.ties_with(other.notice)
  }

  for other in saved.standing_notices() {
    if other.at != added.at or other.channel != added.channel { continue }
    for detail in other.corrections.details() {
      if added.corrections.of(detail) is none { continue }
      fail calls.invalid(
        "Notice {other.number} already corrects the {detail.name} at that second, through that channel. If it's wrong, strike it out first."
      )
    }
  }
}

// A notice is never edited, so its number is enough to say what the clerk was looking at.
export mutation strike(
  staff: Staff,
  edit db: State,
  edit tx: Tx,
  lot_id: Text,
  number: Int,
  reason: Reason,
) {
  var saved = access.lot_to_change(db, staff, tx, lot_id)
  if not (1 <= number <= saved.notices.size) {
    fail calls.not_found("This lot has no such notice.")
  }

  if saved.notices[number - 1].struck is not none {
    fail calls.invalid("That notice has already been struck out.")
  }

  saved.notices[number - 1].struck = Strike { reason, stamp: Stamp.of(tx) }
  db.lots.put(lot_id, saved)
}
