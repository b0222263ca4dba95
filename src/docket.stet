// What someone was looking at when they moved a complaint on. Their screen may be out of date, so
// the page sends this back in place of an id, and nothing is saved if any of it has changed.
import calls { Seen }
import json { Json }
import server/backend { Tx }
import ../share/evidence { Evidence }
import ../share/money { Amount }
import ../share/statement { Status }
import ./access { Action }
import ./matched_lot
import ./rows/complaint { Complaint }
import ./state { State }

pub data Docket {
  key id: Text,
  status: Status,
  decision_count: Int,
  lot_id: Text?,
  evidence: Evidence?,
  price: Amount? = none,
}

pub Docket is Json

pub fn of(db: State, id: Str, saved: Complaint) -> Docket {
  Docket {
    id,
    status: saved.status,
    decision_count: saved.decision_count,
    lot_id: saved.lot_id,
    evidence: matched_lot.evidence_for(db, saved),
    price: saved.price,
  }
}

// Returns the complaint if the caller may do `action` to it, and it's still as they saw it.
pub fn complaint_to(action: Action, db: State, tx: Tx, seen: Seen<Docket>) -> Complaint {
  claim if succeeds {
    db.complaints.row(seen.value.id) == result
      and seen.value.status == result.status
      and seen.value.decision_count == result.decision_count
      and seen.value.lot_id == result.lot_id
      and seen.value.evidence == matched_lot.evidence_for(db, result)
      and seen.value.price == result.price
  }

  saved = access.complaint_to(action, db, tx, seen.value.id)
  seen.check_unchanged(of(db, seen.value.id, saved))
  saved
}
