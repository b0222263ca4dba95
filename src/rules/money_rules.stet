// How prices, awards, returns and payments may change.
import server/saved_state { Tx }
import ../../share/warsaw
import ../rows/settlement { Standing }
import ../state { State }

// A price is entered only once its lot has been matched, and is cleared if that changes.
pub fn prices_stay_with_their_lot(before: State, after: State) -> Bool {
  after.complaints.all_changes(before.complaints, (_, old_complaint, new_complaint) => {
    (some(was), some(saved)) = (old_complaint, new_complaint) else return true
    if saved.lot_id != was.lot_id and saved.price is not none { return false }
    saved.price == was.price
      or (was.status is :checking and (saved.price is none or saved.lot_id is not none))
  })
}

// Two decisions in one change could each be given the same money, so the others have to hold just
// what they did.
pub fn awards_are_available(before: State, after: State) -> Bool {
  after.decisions.all_changes(before.decisions, (key, _, new_decision) => {
    made = new_decision else return true
    was = before.complaints.get(key.0) else return false
    is_alone = after.complaints.all_changes(before.complaints, (id, _, _) => id == key.0)
    made.price == was.price and match (made.outcome, made.remedy) {
      (:rejected, none) | (:upheld, some(:no_money)) => true
      (:upheld, some(:refund(award))) => is_alone and before.available_for(key.0, was) == award
      (:upheld, some(:reduction(award))) =>
        is_alone and before.available_for(key.0, was) is some(most) and award < most
      else => false
    }
  })
}

pub fn awards_follow_decisions(before: State, after: State, tx: Tx) -> Bool {
  after.complaints.all_changes(before.complaints, (id, old_complaint, new_complaint) => {
    (some(was), some(saved)) = (old_complaint, new_complaint) else return true
    standing = saved.settlement.standing
    if saved.decision_count != was.decision_count {
      remedy = after.decisions.get((id, saved.decision_count))?.remedy else return standing is none
      return standing == Standing { remedy, since: warsaw.day_of(tx.now) }
    }

    is_reopened = was.status.is_decided() and saved.status.is_open()
    if is_reopened { standing is none } else { standing == was.settlement.standing }
  })
}
