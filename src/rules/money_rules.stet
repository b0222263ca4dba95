// How awards, returns and payments may change.
import server/saved_state { Tx }
import ../../share/warsaw
import ../by_place
import ../roles { Role }
import ../rows/complaint { Complaint }
import ../rows/settlement { StandingAward }
import ../state { State }

// Two decisions in one change could each be given the same money, so the others have to hold just
// what they did.
pub fn awards_are_available(before: State, after: State) -> Bool {
  after.decisions.all_changes(before.decisions, (key, _, new_decision) => {
    made = new_decision else return true
    was = before.complaints.get(key.0) else return false
    is_alone = after.complaints.all_changes(before.complaints, (id, _, _) => id == key.0)
    made.price == was.price and match (made.outcome, made.remedy) {
      (:rejected, none) | (:upheld, some(:no_money)) => true
      (:upheld, some(:refund(award))) =>
        is_alone and by_place.available_for(before, key.0, was) == award
      (:upheld, some(:reduction(award))) =>
        is_alone and by_place.available_for(before, key.0, was) is some(most) and award < most
      else => false
    }
  })
}

pub fn awards_follow_decisions(before: State, after: State, tx: Tx) -> Bool {
  after.complaints.all_changes(before.complaints, (id, old_complaint, new_complaint) => {
    (some(was), some(saved)) = (old_complaint, new_complaint) else return true
    standing = saved.settlement.standing
    if saved.decision_count != was.decision_count {
      remedy = after.decisions.get((id, saved.decision_count))?.remedy else return standing is none
      return standing == StandingAward { remedy, since: warsaw.day_of(tx.now) }
    }

    is_reopened = was.status.is_decided() and saved.status.is_open()
    if is_reopened { standing is none } else { standing == was.settlement.standing }
  })
}

pub fn settlement_entries_are_kept(before: State, after: State) -> Bool {
  after.complaints.all_changes(before.complaints, (_, old_complaint, new_complaint) => {
    (some(was), some(saved)) = (old_complaint, new_complaint) else return true
    (earlier, entries) = (was.settlement.entries, saved.settlement.entries)
    earlier.size <= entries.size and every i in 0..earlier.size {
      entries[i].entry == earlier[i].entry
        and entries[i].entered == earlier[i].entered
        and (earlier[i].struck is none or entries[i].struck == earlier[i].struck)
    }
  })
}

// Each is judged by the complaint as it was, so a change can add only one.
pub fn settlement_entries_are_called_for(before: State, after: State, tx: Tx) -> Bool {
  after.complaints.all_changes(before.complaints, (_, old_complaint, new_complaint) => {
    (some(was), some(saved)) = (old_complaint, new_complaint) else return true
    count = was.settlement.entries.size
    added = saved.settlement.entries.get(count) else return true
    saved.settlement.entries.size == count + 1
      and was.status is :upheld
      and warsaw.day_of(was.filed_at) <= added.entry.day() <= warsaw.day_of(tx.now)
      and match added.entry {
        :returned(_) => was.settlement.awaits_lot()
        :paid(payment) => not was.settlement.awaits_lot()
          and payment.amount <= was.settlement.owed()
          and saved.settlement.paid() <= was.settlement.awarded()
      }
  })
}

pub fn settlement_strikes_are_allowed(before: State, after: State, tx: Tx) -> Bool {
  after.complaints.all_changes(before.complaints, (_, old_complaint, new_complaint) => {
    (some(was), some(saved)) = (old_complaint, new_complaint) else return true
    settlement_strikes_are_allowed_in(was, saved, tx)
  })
}

// The same for one complaint, which `history.save` asks of its callers.
pub fn settlement_strikes_are_allowed_in(was: Complaint, saved: Complaint, tx: Tx) -> Bool {
  (earlier, entries) = (was.settlement.entries, saved.settlement.entries)
  every i in 0..entries.size {
    entries[i].struck == earlier.get(i)?.struck
      or (tx.role >= Role.manager.rank()
        and i < earlier.size
        and not was.settlement.is_relied_on(i))
  }
}

// Otherwise what was paid for one lot would be taken from another's price.
pub fn settlement_entries_stay_with_their_lot(before: State, after: State) -> Bool {
  after.complaints.all_changes(before.complaints, (_, old_complaint, new_complaint) => {
    (some(was), some(saved)) = (old_complaint, new_complaint) else return true
    saved.lot_id == was.lot_id or not was.settlement.has_standing_entry()
  })
}
