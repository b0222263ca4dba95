// How complaints may change.
import server/saved_state { Tx }
import ../own_lots
import ../roles { Role }
import ../rows/complaint { Complaint, due_from }
import ../rows/settlement { Settlement }
import ../state { State }

pub fn in_buyers_words(before: State, after: State, tx: Tx) -> Bool {
  after.complaints.all_changes(before.complaints, (_, old_complaint, new_complaint) => {
    saved = new_complaint else return false
    was = old_complaint
      else return saved.buyer_id == tx.user_id and saved.filed_at == tx.now and is_untouched(saved)
    saved.buyer_id == was.buyer_id
      and saved.statement == was.statement
      and saved.filed_at == was.filed_at
  })
}

fn is_untouched(saved: Complaint) -> Bool {
  saved.status is :checking
    and saved.decision_count == 0
    and saved.lot_id is none
    and saved.bid is none
    and saved.price is none
    and saved.settlement == Settlement {}
}

pub fn buyer_only_withdraws(before: State, after: State, tx: Tx) -> Bool {
  after.complaints.all_changes(before.complaints, (_, old_complaint, new_complaint) => {
    (some(was), some(saved)) = (old_complaint, new_complaint) else return true
    if was.buyer_id == tx.user_id {
      was.status.is_open() and saved == Complaint { ..was, status: :withdrawn }
    } else {
      // A payment may turn out to have bounced after its complaint was withdrawn.
      tx.role >= Role.clerk.rank()
        and if was.status is :withdrawn {
          saved.differs_only_in_settlement_entries(was)
        } else {
          saved.status is not :withdrawn
        }
    }
  })
}

// Otherwise the desk could put off an answer without ever being overdue.
pub fn deadlines_stay(before: State, after: State, tx: Tx) -> Bool {
  after.complaints.all_changes(before.complaints, (_, old_complaint, new_complaint) => {
    saved = new_complaint else return true
    was = old_complaint else return saved.due == due_from(tx.now)
    is_reopened = was.status.is_decided() and saved.status.is_open()
    saved.due == if is_reopened { due_from(tx.now) } else { was.due }
  })
}

// That goes for the complaint as it was and as it's saved, so nobody matches one to their lot
// either. A decision changes its complaint, so this covers those too.
pub fn own_lots_are_left_alone(before: State, after: State, tx: Tx) -> Bool {
  after.complaints.all_changes(before.complaints, (_, old_complaint, new_complaint) => {
    may_touch(old_complaint, before, tx) and may_touch(new_complaint, before, tx)
  })
    and after.events.all_changes(before.events, (key, _, _) => {
      may_touch(before.complaints.get(key.0), before, tx)
    })
    and after.notes.all_changes(before.notes, (key, _, _) => {
      may_touch(before.complaints.get(key.0), before, tx)
    })
}

fn may_touch(complaint: Complaint?, before: State, tx: Tx) -> Bool {
  saved = complaint else return true
  saved.buyer_id == tx.user_id or not own_lots.is_about_lot_of(before, tx.user_id, saved)
}
