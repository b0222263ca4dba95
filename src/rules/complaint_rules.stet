// How complaints may change.
import server/saved_state { Tx }
import ../roles { Role }
import ../rows/complaint { Complaint, due_from }
import ../state { State }

pub fn in_buyers_words(before: State, after: State, tx: Tx) -> Bool {
  after.complaints.all_changes(before.complaints, (_, old_complaint, new_complaint) => {
    saved = new_complaint else return false
    was = old_complaint
      else return saved.buyer_id == tx.user_id and saved.filed_at == tx.now and is_untouched(saved)
    saved.buyer_id == was.buyer_id
      and saved.statement == was.statement
      and saved.filed_at == was.filed_at
  })
}

fn is_untouched(saved: Complaint) -> Bool {
  saved.status is :checking
    and saved.decision_count == 0
    and saved.lot_id is none
    and saved.bid is none
}

pub fn buyer_only_withdraws(before: State, after: State, tx: Tx) -> Bool {
  after.complaints.all_changes(before.complaints, (_, old_complaint, new_complaint) => {
    (some(was), some(saved)) = (old_complaint, new_complaint) else return true
    if was.buyer_id == tx.user_id {
      was.status.is_open() and saved == Complaint { ..was, status: :withdrawn }
    } else {
      tx.role >= Role.clerk.rank()
        and was.status is not :withdrawn
        and saved.status is not :withdrawn
    }
  })
}

// Otherwise the desk could put off an answer without ever being overdue.
pub fn deadlines_stay(before: State, after: State, tx: Tx) -> Bool {
  after.complaints.all_changes(before.complaints, (_, old_complaint, new_complaint) => {
    saved = new_complaint else return true
    was = old_complaint else return saved.due == due_from(tx.now)
    is_reopened = was.status.is_decided() and saved.status.is_open()
    saved.due == if is_reopened { due_from(tx.now) } else { was.due }
  })
}
