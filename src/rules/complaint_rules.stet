// How complaints and their histories may change.
import server/saved_state { Tx }
import ../roles { Role }
import ../rows/complaint { Complaint }
import ../state { State }

pub fn in_buyers_words(before: State, after: State, tx: Tx) -> Bool {
  after.complaints.all_changes(before.complaints, (_, old_complaint, new_complaint) => {
    saved = new_complaint else return false
    was = old_complaint
      else return saved.buyer_id == tx.user_id and saved.filed_at == tx.now and is_untouched(saved)
    saved.buyer_id == was.buyer_id
      and saved.statement == was.statement
      and saved.filed_at == was.filed_at
  })
}

fn is_untouched(saved: Complaint) -> Bool {
  saved.status is :checking and saved.decision_count == 0 and saved.lot_id is none and saved.bid is none
}

pub fn buyer_only_withdraws(before: State, after: State, tx: Tx) -> Bool {
  after.complaints.all_changes(before.complaints, (_, old_complaint, new_complaint) => {
    (some(was), some(saved)) = (old_complaint, new_complaint) else return true
    if was.buyer_id == tx.user_id {
      was.status.is_open() and saved == Complaint { ..was, status: :withdrawn }
    } else {
      tx.role >= Role.clerk.rank()
        and was.status is not :withdrawn
        and saved.status is not :withdrawn
    }
  })
}

pub fn changes_are_recorded(before: State, after: State) -> Bool {
  after.complaints.all_changes(before.complaints, (id, _, _) => {
    after.events.count_under(id) > before.events.count_under(id)
  })
}

pub fn history_only_grows(before: State, after: State) -> Bool {
  after.events.all_old_rows(before.events, _ => false)
}

// Who may read a line goes by its owner, so that has to be the complaint's buyer.
pub fn history_is_theirs(before: State, after: State, tx: Tx) -> Bool {
  after.events.all_changes(before.events, (key, _, new_event) => {
    added = new_event else return true
    after.complaints.get(key.0)?.buyer_id == added.owner
      and (added.owner == tx.user_id or tx.role >= Role.clerk.rank())
  })
}
