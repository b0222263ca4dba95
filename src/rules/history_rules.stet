// How a complaint's history may change.
import server/private_rows
import server/saved_state { Tx }
import ../roles { Role }
import ../rows/complaint { Complaint }
import ../rows/event { Happening }
import ../state { State }

pub fn changes_are_recorded(before: State, after: State) -> Bool {
  after.complaints.all_changes(before.complaints, (id, _, _) => {
    after.events.count_under(id) > before.events.count_under(id)
  })
}

pub fn history_only_grows(before: State, after: State) -> Bool {
  after.events.all_old_rows(before.events, _ => false)
}

// Who may read a line goes by its owner, so that has to be the complaint's buyer.
pub fn history_is_theirs(before: State, after: State, tx: Tx) -> Bool {
  after.events.all_changes(before.events, (key, _, new_event) => {
    added = new_event else return true
    after.complaints.get(key.0)?.buyer_id == added.owner
      and (added.owner == tx.user_id or tx.role >= Role.clerk.rank())
  })
}

// Each new line tells all that changed, and nothing that didn't. So one change takes a complaint
// only one step. This looks inside private rows, so main.stet lets nothing but `State.rules` call
// it.
pub fn history_says_what_changed(before: State, after: State) -> Bool {
  after.events.all_changes(before.events, (key, _, new_event) => {
    stored = new_event else return true
    line = stored.read(private_rows.read_as(stored.owner)) else return false
    saved = after.complaints.get(key.0) else return false
    was = before.complaints.get(key.0) else return line.happening is :filed
    describes(line.happening, was, saved, after)
  })
}

fn describes(line: Happening, was: Complaint, saved: Complaint, after: State) -> Bool {
  match line {
    :filed => false
    :withdrawn => was.status.is_open() and saved == Complaint { ..was, status: :withdrawn }
    :matched(heading) => saved.lot_id is some(lot_id)
      and was.lot_id != lot_id
      and after.lots.get(lot_id)?.entry.heading == heading
      and saved == Complaint { ..was, lot_id, bid: none }
    :bid_recorded(bid) => saved.bid?.bid == bid
      and saved.bid != was.bid
      and saved == Complaint { ..was, bid: saved.bid }
    :submitted => was.status is :checking
      and was.lot_id is not none
      and was.bid is not none
      and saved == Complaint { ..was, status: :ready }
    :untraced(_) => was.status is :checking
      and saved == Complaint { ..was, status: :ready, bid: none }
    :sent_back(_) => was.status is :ready and saved == Complaint { ..was, status: :checking }
    :decided(number, outcome) => was.status is :ready
      and saved == Complaint { ..was, status: outcome.status(), decision_count: number }
    :reopened(_) => was.status.is_decided()
      and saved == Complaint { ..was, status: :checking, due: saved.due }
    :wrote(_) | :attached(_, _) => saved == was
  }
}
