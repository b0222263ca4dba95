// How lots may change. Each function compares the start of a change with its end, and `State.rules`
// lists them.
import server/saved_state { Tx }
import ../roles { Role }
import ../state { State }

pub fn only_staff_alter(before: State, after: State, tx: Tx) -> Bool {
  after.lots.all_changes(before.lots, (id, _, _) => {
    tx.role >= Role.clerk.rank() and not before.has_stake(tx.user_id, id)
  })
}

pub fn nothing_vanishes(before: State, after: State) -> Bool {
  after.lots.all_changes(before.lots, (_, old_lot, new_lot) => {
    was = old_lot else return true
    new_lot is some(saved) and saved.keeps_notices_of(was) and saved.keeps_entries_of(was)
  })
}

pub fn notices_are_past(before: State, after: State, tx: Tx) -> Bool {
  after.lots.all_changes(before.lots, (_, old_lot, new_lot) => {
    saved = new_lot else return true
    first_new = old_lot?.notices.size else 0
    every i in first_new..saved.notices.size { saved.notices[i].notice.at <= tx.now }
  })
}

pub fn bids_are_past(before: State, after: State, tx: Tx) -> Bool {
  after.complaints.all_new_values(
    before.complaints,
    saved => saved.bid,
    recorded => { (recorded?.bid.at else tx.now) <= tx.now },
  )
}
