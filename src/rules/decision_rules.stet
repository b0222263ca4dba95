// How decisions and private notes may be made.
import server/saved_state { Tx }
import ../roles { Role }
import ../state { State }

fn is_manager(tx: Tx) -> Bool { tx.role >= Role.manager.rank() }

// A complaint that's saved as decided has a new decision, with that outcome.
pub fn status_follows_decisions(before: State, after: State, tx: Tx) -> Bool {
  after.complaints.all_changes(before.complaints, (id, old_complaint, new_complaint) => {
    (some(was), some(saved)) = (old_complaint, new_complaint) else return true
    if not saved.status.is_decided() { return is_manager(tx) or not was.status.is_decided() }

    key = (Text(id), saved.decision_count)
    not before.decisions.has(key) and after.decisions.get(key)?.outcome.status() == saved.status
  })
}

pub fn only_managers_decide(before: State, after: State, tx: Tx) -> Bool {
  after.decisions.all_changes(before.decisions, (key, _, _) => {
    is_manager(tx) and before.complaints.get(key.0) is some(was) and was.buyer_id != tx.user_id
  })
}

pub fn decisions_are_kept(before: State, after: State) -> Bool {
  after.decisions.all_old_rows(before.decisions, _ => false)
}

pub fn based_on_the_timeline(before: State, after: State) -> Bool {
  after.decisions.all_changes(before.decisions, (key, _, new_decision) => {
    made = new_decision else return true
    before.complaints.get(key.0) is some(was) and before.evidence_for(was) == made.evidence
  })
}

// A note is hidden from its owner, so that has to be the complaint's buyer.
pub fn only_managers_add_notes(before: State, after: State, tx: Tx) -> Bool {
  after.notes.all_changes(before.notes, (key, old_note, new_note) => {
    (none, some(added)) = (old_note, new_note) else return false
    is_manager(tx)
      and added.owner != tx.user_id
      and after.complaints.get(key.0)?.buyer_id == added.owner
  })
}
