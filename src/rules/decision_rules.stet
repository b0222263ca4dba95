// How decisions and private notes may be made.
import server/saved_state { Tx }
import ../matched_lot
import ../roles { Role }
import ../state { State }

fn is_manager(tx: Tx) -> Bool { tx.role >= Role.manager.rank() }

// A complaint that's saved as decided has a new decision, with that outcome, unless it's only being
// settled. Any other keeps its count of decisions, and one that's reopened goes back to the clerks.
pub fn status_follows_decisions(before: State, after: State, tx: Tx) -> Bool {
  after.complaints.all_changes(before.complaints, (id, old_complaint, new_complaint) => {
    (some(was), some(saved)) = (old_complaint, new_complaint) else return true
    if saved.differs_only_in_settlement_entries(was) { return true }
    if not saved.status.is_decided() {
      return saved.decision_count == was.decision_count
        and (not was.status.is_decided() or (is_manager(tx) and saved.status is :checking))
    }

    key = (Text(id), saved.decision_count)
    not before.decisions.has(key) and after.decisions.get(key)?.outcome.status() == saved.status
  })
}

pub fn only_managers_decide(before: State, after: State, tx: Tx) -> Bool {
  after.decisions.all_changes(before.decisions, (key, _, _) => {
    is_manager(tx) and before.complaints.get(key.0) is some(was) and was.buyer_id != tx.user_id
  })
}

// A new decision also takes the next number, so the complaint's count always leads to its latest.
pub fn decisions_close_complaints(before: State, after: State) -> Bool {
  after.decisions.all_changes(before.decisions, (key, old_decision, new_decision) => {
    (none, some(made)) = (old_decision, new_decision) else return true
    was = before.complaints.get(key.0) else return false
    saved = after.complaints.get(key.0) else return false
    was.status is :ready
      and saved.status == made.outcome.status()
      and key.1 == was.decision_count + 1
      and saved.decision_count == key.1
  })
}

pub fn decisions_are_kept(before: State, after: State) -> Bool {
  after.decisions.all_old_rows(before.decisions, _ => false)
}

pub fn based_on_the_timeline(before: State, after: State) -> Bool {
  after.decisions.all_changes(before.decisions, (key, _, new_decision) => {
    made = new_decision else return true
    before.complaints.get(key.0) is some(was)
      and matched_lot.evidence_for(before, was) == made.evidence
  })
}

// A note is hidden from its owner, so that has to be the complaint's buyer.
pub fn only_managers_add_notes(before: State, after: State, tx: Tx) -> Bool {
  after.notes.all_changes(before.notes, (key, old_note, new_note) => {
    (none, some(added)) = (old_note, new_note) else return false
    is_manager(tx)
      and added.owner != tx.user_id
      and after.complaints.get(key.0)?.buyer_id == added.owner
  })
}
