// Whatever is added bears the name of whoever made the change, and its time. The rules about what's
// never rewritten then keep that stamp as it is.
import server/private_rows
import server/saved_state { Tx }
import ../rows/complaint { Complaint }
import ../rows/lot { Lot }
import ../rows/stamp { Stamp }
import ../state { State }

// This doesn't call `Stamp.of`, as the code does, so that it would notice a slip in that.
fn is_true(stamp: Stamp, tx: Tx) -> Bool { stamp.by == tx.user_id and stamp.at == tx.now }

pub fn catalog_entries_are_stamped(before: State, after: State, tx: Tx) -> Bool {
  after.lots.all_changes(before.lots, (_, old_lot, new_lot) => {
    saved = new_lot else return true
    was = old_lot else return saved.earlier.is_empty() and is_true(saved.entered, tx)

    // Any other earlier entry would be one that nobody had entered.
    saved.earlier.size == was.earlier.size
      or (saved.earlier.size == was.earlier.size + 1 and is_true(saved.entered, tx))
  })
}

pub fn notices_are_stamped(before: State, after: State, tx: Tx) -> Bool {
  after.lots.all_changes(before.lots, (_, old_lot, new_lot) => {
    saved = new_lot else return true
    first_new = old_lot?.notices.size else 0
    every i in first_new..saved.notices.size { is_true(saved.notices[i].entered, tx) }
  })
}

pub fn notice_strikes_are_stamped(before: State, after: State, tx: Tx) -> Bool {
  after.lots.all_changes(before.lots, (_, old_lot, new_lot) => {
    saved = new_lot else return true
    every i in 0..saved.notices.size {
      saved.notices[i].struck is none
        or was_struck(old_lot, i)
        or (saved.notices[i].struck is some(strike) and is_true(strike.stamp, tx))
    }
  })
}

fn was_struck(old_lot: Lot?, position: Int) -> Bool {
  old_lot is some(was) and was.notices.get(position)?.struck is not none
}

pub fn decisions_are_stamped(before: State, after: State, tx: Tx) -> Bool {
  after.decisions.all_new_values(before.decisions, made => made.stamp, stamp => is_true(stamp, tx))
}

// Another rule says that a change adds only one return or payment, and that a new complaint has
// none.
pub fn settlement_entries_are_stamped(before: State, after: State, tx: Tx) -> Bool {
  after.complaints.all_changes(before.complaints, (_, old_complaint, new_complaint) => {
    (some(was), some(saved)) = (old_complaint, new_complaint) else return true
    added = saved.settlement.entries.get(was.settlement.entries.size) else return true
    is_true(added.entered, tx)
  })
}

pub fn settlement_strikes_are_stamped(before: State, after: State, tx: Tx) -> Bool {
  after.complaints.all_changes(before.complaints, (_, old_complaint, new_complaint) => {
    (some(was), some(saved)) = (old_complaint, new_complaint) else return true
    settlement_strikes_are_stamped_in(was, saved, tx)
  })
}

// The same for one complaint, which `history.save` asks of its callers.
pub fn settlement_strikes_are_stamped_in(was: Complaint, saved: Complaint, tx: Tx) -> Bool {
  (earlier, entries) = (was.settlement.entries, saved.settlement.entries)
  every i in 0..entries.size {
    entries[i].struck == earlier.get(i)?.struck
      or (entries[i].struck is some(strike) and is_true(strike.stamp, tx))
  }
}

// A stamp holds only an id, so a new name would be shown on all that its owner had signed. Someone
// who's only invited has signed nothing, and their name goes when the invitation is withdrawn.
pub fn names_are_kept(before: State, after: State, tx: Tx) -> Bool {
  after.names.all_changes(before.names, (member_id, _, new_name) => {
    member = tx.members.get(member_id) else return member_id == tx.user_id or new_name is none
    member_id == tx.user_id or member.invited
  })
}

// These two look inside private rows, so main.stet lets nothing but `State.rules` call them.

pub fn history_is_stamped(before: State, after: State, tx: Tx) -> Bool {
  after.events.all_changes(before.events, (_, _, new_event) => {
    stored = new_event else return true
    stored.read(private_rows.read_as(stored.owner)) is some(line) and is_true(line.stamp, tx)
  })
}

pub fn notes_are_stamped(before: State, after: State, tx: Tx) -> Bool {
  after.notes.all_changes(before.notes, (_, _, new_note) => {
    stored = new_note else return true
    stored.read(private_rows.read_as(stored.owner)) is some(added) and is_true(added.stamp, tx)
  })
}
