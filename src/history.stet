// A complaint's history.
import server/backend { Tx, User }
import server/backend_uploads { SavedFile }
import server/private_rows { Private }
import ./access
import ./news_mail
import ./rows/complaint { Complaint }
import ./rows/event { Event, Happening }
import ./rows/stamp { Stamp }
import ./rules/history_rules
import ./rules/money_rules
import ./rules/stamp_rules
import ./signatures { Signature, signature }
import ./state { State }

// Saves a complaint, with the line of history that says what has happened to it.
pub fn save(edit db: State, edit tx: Tx, id: Str, saved: Complaint, happening: Happening) {
  // These split the proof of the store's rule in two, and point at a caller who gives the wrong
  // line.
  proved require db.complaints.row(id) is some(was)
    and history_rules.describes(happening, was, saved, db)
  claim history_rules.history_says_what_changed(old db, db)

  // These do the same for the two rules about striking out a return or a payment.
  proved require db.complaints.row(id) is some(unsaved)
    and stamp_rules.settlement_strikes_are_stamped_in(unsaved, saved, tx)
    and money_rules.settlement_strikes_are_allowed_in(unsaved, saved, tx)
  claim stamp_rules.settlement_strikes_are_stamped(old db, db, tx)
  claim money_rules.settlement_strikes_are_allowed(old db, db, tx)

  // These say all that it does, so that the other rules are proved without looking inside it.
  claim db.complaints.row(id) == saved and db.complaints.differs_only_at(old db.complaints, id)
  claim any line_id: Text {
    (old db).events.row((id, line_id)) is none
      and db.events.row((id, line_id))?.owner == saved.buyer_id
      and db.events.differs_only_at(old db.events, (id, line_id))
  }

  claim db.events.count_under(id) > (old db).events.count_under(id)
  claim stamp_rules.history_is_stamped(old db, db, tx)
  claim tx.user_id == old tx.user_id and tx.role == old tx.role and tx.now == old tx.now

  db.complaints.put(id, saved)
  add(edit db, edit tx, id, saved, happening)
}

pub fn add(
  edit db: State,
  edit tx: Tx,
  id: Str,
  about: Complaint,
  happening: Happening,
  file: SavedFile? = none,
) {
  added = Event { stamp: Stamp.of(tx), happening, file }
  db.events.insert((id, tx.new_id()), Private(about.buyer_id, added))
  if happening.is_news() and tx.user_id != about.buyer_id {
    news_mail.queue(edit tx, about.buyer_id, id)
  }
}

pub data ShownEvent {
  key id: Text,
  by: Signature,
  is_buyers: Bool,
  is_for_staff: Bool,
  happening: Happening,
}

export query of(user: User, db: State, id: Text) -> List<ShownEvent> {
  buyer_id = access.complaint(db, user, id).buyer_id
  access.events(db, user, id).map(((event_id, saved)) => ShownEvent {
    id: event_id,
    by: signature(db, saved.stamp),
    is_buyers: saved.stamp.by == buyer_id,
    is_for_staff: saved.happening.is_for_staff(),
    happening: saved.happening,
  })
}
