// Who may see and do what. Queries and mutations get their rows from these functions, and don't
// test the user themselves.
import calls
import server/backend { Staff, Tx, User }
import server/backend_uploads { SavedFile }
import server/private_rows { Private }
import ../share/catalog { Heading }
import ../share/statement { Status }
import ./by_place
import ./own_lots
import ./roles { Role }
import ./rows/complaint { Complaint }
import ./rows/decision { Decision }
import ./rows/event { Event }
import ./rows/lot { Lot }
import ./rows/note { Note }
import ./state { State }

pub fn is_staff(user: User) -> Bool { user.role >= Role.clerk.rank() }

// ## Lots

pub fn lots(db: State, _staff: Staff) -> List<(Text, Lot)> { db.lots.all().to_list() }

pub fn lot(db: State, _staff: Staff, id: Str) -> Lot {
  db.lots.get(id) else fail calls.not_found("There's no such lot on file.")
}

// Someone may have complained as a buyer, and joined the staff since.
pub fn check_is_not_own_lot(db: State, tx: Tx, lot_id: Str, heading: Heading) {
  if own_lots.may_be_matched_to_place(db, tx.user_id, lot_id)
      or own_lots.has_named_day_and_number(db, tx.user_id, heading) {
    fail calls.forbidden(
      "You have a complaint of your own that may be about this lot, so ask a colleague."
    )
  }
}

pub fn lot_to_change(db: State, staff: Staff, tx: Tx, id: Str) -> Lot {
  claim succeeds
    == (db.lots.row(id) is some(row)
      and not own_lots.may_be_matched_to_place(db, tx.user_id, id)
      and not own_lots.has_named_day_and_number(db, tx.user_id, row.entry.heading))
  claim if succeeds { db.lots.row(id) == result }

  saved = lot(db, staff, id)
  check_is_not_own_lot(db, tx, id, saved.entry.heading)
  saved
}

// ## Complaints

// The part that someone plays in one complaint. An onlooker is on the staff, but has complained of
// its lot themselves.
pub type Part = buyer | onlooker | clerk | manager

fn part_in(db: State, saved: Complaint, user_id: Str, rank: Int) -> Part? {
  spec is_theirs = saved.buyer_id == user_id
  spec is_their_lot = own_lots.is_about_lot_of(db, user_id, saved)

  // In their own complaint, everyone is only a buyer, whatever their role is by now.
  claim (result is some(:buyer)) == is_theirs
  claim (result is none) == (not is_theirs and rank < Role.clerk.rank())
  claim (result is some(:onlooker))
    == (not is_theirs and rank >= Role.clerk.rank() and is_their_lot)
  claim (result is some(:manager))
    == (not is_theirs and rank >= Role.manager.rank() and not is_their_lot)

  if saved.buyer_id == user_id { return :buyer }
  if rank < Role.clerk.rank() { return none }
  if own_lots.is_about_lot_of(db, user_id, saved) { return :onlooker }
  if rank >= Role.manager.rank() { :manager } else { :clerk }
}

// A stranger gets the same answer as for an id that doesn't exist.
fn no_complaint() -> calls.CallError { calls.not_found("There's no such complaint.") }

pub fn part_of(db: State, user: User, saved: Complaint) -> Part {
  part_in(db, saved, user.id, user.role) else fail no_complaint()
}

// To prepare a complaint is to match its lot, enter its bid or its price, or send it to a manager.
pub type Action = write | withdraw | prepare | send_back | decide | reopen | note | settle | strike

// The first row that matches wins.
table part_refusal(part: Part, action: Action) -> Str? {
  :onlooker | _                                 => "You have a complaint of your own about this lot, so ask a colleague."
  _         | :write                            => none
  :buyer    | :withdraw                         => none
  :buyer    | _                                 => "You can't do that to your own complaint."
  _         | :withdraw                         => "Only its buyer can withdraw a complaint."
  _         | :prepare or :send_back or :settle => none
  :manager  | _                                 => none
  :clerk    | _                                 => "Only a manager can do that."
}

table status_refusal(status: Status, action: Action) -> Str? {
  _                    | :write or :note or :strike => none
  :withdrawn           | _                          => "This complaint has been withdrawn."
  :upheld              | :settle                    => none
  _                    | :settle                    => "This complaint has no standing award."
  :upheld or :rejected | :reopen                    => none
  :upheld or :rejected | _                          => "This complaint has already been decided."
  :ready               | :prepare                   => "This complaint is with a manager. To change it, send it back first."
  _                    | :reopen                    => "This complaint is already open."
  :checking            | :send_back or :decide      => "This complaint is with the clerks."
  _                    | _                          => none
}

// NOTES.md's table, read by action. The claims below hold the two tables above to it.
spec fn may_do(action: Action, part: Part, status: Status) -> Bool {
  match action {
    :write => part is not :onlooker
    :withdraw => part is :buyer and status is :checking | :ready
    :prepare => part is :clerk | :manager and status is :checking
    :send_back => part is :clerk | :manager and status is :ready
    :decide => part is :manager and status is :ready
    :reopen => part is :manager and status is :upheld | :rejected
    :note | :strike => part is :manager
    :settle => part is :clerk | :manager and status is :upheld
  }
}

// The page offers just these.
pub fn allowed(part: Part, status: Status) -> List<Action> {
  claim every action: Action { result.has(action) == may_do(action, part, status) }

  Action.all.filter(
    action => part_refusal(part, action) is none and status_refusal(status, action) is none
  )
}

pub fn check_may_complain(user: User) {
  if is_staff(user) {
    fail calls.forbidden("A member of staff can't complain from their staff account.")
  }
}

spec fn may_see(user: User, saved: Complaint) -> Bool {
  saved.buyer_id == user.id or user.role >= Role.clerk.rank()
}

spec fn is_shown_as(shown: Complaint, user: User, saved: Complaint) -> Bool {
  if saved.buyer_id == user.id and saved.status is :checking | :upheld | :rejected | :withdrawn {
    shown == Complaint { ..saved, lot_id: none, bid: none, price: none }
  } else {
    shown == saved
  }
}

// Leaves out what the user may not see. A buyer is shown the lot, the bid and the price only once
// the clerks have vouched for them, since half a timeline would mislead.
fn as_shown_to(user: User, take saved: Complaint) -> Complaint {
  claim is_shown_as(result, user, old saved)

  if saved.buyer_id != user.id or saved.status is :ready { return saved }
  Complaint { ..saved, lot_id: none, bid: none, price: none }
}

pub fn complaint(db: State, user: User, id: Str) -> Complaint {
  claim if succeeds { result.buyer_id == user.id or user.role >= Role.clerk.rank() }
  claim succeeds == (db.complaints.row(id) is some(row) and may_see(user, row))
  claim if succeeds {
    db.complaints.row(id) is some(row) and is_shown_as(result, user, row)
  }

  saved = db.complaints.get(id) else fail no_complaint()
  _ = part_of(db, user, saved)
  as_shown_to(user, saved)
}

// Returns the complaint if whoever is making this change may do `action` to it now.
pub fn complaint_to(action: Action, db: State, tx: Tx, id: Str) -> Complaint {
  // The store's rules would hold if everything were refused, so this says just when it isn't.
  claim succeeds
    == (db.complaints.row(id) is some(row)
      and part_in(db, row, tx.user_id, tx.role) is some(theirs)
      and may_do(action, theirs, row.status))
  claim if succeeds { db.complaints.row(id) == result }

  saved = db.complaints.get(id) else fail no_complaint()
  part = part_in(db, saved, tx.user_id, tx.role) else fail no_complaint()
  if part_refusal(part, action) is some(reason) { fail calls.forbidden(reason) }
  if status_refusal(saved.status, action) is some(reason) { fail calls.invalid(reason) }
  saved
}

// `matched` is another buyer's complaint, as it would be once it was matched.
pub fn check_may_match(db: State, tx: Tx, matched: Complaint) {
  claim succeeds == not own_lots.is_about_lot_of(db, tx.user_id, matched)

  if own_lots.is_about_lot_of(db, tx.user_id, matched) {
    fail calls.forbidden("You have a complaint of your own about that lot, so ask a colleague.")
  }
}

// Gives the oldest first.
pub fn complaints(db: State, user: User) -> List<(Text, Complaint)> {
  claim every (id, shown) in result {
    db.complaints.row(id) is some(row) and may_see(user, row) and is_shown_as(shown, user, row)
  }

  claim every id: Text {
    if db.complaints.row(id) is some(row) and may_see(user, row) {
      any listed in result { listed.0 == id }
    }
  }

  rows = if is_staff(user) {
    db.complaints.all().to_list()
  } else {
    db.complaints.all_with_key(it => it.buyer, user.id).to_list()
  }

  rows.map(((id, saved)) => (id, as_shown_to(user, saved)))
}

// Gives the oldest first, each with its number.
pub fn decisions(db: State, user: User, complaint_id: Str) -> List<(Int, Decision)> {
  claim succeeds == (db.complaints.row(complaint_id) is some(row) and may_see(user, row))
  claim if succeeds {
    every (number, shown) in result { db.decisions.row((complaint_id, number)) == shown }
  }

  claim if succeeds {
    every number: Int {
      if db.decisions.row((complaint_id, number)) is not none {
        any listed in result { listed.0 == number }
      }
    }
  }

  _ = complaint(db, user, complaint_id)
  db.decisions.all().under(complaint_id).to_list().map(((key, saved)) => (key.1, saved))
}

// ## A lot's other complaints

// Whether its buyer has been shown the lot that it's matched to now. The clerks may still be
// choosing one, but can't once a payment or a return stands.
fn is_match_known(saved: Complaint) -> Bool {
  saved.status is :ready | :upheld | :rejected or saved.settlement.has_standing_entry()
}

// Whether the buyer of `saved` may be told that `other` is about the same lot.
pub fn is_for_buyer(saved: Complaint, other: Complaint) -> Bool {
  other.buyer_id == saved.buyer_id and is_match_known(saved) and is_match_known(other)
}

// Whether NOTES.md has `other_id` on this reader's card for `id`.
pub spec fn is_listed(db: State, reader_id: Str, id: Str, other_id: Str) -> Bool {
  (some(saved), some(other)) =
    (db.complaints.row(id), db.complaints.row(other_id)) else return false
  other_id != id
    and by_place.have_same_lot(db, saved, other)
    and (saved.buyer_id != reader_id or other.buyer_id == reader_id)
    and every it in [saved, other] {
      it.buyer_id != reader_id
        or it.status is not :checking | :withdrawn
        or any entry in it.settlement.entries { entry.struck is none }
    }
}

// Those of the lot's other complaints that this reader may be told of, oldest first.
pub fn complaints_on_card(db: State, user: User, id: Str) -> List<(Text, Complaint)> {
  claim succeeds == (db.complaints.row(id) is some(row) and may_see(user, row))
  claim if succeeds { result.all_distinct(it => it.0) }
  claim if succeeds {
    every (other_id, other) in result {
      db.complaints.row(other_id) == other and is_listed(db, user.id, id, other_id)
    }
  }

  claim every other_id: Text {
    if succeeds
        and db.complaints.row(other_id) is some(other)
        and is_listed(db, user.id, id, other_id) {
      result.has((other_id, other))
    }
  }

  saved = db.complaints.get(id) else fail no_complaint()
  is_buyer = part_of(db, user, saved) is :buyer
  by_place.other_complaints(db, id, saved).filter(((_, other)) => {
    if is_buyer { return is_for_buyer(saved, other) }

    // One of the others may be a hired buyer's own.
    other.buyer_id != user.id or is_match_known(other)
  })
}

// ## History

// An event's owner is the complaint's buyer.
pub fn open_event(user: User, stored: Private<Event>) -> Event? {
  claim if result is not none { stored.owner == user.id or user.role >= Role.clerk.rank() }

  // This lists what a buyer may read, so a new kind of line has to be hidden or added here.
  claim if result is some(shown) and stored.owner == user.id {
    shown.happening is :filed | :withdrawn | :submitted | :untraced(_) | :decided(_, _)
      or shown.happening is :reopened(_) | :wrote(_) | :attached(_, _)
      or shown.happening is :settled(_) | :struck(_, _, _)
  }

  if stored.owner != user.id and not is_staff(user) { return none }
  saved = try stored.read(private_rows.read_as(stored.owner))
  if stored.owner == user.id and saved.happening.is_for_staff() { none } else { saved }
}

// Gives the oldest first, each with its id.
pub fn events(db: State, user: User, complaint_id: Str) -> List<(Text, Event)> {
  claim every id: Text {
    if db.events.row((complaint_id, id)) is some(stored)
        and open_event(user, stored) is some(line) {
      result.has((id, line))
    }
  }

  db.events.all()
    .under(complaint_id)
    .to_list()
    .filter_map(((key, stored)) => { (key.1, try open_event(user, stored)) })
}

pub fn file(db: State, user: User, complaint_id: Str, event_id: Str) -> SavedFile {
  claim if succeeds {
    db.events.row((complaint_id, event_id)) is some(row)
      and (row.owner == user.id or user.role >= Role.clerk.rank())
  }

  missing = calls.not_found("There's no such file.")
  stored = db.events.get((complaint_id, event_id)) else fail missing
  open_event(user, stored)?.file else fail missing
}

// ## Private notes

// A note's owner is the buyer whom it's about, who is the last person that may read it.
pub fn open_note(user: User, stored: Private<Note>) -> Note? {
  claim if result is not none { user.role >= Role.manager.rank() and stored.owner != user.id }

  if user.role < Role.manager.rank() or stored.owner == user.id { return none }
  stored.read(private_rows.read_as(stored.owner))
}

// Gives the oldest first.
pub fn notes(db: State, user: User, complaint_id: Str) -> List<Note> {
  if part_of(db, user, complaint(db, user, complaint_id)) is not :manager {
    fail calls.forbidden("Only the managers who handle a complaint read its private notes.")
  }

  db.notes.all().under(complaint_id).values().filter_map(stored => open_note(user, stored))
}

// ## Accounts

// Who outranks whom is left to server/members.
pub fn check_may_disable(db: State, tx: Tx, user_id: Str) {
  if tx.role >= Role.manager.rank() { return }
  if db.complaints
      .all_with_key(it => it.buyer, user_id)
      .to_list()
      .any(((_, own)) => own.status.is_open()) {
    fail calls.forbidden("They have an open complaint, so only a manager can disable them.")
  }
}
