// Proves that no query gives away a private note, and that asking about someone else's complaint
// gives nothing away. Nothing calls this code, but main.stet imports it, so `stet prove` proves it.
import server/backend { Now, Staff, Tx, User }
import server/backend_uploads { SavedFile }
import server/private_rows { Private }
import server/store
import ./access { Action }
import ./account { Me }
import ./case_file { CaseFile }
import ./complaints { ListedComplaint }
import ./decisions { ShownDecision }
import ./history { ShownEvent }
import ./lots { ListedLot, ShownLot }
import ./notes { ShownNote }
import ./other_complaints { Cards }
import ./own_lots
import ./roles { Role }
import ./rows/note { Note }
import ./state { State }

// Every query that takes the State, and the download of a file. Add a case for each new one.
pub type Question =
  | me
  | complaints
  | case_file(id: Text)
  | other_complaints(id: Text)
  | decisions(id: Text)
  | history(id: Text)
  | notes(id: Text)
  | file(id: Text, event_id: Text)
  | lots
  | lot(id: Text)

type Reply =
  | me(Me)
  | complaints(List<ListedComplaint>)
  | case_file(CaseFile)
  | other_complaints(Cards)
  | decisions(List<ShownDecision>)
  | history(List<ShownEvent>)
  | notes(List<ShownNote>)
  | file(SavedFile)
  | lots(List<ListedLot>)
  | lot(ShownLot)

fn reply_to(question: Question, db: State, user: User, staff: Staff, now: Now) -> Reply {
  match question {
    :me => :me(account.me(user, db))
    :complaints => :complaints(complaints.list(user, now, db))
    :case_file(id) => :case_file(case_file.one(user, now, db, id))
    :other_complaints(id) => :other_complaints(other_complaints.of(user, db, id))
    :decisions(id) => :decisions(decisions.of(user, db, id))
    :history(id) => :history(history.of(user, db, id))
    :notes(id) => :notes(notes.of(user, db, id))
    :file(id, event_id) => :file(access.file(db, user, id, event_id))
    :lots => :lots(lots.list(staff, db))
    :lot(id) => :lot(lots.one(staff, db, id))
  }
}

// A refusal can give a secret away too, so it's compared like any reply.
type Answer<T, E> = replied(T) | refused(E)

fn answer<T, E>(ask: fn() -> T fails E) -> Answer<T, E> {
  :replied(ask() catch refusal { return :refused(refusal) })
}

// Replacing all the notes makes no difference to any answer, unless a manager asks for the notes on
// a complaint that's neither their own nor about their own lot.
pub fn notes_change_no_answer(
  edit db: State,
  user: User,
  staff: Staff,
  now: Now,
  question: Question,
  take other_notes: store.Table<(Text, Text), Private<Note>>,
) -> ProofOnly<Bool> fails nothing {
  claim result

  if question is :notes(id)
      and user.role >= Role.manager.rank()
      and db.complaints.get(id) is some(about)
      and about.buyer_id != user.id
      and not own_lots.is_about_lot_of(db, user.id, about) {
    return proof_only(true)
  }

  before = answer(() => reply_to(question, db, user, staff, now))
  db.notes = other_notes
  after = answer(() => reply_to(question, db, user, staff, now))
  proof_only(identical(before, after))
}

// A buyer who asks about someone else's complaint gets the answer that an empty server would give.
pub fn stranger_learns_nothing_by_asking(
  db: State,
  user: User,
  staff: Staff,
  now: Now,
  question: Question,
) -> ProofOnly<Bool> fails nothing {
  claim result

  // A line's owner is its complaint's buyer, by a rule of the store.
  owner = match question {
    :case_file(id) | :other_complaints(id) | :decisions(id) | :history(id) | :notes(id) =>
      db.complaints.get(id)?.buyer_id
    :file(id, event_id) => db.events.get((id, event_id))?.owner
    :me | :complaints | :lots | :lot(_) => return proof_only(true)
  }

  if owner == user.id or user.role >= Role.clerk.rank() { return proof_only(true) }

  here = answer(() => reply_to(question, db, user, staff, now))
  if_empty = answer(() => reply_to(question, State {}, user, staff, now))

  // Both are refusals, and the prover compares those one kind of question at a time.
  prove here is :refused(_)
  prove if question is :case_file(_) { identical(here, if_empty) }
  prove if question is :other_complaints(_) { identical(here, if_empty) }
  prove if question is :decisions(_) { identical(here, if_empty) }
  prove if question is :history(_) { identical(here, if_empty) }
  prove if question is :notes(_) { identical(here, if_empty) }
  proof_only(identical(here, if_empty))
}

// The same goes for the check that every change to a complaint begins with.
pub fn stranger_learns_nothing_by_trying(
  db: State,
  tx: Tx,
  action: Action,
  id: Text,
) -> ProofOnly<Bool> fails nothing {
  claim result

  if db.complaints.get(id)?.buyer_id == tx.user_id or tx.role >= Role.clerk.rank() {
    return proof_only(true)
  }

  here = answer(() => access.complaint_to(action, db, tx, id))
  if_empty = answer(() => access.complaint_to(action, State {}, tx, id))
  proof_only(identical(here, if_empty))
}
