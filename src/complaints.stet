// Making a complaint, withdrawing it, and listing those that someone may see.
import calls
import fields
import time
import server/backend { Now, Tx, User }
import ../share/catalog { Heading }
import ../share/statement { Statement, Status }
import ../share/warsaw
import ./access
import ./account
import ./history
import ./matched_lot
import ./messages
import ./roles { Role }
import ./rows/complaint { Complaint, due_from }
import ./settling { Balance }
import ./state { State }

// Returns the new complaint's id.
export mutation file(user: User, edit db: State, edit tx: Tx, statement: Statement) -> Text {
  access.check_may_complain(user)
  if statement.found.details().is_empty() {
    fail calls.invalid("Say what you found, for at least one of the four details.")
  }

  if statement.lot.held_on > warsaw.day_of(tx.now) {
    fail calls.invalid("That sale hasn't been held yet. Check its day.")
  }

  check_has_room(db, user, tx.now)
  id = tx.new_id()
  filed = Complaint { buyer_id: tx.user_id, statement, filed_at: tx.now, due: due_from(tx.now) }
  db.complaints.insert(id, filed)
  history.add(edit db, edit tx, id, filed, :filed)
  id
}

// Anyone can join, so these keep one stranger from burying the desk or filling the server. The
// second counts withdrawn complaints too, and has room to make each open one a second time.
const max_open_per_buyer = 20
const max_undecided_per_buyer = 40
const days_counted = 30

fn check_has_room(db: State, user: User, now: Moment) {
  own = access.complaints(db, user)
  if own.count(((_, it)) => it.status.is_open()) >= max_open_per_buyer {
    fail calls.invalid(
      "You have {max_open_per_buyer} open complaints. Please wait for an answer to one of them."
    )
  }

  since = now - 24h * days_counted
  undecided = own.count(((_, it)) => it.filed_at > since and not it.status.is_decided())
  if undecided >= max_undecided_per_buyer {
    fail calls.invalid(
      "You have made {max_undecided_per_buyer} complaints in the last {days_counted} days that are open or withdrawn. Please call us."
    )
  }
}

export mutation withdraw(edit db: State, edit tx: Tx, id: Text) {
  var saved = access.complaint_to(:withdraw, db, tx, id)
  saved.status = :withdrawn
  history.save(edit db, edit tx, id, saved, :withdrawn)
}

pub data ListedComplaint {
  key id: Text,
  lot: Heading,
  lot_id: Text?,
  buyer: Text,
  disputed: Text,
  status: Status,
  filed_at: Moment,
  due: time.Date,
  is_overdue: Bool,
  has_drifted: Bool,
  awaits_reply: Bool,
  balance: Balance,
}

pub ListedComplaint is fields.Fields

// Gives the newest first.
export query list(user: User, now: Now, db: State) -> List<ListedComplaint> {
  // A buyer is listed only their own, and isn't told that the timeline has changed since a
  // decision.
  claim if succeeds and user.role < Role.clerk.rank() {
    every listed in result {
      db.complaints.row(listed.id)?.buyer_id == user.id and not listed.has_drifted
    }
  }

  // No complaint is lost to its buyer, or to the desk.
  claim every id: Text {
    if succeeds
        and db.complaints.row(id) is some(row)
        and (row.buyer_id == user.id or user.role >= Role.clerk.rank()) {
      any listed in result { listed.id == id }
    }
  }

  access.complaints(db, user).reversed().map(((id, saved)) => ListedComplaint {
    id,
    lot: matched_lot.heading_for(db, saved),
    lot_id: saved.lot_id,
    buyer: account.name_of(db, saved.buyer_id),
    disputed: saved.statement.disputed(),
    status: saved.status,
    filed_at: saved.filed_at,
    due: saved.due,
    is_overdue: saved.is_overdue(now),
    awaits_reply: messages.awaits_reply(db, user, id, saved),
    has_drifted: has_drifted(db, id, saved),
    balance: settling.balance_of(saved, now),
  })
}

// Whether the timeline now gives another wording than the one that the complaint was decided on.
fn has_drifted(db: State, id: Str, saved: Complaint) -> Bool {
  saved.status.is_decided()
    and matched_lot.evidence_for(db, saved) is some(today)
    and db.decisions.get((id, saved.decision_count)) is some(latest)
    and latest.evidence?.told != today.told
}
