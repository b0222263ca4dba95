// One complaint, with all that its reader may see of it.
import time
import server/backend { Now, User }
import ../share/statement { Statement, Status }
import ./access { Action, Part }
import ./account
import ./state { State }

pub data CaseFile {
  key id: Text,
  buyer: Text,
  statement: Statement,
  status: Status,
  filed_at: Moment,
  due: time.Date,
  is_overdue: Bool,
  part: Part,
  allowed: List<Action>,
}

export query one(user: User, now: Now, db: State, id: Text) -> CaseFile {
  saved = access.complaint(db, user, id)
  part = access.part_of(user, saved)
  CaseFile {
    id,
    buyer: account.name_of(db, saved.buyer_id),
    statement: saved.statement,
    status: saved.status,
    filed_at: saved.filed_at,
    due: saved.due,
    is_overdue: saved.is_overdue(now),
    part,
    allowed: access.allowed(part, saved.status),
  }
}
