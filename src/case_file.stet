// One complaint, with all that its reader may see of it.
import time
import server/backend { Now, User }
import ../share/catalog { Heading }
import ../share/statement { Statement }
import ./access { Action, Part }
import ./account
import ./casework { TypedBid }
import ./docket { Docket }
import ./matched_lot
import ./remedies { Offer }
import ./roles { Role }
import ./settling { Balance, ShownSettlementEntry }
import ./state { State }

pub data CaseFile {
  docket: Docket,
  lot: Heading,
  bid: TypedBid?,
  buyer_id: Text,
  buyer: Text,
  statement: Statement,
  filed_at: Moment,
  due: time.Date,
  is_overdue: Bool,
  part: Part,
  allowed: List<Action>,
  offer: Offer?,
  balance: Balance,
  entries: List<ShownSettlementEntry>,
}

export query one(user: User, now: Now, db: State, id: Text) -> CaseFile {
  // A buyer isn't sent a timeline that the clerks are still working on, or have changed since.
  claim if succeeds
      and db.complaints.row(id) is some(row)
      and row.buyer_id == user.id
      and row.status is not :ready {
    result.docket.evidence is none
      and result.docket.lot_id is none
      and result.bid is none
      and result.docket.price is none
  }

  // Nor is a buyer or a clerk told what's available.
  claim if succeeds and result.offer is not none {
    user.role >= Role.manager.rank()
      and db.complaints.row(id) is some(row)
      and row.buyer_id != user.id
  }

  // These are the sums that other_complaints.stet claims of this complaint's line.
  claim if succeeds {
    db.complaints.row(id) is some(row)
      and result.balance.awarded == row.settlement.awarded()
      and result.balance.paid == row.settlement.paid()
  }

  saved = access.complaint(db, user, id)
  part = access.part_of(db, user, saved)
  allowed = access.allowed(part, saved.status)
  CaseFile {
    docket: docket.of(db, id, saved),
    lot: matched_lot.heading_for(db, saved),
    bid: saved.bid.map(it => casework.as_typed(it)),
    buyer_id: saved.buyer_id,
    buyer: account.name_of(db, saved.buyer_id),
    statement: saved.statement,
    filed_at: saved.filed_at,
    due: saved.due,
    is_overdue: saved.is_overdue(now),
    part,
    offer: if allowed.has(:decide) { remedies.offer_for(db, id, saved) } else { none },
    allowed,
    balance: settling.balance_of(saved, now),
    entries: settling.entries_of(db, saved),
  }
}
