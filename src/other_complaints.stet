// The card that lists a lot's other complaints beside one of them.
import fields
import server/backend { User }
import ../share/money { Zloty }
import ../share/statement { Status }
import ./access
import ./account
import ./rows/complaint { Complaint }
import ./state { State }

pub data OtherComplaint {
  key id: Text,
  filed_at: Moment,
  buyer: Text,
  disputed: Text,
  status: Status,
  awarded: Zloty,
  paid: Zloty,
}

pub OtherComplaint is fields.Fields

// The oldest line is first. The totals include the complaint on the screen.
pub data Card { lines: List<OtherComplaint>, awarded: Zloty, paid: Zloty }

// A printout may be handed to the buyer, so `on_paper` is their card, whoever asks.
pub data Cards { on_screen: Card?, on_paper: Card? }

export query of(user: User, db: State, id: Text) -> Cards {
  saved = access.complaint(db, user, id)
  others = access.complaints_beside(db, user, id)
  Cards {
    on_screen: card_of(db, saved, others),
    on_paper: card_of(db, saved, others.filter(((_, other)) => access.is_for_buyer(saved, other))),
  }
}

fn card_of(db: State, saved: Complaint, others: [(Text, Complaint)]) -> Card? {
  if others.is_empty() { return none }
  lines = others.map(((id, other)) => OtherComplaint {
    id,
    filed_at: other.filed_at,
    buyer: account.name_of(db, other.buyer_id),
    disputed: other.statement.disputed(),
    status: other.status,
    awarded: other.settlement.awarded(),
    paid: other.settlement.paid(),
  })

  Card {
    awarded: saved.settlement.awarded() + lines.sum(it => it.awarded),
    paid: saved.settlement.paid() + lines.sum(it => it.paid),
    lines,
  }
}
