// The card that lists a lot's other complaints beside one of them.
import fields
import server/backend { User }
import ../share/money { Zloty }
import ../share/statement { Status }
import ./access
import ./account
import ./by_place
import ./roles { Role }
import ./rows/complaint { Complaint }
import ./state { State }

pub data OtherComplaint {
  key id: Text,
  filed_at: Moment,
  buyer: Text,
  disputed: Text,
  status: Status,
  awarded: Zloty,
  paid: Zloty,
}

pub OtherComplaint is fields.Fields

// The oldest line is first. The totals include the complaint on the screen.
pub data Card { lines: List<OtherComplaint>, awarded: Zloty, paid: Zloty }

// A printout may be handed to the buyer, so `on_paper` is their card, whoever asks.
pub data Cards { on_screen: Card?, on_paper: Card? }

// Each line has its complaint's own sums, and the totals count those and `saved` once each.
spec fn adds_up(db: State, saved: Complaint, shown: Card?) -> Bool {
  card = shown else return true
  card.lines.size > 0
    and card.lines.all_distinct(it => it.id)
    and card.awarded == saved.settlement.awarded() + card.lines.sum(it => it.awarded)
    and card.paid == saved.settlement.paid() + card.lines.sum(it => it.paid)
    and every line in card.lines {
      db.complaints.row(line.id) is some(other)
        and line.status == other.status
        and line.awarded == other.settlement.awarded()
        and line.paid == other.settlement.paid()
    }
}

spec fn lists(shown: Card?, id: Text) -> Bool {
  shown is some(card) and any line in card.lines { line.id == id }
}

export query of(user: User, db: State, id: Text) -> Cards {
  claim if succeeds {
    db.complaints.row(id) is some(row)
      and adds_up(db, row, result.on_screen)
      and adds_up(db, row, result.on_paper)
  }

  claim every other_id: Text {
    if succeeds and db.complaints.row(id) is some(row) {
      lists(result.on_screen, other_id) == access.is_listed(db, user.id, id, other_id)
        and lists(result.on_paper, other_id) == access.is_listed(db, row.buyer_id, id, other_id)
    }
  }

  // Whatever that rule says, no buyer is sent or handed another's complaint.
  claim every other_id: Text {
    if succeeds and db.complaints.row(other_id) is some(other) {
      (not lists(result.on_screen, other_id)
          or other.buyer_id == user.id
          or user.role >= Role.clerk.rank())
        and (not lists(result.on_paper, other_id)
          or db.complaints.row(id)?.buyer_id == other.buyer_id)
    }
  }

  // Nor does a buyer whose complaint is upheld miss another of theirs that took money for the lot.
  claim every other_id: Text {
    if succeeds
        and db.complaints.row(id) is some(row)
        and db.complaints.row(other_id) is some(other)
        and other_id != id
        and row.buyer_id == other.buyer_id
        and row.status is :upheld
        and by_place.have_same_lot(db, row, other)
        and (other.status is :upheld or other.settlement.paid() > 0) {
      lists(result.on_screen, other_id)
    }
  }

  saved = access.complaint(db, user, id)
  others = access.complaints_on_card(db, user, id)
  Cards {
    on_screen: card_of(db, saved, others),
    on_paper: card_of(db, saved, others.filter(((_, other)) => access.is_for_buyer(saved, other))),
  }
}

fn card_of(db: State, saved: Complaint, others: [(Text, Complaint)]) -> Card? {
  if others.is_empty() { return none }
  lines = others.map(((id, other)) => OtherComplaint {
    id,
    filed_at: other.filed_at,
    buyer: account.name_of(db, other.buyer_id),
    disputed: other.statement.disputed(),
    status: other.status,
    awarded: other.settlement.awarded(),
    paid: other.settlement.paid(),
  })

  Card {
    awarded: saved.settlement.awarded() + lines.sum(it => it.awarded),
    paid: saved.settlement.paid() + lines.sum(it => it.paid),
    lines,
  }
}
