// A clerk's work on a complaint: finding its lot, entering the bid and the price, and passing it to
// a manager.
import calls { Edit, Seen }
import server/backend { Staff, Tx }
import ../share/money { TypedAmount }
import ../share/notice { Channel, Source }
import ../share/told { Bid }
import ../share/warsaw { Reading }
import ./access
import ./docket { Docket }
import ./history
import ./matched_lot
import ./past
import ./rows/complaint { RecordedBid }
import ./rows/stamp { Reason }
import ./state { State }

export mutation match_lot(
  staff: Staff,
  edit db: State,
  edit tx: Tx,
  seen: Seen<Docket>,
  lot_id: Text,
) {
  var saved = docket.complaint_to(:prepare, db, tx, seen)
  heading = access.lot(db, staff, lot_id).entry.heading
  if saved.lot_id == lot_id { return }
  if saved.settlement.has_standing_entry() {
    fail calls.invalid(
      "A payment or a return stands for this lot, so it can't be matched to another."
    )
  }

  saved.lot_id = lot_id
  (saved.bid, saved.price) = (none, none)  // They were for another lot.
  access.check_may_match(db, tx, saved)
  history.save(edit db, edit tx, seen.value.id, saved, :matched(heading))
}

pub data TypedBid { placed: Reading, channel: Channel, source: Source = "" }

pub fn as_typed(recorded: RecordedBid) -> TypedBid {
  TypedBid {
    placed: warsaw.reading_at(recorded.bid.at),
    channel: recorded.bid.channel,
    source: recorded.source,
  }
}

// `lot_id` is the lot that the clerk looked the bid up for.
export mutation record_bid(
  _staff: Staff,
  edit db: State,
  edit tx: Tx,
  id: Text,
  lot_id: Text,
  change: Edit<TypedBid?>,
) -> TypedBid? {
  var saved = access.complaint_to(:prepare, db, tx, id)
  if saved.lot_id != lot_id {
    fail calls.invalid("This complaint isn't matched to that lot. Check its lot, and then the bid.")
  }

  typed = change.over(saved.bid.map(it => as_typed(it))) else fail calls.invalid("Enter the bid.")
  bid = Bid { at: past.moment(typed.placed, tx.now), channel: typed.channel }
  recorded = RecordedBid { bid, source: typed.source }
  if saved.bid != recorded {
    saved.bid = recorded
    history.save(edit db, edit tx, id, saved, :bid_entered(recorded))
  }

  as_typed(recorded)
}

// `lot_id` is the lot that the clerk looked the invoice up for.
export mutation record_price(
  _staff: Staff,
  edit db: State,
  edit tx: Tx,
  id: Text,
  lot_id: Text,
  change: Edit<TypedAmount?>,
) -> TypedAmount? {
  var saved = access.complaint_to(:prepare, db, tx, id)
  if saved.lot_id != lot_id {
    fail calls.invalid(
      "This complaint isn't matched to that lot. Check its lot, and then the price."
    )
  }

  typed = change.over(saved.price.map(it => money.as_typed(it)))
    else fail calls.invalid("Enter the price.")
  price = money.amount_of(typed)
  if saved.price != price {
    saved.price = price
    history.save(edit db, edit tx, id, saved, :price_entered(price))
  }

  money.as_typed(price)
}

export mutation submit(_staff: Staff, edit db: State, edit tx: Tx, seen: Seen<Docket>) {
  var saved = docket.complaint_to(:prepare, db, tx, seen)
  if matched_lot.evidence_for(db, saved) is none {
    fail calls.invalid("Find the lot and enter the bid first.")
  }

  saved.status = :ready
  history.save(edit db, edit tx, seen.value.id, saved, :submitted)
}

// Anyone can complain, even about something that they never bought, and still needs an answer.
export mutation submit_untraced(
  _staff: Staff,
  edit db: State,
  edit tx: Tx,
  seen: Seen<Docket>,
  reason: Reason,
) {
  var saved = docket.complaint_to(:prepare, db, tx, seen)
  saved.status = :ready
  (saved.bid, saved.price) = (none, none)  // If they were entered, they weren't this buyer's.
  history.save(edit db, edit tx, seen.value.id, saved, :untraced(reason))
}

// A clerk may do this too, on noticing their own mistake.
export mutation send_back(
  _staff: Staff,
  edit db: State,
  edit tx: Tx,
  seen: Seen<Docket>,
  reason: Reason,
) {
  var saved = docket.complaint_to(:send_back, db, tx, seen)
  saved.status = :checking
  history.save(edit db, edit tx, seen.value.id, saved, :sent_back(reason))
}
