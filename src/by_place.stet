// "The same lot" as money counts it, which is by its place: its sale, its day and its number. An
// earlier release may have put two lots in one place, as "14" and "014", and they share one price.
import ../share/lot_place { place_of }
import ../share/money { Amount }
import ./rows/complaint { Complaint }
import ./state { State }

pub spec fn is_same_lot(db: State, one_id: Text, other_id: Text) -> Bool {
  one_id == other_id
    or (db.lots.row(one_id) is some(first)
      and db.lots.row(other_id) is some(second)
      and place_of(first.entry.heading) == place_of(second.entry.heading))
}

pub spec fn have_same_lot(db: State, saved: Complaint, other: Complaint) -> Bool {
  (some(lot_id), some(other_lot_id)) = (saved.lot_id, other.lot_id) else return false
  is_same_lot(db, lot_id, other_lot_id)
}

// Gives this id, and that of any other lot in its place.
pub fn ids_of_lot(db: State, lot_id: Str) -> List<Text> {
  claim every other_id: Text { result.has(other_id) == is_same_lot(db, lot_id, other_id) }
  claim result.all_distinct(it => it)

  matched = db.lots.get(lot_id) else return [Text(lot_id)]
  db.lots.all_with_key(it => it.place, place_of(matched.entry.heading)).keys()
}

// ## A lot's complaints

// Whether `found` has each complaint that's wanted, once, and nothing else.
spec fn lists_just(
  db: State,
  found: [(Text, Complaint)],
  is_wanted: fn(Text, Complaint) -> Bool,
) -> Bool {
  found.all_distinct(it => it.0)
    and every (id, saved) in found { db.complaints.row(id) == saved and is_wanted(id, saved) }
    and every id: Text {
      if db.complaints.row(id) is some(saved) and is_wanted(id, saved) { found.has((id, saved)) }
    }
}

// All the other complaints that are matched to this one's lot, oldest first.
pub fn other_complaints(db: State, id: Str, saved: Complaint) -> List<(Text, Complaint)> {
  claim lists_just(
    db,
    result,
    (other_id, other) => other_id != id and have_same_lot(db, saved, other),
  )
  claim every i in 1..result.size { result[i - 1].1.filed_at <= result[i].1.filed_at }

  lot_id = saved.lot_id else return []
  matched_to(db, ids_of_lot(db, lot_id))
    .filter(((other_id, _)) => other_id != id)
    .sorted_by(((other_id, other)) => (other.filed_at, other_id[..]))
}

fn matched_to(db: State, lot_ids: [Text]) -> List<(Text, Complaint)> {
  proved require lot_ids.all_distinct(it => it)
  claim are_all_matched_to(db, lot_ids, result)

  var found = List<(Text, Complaint)>()
  for i, lot_id in lot_ids {
    invariant are_all_matched_to(db, lot_ids[..i], found)

    found.append(db.complaints.all_with_key(it => it.lot, lot_id).to_list())
  }

  found
}

spec fn are_all_matched_to(db: State, lot_ids: [Text], found: [(Text, Complaint)]) -> Bool {
  lists_just(db, found, (_, saved) => saved.lot_id is some(lot_id) and lot_ids.has(lot_id))
}

// ## The money that they hold

// Those of `other_complaints` that hold money, in the order of their ids. Every award is checked by
// this, and strangers can make any number of complaints about a lot. So it doesn't read all of
// those, but starts from the index of complaints that hold money.
pub fn other_holders(db: State, id: Str, saved: Complaint) -> List<(Text, Complaint)> {
  claim lists_just(db, result, (other_id, other) => {
    other_id != id and have_same_lot(db, saved, other) and other.settlement.held() > 0
  })

  lot_id = saved.lot_id else return []
  lot_ids = ids_of_lot(db, lot_id)
  db.complaints.all_with_key(it => it.is_holding, true).to_list().filter(((other_id, other)) => {
    other_id != id and other.lot_id is some(other_lot_id) and lot_ids.has(other_lot_id)
  })
}

// The most that a decision on this complaint can award. It's none if money has to be refused.
pub fn available_for(db: State, id: Str, saved: Complaint) -> Amount? {
  // The rule about awards calls this as the code does, so only these would notice a slip in it.
  spec others = other_holders(db, id, saved)
  spec left = (saved.price else 0) - others.sum(((_, other)) => other.settlement.held())
  claim (result is not none)
    == (left > 0 and every (_, other) in others { other.buyer_id == saved.buyer_id })
  claim if result is some(most) { most == left }

  price = try saved.price
  holders = other_holders(db, id, saved)
  if holders.any(((_, other)) => other.buyer_id != saved.buyer_id) { return none }
  Amount.of(price - holders.sum(((_, other)) => other.settlement.held()))
}
