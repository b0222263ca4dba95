// Which lots are a hired buyer's own. A match counts by its place, as it does for money. A match
// can be wrong or missing, so a lot that they named counts too, by its day and number.
import ../share/catalog { Heading }
import ../share/lot_place { have_same_day_and_number }
import ./by_place
import ./matched_lot
import ./rows/complaint { Complaint, any_lot }
import ./state { State }

// Whether a complaint of this user's is matched to a lot in this one's place, or still could be,
// since it's open and has no lot yet.
pub fn may_be_matched_to_place(db: State, user_id: Str, lot_id: Str) -> Bool {
  // The rule about timelines calls this as the code does, so only this would notice a slip in it.
  claim every id: Text {
    if db.complaints.row(id) is some(own) and own.buyer_id == user_id {
      if (own.lot_id is some(own_lot_id) and by_place.is_same_lot(db, lot_id, own_lot_id))
          or (own.lot_id is none and own.status is :checking | :ready) {
        result
      }
    }
  }

  claim if result {
    any id: Text {
      db.complaints.row(id) is some(own)
        and own.buyer_id == user_id
        and ((own.lot_id else any_lot) == any_lot
          or by_place.is_same_lot(db, lot_id, own.lot_id else any_lot))
    }
  }

  by_place.ids_of_lot(db, lot_id).any(one_id => has_complaint_under(db, user_id, one_id))
    or has_complaint_under(db, user_id, any_lot)
}

// `key` is a lot's id, or `any_lot`.
fn has_complaint_under(db: State, user_id: Str, key: Str) -> Bool {
  claim result == any id: Text {
    db.complaints.row(id) is some(own)
      and own.buyer_id == user_id
      and (own.lot_id else any_lot) == key
      and (own.lot_id is not none or own.status is :checking | :ready)
  }

  db.complaints.count_by(it => it.stake, (user_id, key)) > 0
}

// Whether this user has named this lot in a complaint, whatever the desk has done with that since.
pub fn has_named_day_and_number(db: State, user_id: Str, heading: Heading) -> Bool {
  claim result == any id: Text {
    db.complaints.row(id) is some(own)
      and own.buyer_id == user_id
      and have_same_day_and_number(own.statement.lot, heading)
  }

  db.complaints
    .all_with_key(it => it.buyer, user_id)
    .to_list()
    .any(((_, own)) => have_same_day_and_number(own.statement.lot, heading))
}

// Someone's lots are those that their own complaints, open or closed, are matched to or name. This
// says whether `other` is matched to one of those, or names one.
pub fn is_about_lot_of(db: State, user_id: Str, other: Complaint) -> Bool {
  // The rules call this as the code does, so only this would notice a slip in it.
  claim result == any id: Text {
    db.complaints.row(id) is some(own)
      and own.buyer_id == user_id
      and agree_in_place_or_in_day_and_number(db, own, other)
  }

  db.complaints
    .all_with_key(it => it.buyer, user_id)
    .to_list()
    .any(((_, own)) => agree_in_place_or_in_day_and_number(db, own, other))
}

// Whatever that says, nobody has a hand in a complaint that competes with their own for money.
pub proof fn rival_for_money_is_about_own_lot(
  db: State,
  id: Text,
  own: Complaint,
  other: Complaint,
) {
  require db.complaints.row(id) == own and by_place.have_same_lot(db, own, other)
  claim is_about_lot_of(db, own.buyer_id, other)
}

fn agree_in_place_or_in_day_and_number(db: State, one: Complaint, other: Complaint) -> Bool {
  (one.lot_id is some(one_id)
      and other.lot_id is some(other_id)
      and by_place.ids_of_lot(db, one_id).has(other_id))
    or have_same_day_and_number(one.statement.lot, other.statement.lot)
    or have_same_day_and_number(one.statement.lot, matched_lot.heading_for(db, other))
    or have_same_day_and_number(other.statement.lot, matched_lot.heading_for(db, one))
}
