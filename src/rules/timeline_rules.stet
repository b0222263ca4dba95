// How lots may change, and a complaint's lot, bid and price.
import server/saved_state { Tx }
import ../../share/lot_place { place_of }
import ../by_place
import ../own_lots
import ../roles { Role }
import ../state { State }

// A match can be wrong or missing, and put right later, so the lot that a buyer named counts too.
pub fn only_staff_alter(before: State, after: State, tx: Tx) -> Bool {
  after.lots.all_changes(before.lots, (id, old_lot, new_lot) => {
    tx.role >= Role.clerk.rank()
      and not own_lots.may_be_matched_to_place(before, tx.user_id, id)
      and not (old_lot is some(was)
        and own_lots.has_named_day_and_number(before, tx.user_id, was.entry.heading))
      and not (new_lot is some(saved)
        and own_lots.has_named_day_and_number(before, tx.user_id, saved.entry.heading))
  })
}

// Otherwise a lot's notices could be split between two timelines.
pub fn lots_are_on_file_once(before: State, after: State) -> Bool {
  after.lots.all_new_values(
    before.lots,
    saved => place_of(saved.entry.heading),
    place => after.lots.count_by(it => it.place, place) == 1,
  )
}

// Otherwise each could be awarded the whole price.
pub fn one_lot_stays_one(before: State, after: State) -> Bool {
  after.lots.all_changes(before.lots, (id, _, _) => {
    by_place.ids_of_lot(before, id).all(other_id => by_place.ids_of_lot(after, id).has(other_id))
  })
}

pub fn nothing_vanishes(before: State, after: State) -> Bool {
  after.lots.all_changes(before.lots, (_, old_lot, new_lot) => {
    was = old_lot else return true
    new_lot is some(saved) and saved.keeps_notices_of(was) and saved.keeps_catalog_entries_of(was)
  })
}

pub fn notices_are_past(before: State, after: State, tx: Tx) -> Bool {
  after.lots.all_changes(before.lots, (_, old_lot, new_lot) => {
    saved = new_lot else return true
    first_new = old_lot?.notices.size else 0
    every i in first_new..saved.notices.size { saved.notices[i].notice.at <= tx.now }
  })
}

pub fn bids_are_past(before: State, after: State, tx: Tx) -> Bool {
  after.complaints.all_new_values(
    before.complaints,
    saved => saved.bid,
    recorded => { (recorded?.bid.at else tx.now) <= tx.now },
  )
}

// Otherwise a manager, or a buyer, could be shown one bid and have another put in its place.
pub fn lot_and_bid_are_settled(before: State, after: State) -> Bool {
  after.complaints.all_changes(before.complaints, (_, old_complaint, new_complaint) => {
    (some(was), some(saved)) = (old_complaint, new_complaint) else return true
    was.status is :checking or (saved.lot_id == was.lot_id and saved.bid == was.bid)
  })
}

// A bid is entered only once its lot has been matched, and is cleared if that changes.
pub fn bids_stay_with_their_lot(before: State, after: State) -> Bool {
  after.complaints.all_changes(before.complaints, (_, old_complaint, new_complaint) => {
    (some(was), some(saved)) = (old_complaint, new_complaint) else return true
    if saved.lot_id != was.lot_id {
      saved.bid is none and saved.lot_id is some(lot_id) and after.lots.has(lot_id)
    } else {
      saved.lot_id is not none or saved.bid is none or saved.bid == was.bid
    }
  })
}

// A price is entered only once its lot has been matched, and is cleared if that changes.
pub fn prices_stay_with_their_lot(before: State, after: State) -> Bool {
  after.complaints.all_changes(before.complaints, (_, old_complaint, new_complaint) => {
    (some(was), some(saved)) = (old_complaint, new_complaint) else return true
    if saved.lot_id != was.lot_id and saved.price is not none { return false }
    saved.price == was.price
      or (was.status is :checking and (saved.price is none or saved.lot_id is not none))
  })
}

// ## Invariants
// These are tested on every stored row when a new release starts. A proof doesn't know that, so
// each asks nothing of what was already there.

pub fn no_notices_tie(before: State, after: State) -> Bool {
  after.lots.all_changes(before.lots, (_, old_lot, new_lot) => {
    saved = new_lot else return true
    saved.has_no_ties() or (old_lot is some(was) and not was.has_no_ties())
  })
}

// A notice is struck out by its number, so one that was out of step would strike another.
pub fn notices_are_numbered(before: State, after: State) -> Bool {
  after.lots.all_changes(before.lots, (_, old_lot, new_lot) => {
    saved = new_lot else return true
    first_new = old_lot?.notices.size else 0
    every i in first_new..saved.notices.size { saved.notices[i].notice.number == i + 1 }
  })
}

// With fractions, a notice could tie with another, or come before the bid, in the same second.
pub fn times_are_whole_seconds(before: State, after: State) -> Bool {
  after.lots.all_changes(before.lots, (_, old_lot, new_lot) => {
    saved = new_lot else return true
    first_new = old_lot?.notices.size else 0
    every i in first_new..saved.notices.size { is_whole(saved.notices[i].notice.at) }
  })
    and after.complaints.all_new_values(
      before.complaints,
      saved => saved.bid,
      recorded => { is_whole(recorded?.bid.at else Moment.epoch()) },
    )
}

fn is_whole(at: Moment) -> Bool { at.micros() % 1_000_000 == 0 }
