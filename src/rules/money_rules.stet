// How prices, awards, returns and payments may change.
import ../state { State }

// A price is entered only once its lot has been matched, and is cleared if that changes.
pub fn prices_stay_with_their_lot(before: State, after: State) -> Bool {
  after.complaints.all_changes(before.complaints, (_, old_complaint, new_complaint) => {
    (some(was), some(saved)) = (old_complaint, new_complaint) else return true
    if saved.lot_id != was.lot_id and saved.price is not none { return false }
    saved.price == was.price
      or (was.status is :checking and (saved.price is none or saved.lot_id is not none))
  })
}
