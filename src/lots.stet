// The lots on file, and their catalog entries.
import calls { Edit }
import fields
import server/backend { Staff, Tx }
import ../share/catalog { CatalogEntry, Heading }
import ../share/lot_place {
  correction_needs_ticks, most_days_between_namesakes, needs_tick, place_of,
}
import ../share/notice { Notice }
import ../share/warsaw
import ./access
import ./by_place
import ./rows/lot { EarlierCatalogEntry, Lot }
import ./rows/stamp { Reason, Stamp }
import ./signatures { ShownStrike, Signature, shown_strike, signature }
import ./state { State }

pub data ListedLot { key id: Text, heading: Heading, maker: Text }
pub ListedLot is fields.Fields

export query list(staff: Staff, db: State) -> List<ListedLot> {
  access.lots(db, staff).map(((id, saved)) => ListedLot {
    id,
    heading: saved.entry.heading,
    maker: saved.entry.wording.maker,
  })
}

pub data ShownNotice { notice: Notice, entered: Signature, struck: ShownStrike? }
pub data ShownCatalogEntry { entry: CatalogEntry, entered: Signature, reason: Text }

pub data ShownLot {
  key id: Text,
  entry: CatalogEntry,
  entered: Signature,
  earlier: List<ShownCatalogEntry>,
  notices: List<ShownNotice>,
}

export query one(staff: Staff, db: State, id: Text) -> ShownLot {
  saved = access.lot(db, staff, id)
  ShownLot {
    id,
    entry: saved.entry,
    entered: signature(db, saved.entered),
    earlier: saved.earlier.map(it => ShownCatalogEntry {
      entry: it.entry,
      entered: signature(db, it.entered),
      reason: it.reason,
    }),
    notices: saved.notices.map(it => ShownNotice {
      notice: it.notice,
      entered: signature(db, it.entered),
      struck: it.struck.map(strike => shown_strike(db, strike)),
    }),
  }
}

// Returns the new lot's id. `distinct_from` has the lots that the clerk has said this one isn't.
export mutation add(
  _staff: Staff,
  edit db: State,
  edit tx: Tx,
  entry: CatalogEntry,
  distinct_from: List<Text> = [],
) -> Text {
  id = tx.new_id()
  access.check_is_not_own_lot(db, tx, id, entry.heading)
  check_place_is_free(db, entry.heading)
  check_namesakes_were_shown(db, id, entry.heading, distinct_from)
  db.lots.insert(id, Lot { entry, entered: Stamp.of(tx) })
  id
}

// This is for a slip in copying the catalog. What the house itself corrected is a notice.
export mutation recopy(
  staff: Staff,
  edit db: State,
  edit tx: Tx,
  id: Text,
  change: Edit<CatalogEntry>,
  reason: Reason,
  distinct_from: List<Text> = [],
) -> CatalogEntry {
  var saved = access.lot_to_change(db, staff, tx, id)
  entry = change.over(saved.entry)
  if entry == saved.entry { return entry }

  access.check_is_not_own_lot(db, tx, id, entry.heading)
  check_may_move(db, id, saved.entry.heading, entry.heading, distinct_from)
  saved.earlier.push(EarlierCatalogEntry { entry: saved.entry, entered: saved.entered, reason })
  saved.entry = entry
  saved.entered = Stamp.of(tx)
  db.lots.put(id, saved)

  // The rule that one lot stays one is proved from this.
  prove every other_id: Text {
    if by_place.is_same_lot(old db, id, other_id) { by_place.is_same_lot(db, id, other_id) }
  }

  entry
}

fn check_may_move(db: State, id: Str, from: Heading, to: Heading, distinct_from: [Text]) {
  // The store's rules are proved from this, without looking inside it.
  claim if succeeds {
    place_of(to) == place_of(from) or by_place.ids_of_lot(db, id).all(it => it == id)
  }

  if place_of(to) != place_of(from) {
    check_has_no_twin(db, id)
    check_place_is_free(db, to)
  }

  if correction_needs_ticks(from, to) { check_namesakes_were_shown(db, id, to, distinct_from) }
}

// A twin couldn't follow this lot to its new place, since that would then be taken.
fn check_has_no_twin(db: State, id: Str) {
  if by_place.ids_of_lot(db, id).any(it => it != id) {
    fail calls.invalid(
      "This lot is on file twice, and the two are one lot for money. Changing its sale, day or number would part them, so that each could be awarded the whole price. You can still correct its title and its wording."
    )
  }
}

fn check_place_is_free(db: State, heading: Heading) {
  if db.lots.count_by(it => it.place, place_of(heading)) > 0 {
    fail calls.invalid("That lot of that sale is already on file.")
  }
}

// Any of these may be this lot, under another spelling of its sale or a slip in its day or number.
fn check_namesakes_were_shown(db: State, id: Str, heading: Heading, distinct_from: [Text]) {
  for offset in -most_days_between_namesakes..=most_days_between_namesakes {
    day = heading.held_on.plus_days(offset) else continue
    for (other_id, saved) in db.lots.all_by(it => it.place).under(day).to_list() {
      other = saved.entry.heading
      if other_id != id and not distinct_from.has(other_id) and needs_tick(heading, other) {
        fail calls.invalid(
          "{other.label()}, of {other.sale} on {warsaw.day_text(day)}, may be this lot. To go on, say that this is a different lot."
        )
      }
    }
  }
}
