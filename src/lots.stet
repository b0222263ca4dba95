// The lots on file, and their catalog entries.
import calls
import fields
import server/backend { Staff, Tx }
import ../share/catalog { CatalogEntry, Heading }
import ./access
import ./rows/lot { Lot, place_of }
import ./rows/stamp { Stamp }
import ./state { State }

pub data ListedLot { key id: Text, heading: Heading, maker: Text }
pub ListedLot is fields.Fields

export query list(staff: Staff, db: State) -> List<ListedLot> {
  access.lots(db, staff).map(((id, saved)) => ListedLot {
    id,
    heading: saved.entry.heading,
    maker: saved.entry.wording.maker,
  })
}

// Returns the new lot's id.
export mutation add(staff: Staff, edit db: State, edit tx: Tx, entry: CatalogEntry) -> Text {
  if db.lots.find(it => it.place, place_of(entry.heading)) is not none {
    fail calls.invalid("That lot of that sale is already on file.")
  }

  id = tx.new_id()
  db.lots.insert(id, Lot { entry, entered: Stamp { by: staff.id, at: tx.now } })
  id
}
