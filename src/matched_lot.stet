// What a complaint takes from the lot that it's matched to, as that is now.
import ../share/catalog { Detail, Heading }
import ../share/evidence { Evidence }
import ../share/told
import ./rows/complaint { Complaint }
import ./state { State }

// Rebuilds what the buyer had been told, from the timeline as it is now. It's none until a clerk
// has found the lot and the bid.
pub fn evidence_for(db: State, saved: Complaint) -> Evidence? {
  // The rule about decisions calls this as the code does, so only these would notice a slip in it.
  claim (result is not none)
    == (saved.bid is not none and saved.lot_id is some(id) and db.lots.row(id) is not none)
  claim if result is some(rebuilt)
      and saved.lot_id is some(id)
      and db.lots.row(id) is some(on_file) {
    rebuilt.entry == on_file.entry
      and rebuilt.notices == on_file.standing_notices()
      and saved.bid?.bid == rebuilt.bid
      and saved.bid?.source == rebuilt.bid_source
  }

  claim if result is some(rebuilt) {
    every detail: Detail {
      told.was_told(
        rebuilt.told.of(detail),
        rebuilt.entry.wording,
        rebuilt.notices,
        rebuilt.bid,
        detail,
      )
    }
  }

  recorded = try saved.bid
  matched = try db.lots.get(try saved.lot_id)
  notices = matched.standing_notices()
  Evidence {
    entry: matched.entry,
    told: told.wording_told(matched.entry.wording, notices, recorded.bid),
    notices,
    bid: recorded.bid,
    bid_source: recorded.source,
  }
}

// The lot that a complaint is about. Until a clerk has found it, that's the buyer's word.
pub fn heading_for(db: State, saved: Complaint) -> Heading {
  lot_id = saved.lot_id else return saved.statement.lot
  db.lots.get(lot_id)?.entry.heading else saved.statement.lot
}
