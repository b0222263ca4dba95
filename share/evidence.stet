// All that a manager has to go by: a lot's timeline, the buyer's bid, and what follows from them.
import ./catalog { CatalogEntry, Wording }
import ./notice { Notice, Source }
import ./told { Bid }

// This is a copy, and refers to nothing, so a decision that keeps one can't be changed from afar.
pub data Evidence {
  entry: CatalogEntry,
  notices: List<Notice>,
  bid: Bid,
  bid_source: Source,
  told: Wording,
}
