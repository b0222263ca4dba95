// The desk's central rule, which works out what a bidder had been told. The server decides by it,
// and the page explains by it.
import ./catalog { Detail, Phrase, Wording }
import ./notice { Channel, Notice }

pub data Bid { at: Moment, channel: Channel }

// A notice counts only if it came before the bid, through the channel that the buyer used.
spec fn counts(given: Notice, bid: Bid, detail: Detail) -> Bool {
  given.at < bid.at and given.channel == bid.channel and given.corrections.of(detail) is not none
}

// The latest notice that counts wins. The server refuses a tie, but so that every list has an
// answer, a tie goes to the one that was entered last.
spec fn wins(notices: [Notice], winner: Int, bid: Bid, detail: Detail) -> Bool {
  0 <= winner < notices.size
    and counts(notices[winner], bid, detail)
    and every i in 0..notices.size {
      if counts(notices[i], bid, detail) {
        notices[i].at < notices[winner].at or (notices[i].at == notices[winner].at and i <= winner)
      }
    }
}

// Whether `phrase` is what the rule gives for this detail.
pub spec fn was_told(
  phrase: Str,
  catalog: Wording,
  notices: [Notice],
  bid: Bid,
  detail: Detail,
) -> Bool {
  if any given in notices { counts(given, bid, detail) } {
    any i in 0..notices.size {
      wins(notices, i, bid, detail) and notices[i].corrections.of(detail) == phrase
    }
  } else {
    phrase == catalog.of(detail)
  }
}

// Returns the position of the notice that wins, or none if the catalog's wording stands.
pub fn winning_position(notices: [Notice], bid: Bid, detail: Detail) -> Size? {
  claim if result is some(winner) {
    wins(notices, winner, bid, detail)
  } else {
    every given in notices { not counts(given, bid, detail) }
  }

  var latest: Size? = none
  for i, given in notices {
    // `latest` is the winner among the notices so far.
    invariant if latest is some(winner) {
      wins(notices[..i], winner, bid, detail)
    } else {
      every j in 0..i { not counts(notices[j], bid, detail) }
    }

    if given.channel != bid.channel or given.at >= bid.at { continue }
    if given.corrections.of(detail) is none { continue }
    if latest is some(winner) and notices[winner].at > given.at { continue }
    latest = i
  }

  latest
}

fn phrase_told(catalog: Wording, notices: [Notice], bid: Bid, detail: Detail) -> Phrase {
  claim was_told(result, catalog, notices, bid, detail)

  winner = winning_position(notices, bid, detail) else return catalog.of(detail)
  notices[winner].corrections.of(detail) else panic("a notice only wins a detail that it corrects")
}

// The lot's description, as it stood for this bidder.
pub fn wording_told(catalog: Wording, notices: [Notice], bid: Bid) -> Wording {
  claim every detail: Detail { was_told(result.of(detail), catalog, notices, bid, detail) }

  Wording {
    maker: phrase_told(catalog, notices, bid, :maker),
    date: phrase_told(catalog, notices, bid, :date),
    material: phrase_told(catalog, notices, bid, :material),
    condition: phrase_told(catalog, notices, bid, :condition),
  }
}

// The harm to rule out is that a buyer is held to something that they couldn't have known. So
// whatever is said after their bid, or to other bidders, makes no difference to them.
pub proof fn unheard_notice_changes_nothing(
  catalog: Wording,
  notices: List<Notice>,
  with_unheard: List<Notice>,
  unheard: Notice,
  bid: Bid,
  detail: Detail,
) {
  require with_unheard == notices + [unheard]
  require unheard.at >= bid.at or unheard.channel != bid.channel
  claim wording_told(catalog, with_unheard, bid).of(detail)
    == wording_told(catalog, notices, bid).of(detail)
}

// Nor does it matter in which order the clerks entered the notices, since the store has no ties.
pub proof fn order_of_entry_changes_nothing(
  catalog: Wording,
  notices: List<Notice>,
  reordered: List<Notice>,
  bid: Bid,
  detail: Detail,
) {
  require every given in notices { reordered.has(given) }
  require every given in reordered { notices.has(given) }
  require every one in notices {
    every other in notices { one == other or not one.ties_with(other) }
  }

  claim wording_told(catalog, reordered, bid).of(detail)
    == wording_told(catalog, notices, bid).of(detail)
}

// Why one correction does or doesn't bind a bidder.
pub table Effect | label: Str {
  counts         | "Counts"
  replaced       | "Replaced by a later notice"
  other_channel  | "Another channel"
  too_late       | "Not before the bid"
}

// `position` is that of a notice that corrects `detail`.
pub fn effect_of(notices: [Notice], position: Size, bid: Bid, detail: Detail) -> Effect {
  require position < notices.size
  claim (result is :counts) == wins(notices, position, bid, detail)

  given = notices[position]
  if given.at >= bid.at { return :too_late }
  if given.channel != bid.channel { return :other_channel }
  if winning_position(notices, bid, detail) == position { :counts } else { :replaced }
}
