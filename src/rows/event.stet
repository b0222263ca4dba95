// One line of a complaint's history.
import server/backend_uploads { SavedFile }
import ../../share/catalog { Heading }
import ../../share/money { Amount }
import ../../share/statement { Outcome }
import ../../share/told { Bid }
import ./complaint { RecordedBid }
import ./settlement { SettlementEntry }
import ./stamp { Reason, Stamp }

pub type Message = Text
  where not it.is_blank() and it.char_count() <= 4_000, "Write a message of up to 4,000 characters."

pub type Happening =
  | filed
  | withdrawn
  | matched(Heading)
  | bid_recorded(Bid)  // only in older histories, which left out the source
  | submitted
  | untraced(Reason)
  | sent_back(Reason)
  | decided(number: Int, outcome: Outcome)
  | reopened(Reason)
  | wrote(Message)
  | attached(name: Text, is_picture: Bool)
  | bid_entered(RecordedBid)
  | price_entered(Amount)
  | settled(SettlementEntry)
  | struck(number: Int, entry: SettlementEntry, reason: Reason)

// The clerks' working may be wrong or unfinished, so the buyer isn't shown it.
pub fn Happening.is_for_staff(self) -> Bool {
  self is :matched(_) | :bid_recorded(_) | :bid_entered(_) | :price_entered(_) | :sent_back(_)
}

// Whether this is addressed to the other side: by the buyer to the desk, or by the desk to them.
pub fn Happening.is_correspondence(self) -> Bool {
  self is :wrote(_) | :attached(_, _) | :decided(_, _) | :reopened(_)
}

// Whether the buyer is mailed when the desk adds this. Settling is news, but answers no message.
pub fn Happening.is_news(self) -> Bool {
  @is_correspondence() or self is :settled(_) | :struck(_, _, _)
}

pub data Event { stamp: Stamp, happening: Happening, file: SavedFile? = none }
