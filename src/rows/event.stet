// One line of a complaint's history.
import ../../share/catalog { Heading }
import ../../share/statement { Outcome }
import ../../share/told { Bid }
import ./stamp { Reason, Stamp }

pub type Happening =
  | filed
  | withdrawn
  | matched(Heading)
  | bid_recorded(Bid)
  | submitted
  | sent_back(Reason)
  | decided(number: Int, outcome: Outcome)
  | reopened(Reason)

// The clerks' working may be wrong or unfinished, so the buyer isn't shown it.
pub fn Happening.is_for_staff(self) -> Bool {
  self is :matched(_) | :bid_recorded(_) | :sent_back(_)
}

pub data Event { stamp: Stamp, happening: Happening }
