// A complaint, as it's saved.
import time
import server/store
import ../../share/money { Amount }
import ../../share/notice { Source }
import ../../share/statement { Statement, Status }
import ../../share/told { Bid }
import ../../share/warsaw
import ./settlement { Settlement }

pub data RecordedBid { bid: Bid, source: Source }

pub data Complaint {
  buyer_id: Text,
  statement: Statement,
  filed_at: Moment,
  due: time.Date,  // the last day for an answer
  status: Status = :checking,
  decision_count: Int = 0,

  // A clerk finds these in the house's records.
  lot_id: Text? = none,
  bid: RecordedBid? = none,
  price: Amount? = none,  // the invoice's total

  settlement: Settlement = Settlement {},
}

// `stake` is a buyer's id and a lot's. An open complaint that has no lot yet has `any_lot`.
pub data ComplaintIndexes {
  buyer: store.Index<Text>,
  lot: store.Index<Text>,
  stake: store.Index<(Text, Text)>,
  is_holding: store.Index<Bool>,
}

pub const any_lot = ""

pub ComplaintIndexes is store.Indexes<Text, Complaint> {
  fn add_keys(edit self, _id: Text, complaint: Complaint) {
    @buyer.add(complaint.buyer_id)
    if complaint.lot_id is some(lot_id) { @lot.add(lot_id) }
    if complaint.settlement.held() > 0 { @is_holding.add(true) }
    if complaint.lot_id is not none or complaint.status.is_open() {
      @stake.add((complaint.buyer_id, complaint.lot_id else any_lot))
    }
  }
}

const days_to_answer = 14

pub fn due_from(opened_at: Moment) -> time.Date {
  warsaw.day_of(opened_at).plus_days(days_to_answer) else panic("the year 9999 is far off")
}

pub fn Complaint.is_overdue(self, now: Moment) -> Bool {
  @status.is_open() and warsaw.day_of(now) > @due
}

// Whether nothing has changed since `was`, apart from its returns and payments.
pub fn Complaint.differs_only_in_settlement_entries(self, was: Complaint) -> Bool {
  self == Complaint {
    ..was,
    settlement: Settlement { ..was.settlement, entries: @settlement.entries },
  }
}
