// A complaint, as it's saved.
import time
import server/store
import ../../share/statement { Statement, Status }
import ../../share/warsaw

pub data Complaint {
  buyer_id: Text,
  statement: Statement,
  filed_at: Moment,
  due: time.Date,  // the last day for an answer
  status: Status = :checking,
}

pub data ComplaintIndexes { buyer: store.Index<Text> }

pub ComplaintIndexes is store.Indexes<Text, Complaint> {
  fn add_keys(edit self, _id: Text, complaint: Complaint) { @buyer.add(complaint.buyer_id) }
}

const days_to_answer = 14

pub fn due_from(opened_at: Moment) -> time.Date {
  warsaw.day_of(opened_at).plus_days(days_to_answer) else panic("the year 9999 is far off")
}

pub fn Complaint.is_overdue(self, now: Moment) -> Bool {
  @status.is_open() and warsaw.day_of(now) > @due
}
