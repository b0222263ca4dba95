// What the buyer and the desk write to each other, as lines of a complaint's history.
import calls
import server/backend { Tx, User }
import server/private_rows
import ./access
import ./history
import ./roles { Role }
import ./rows/complaint { Complaint }
import ./rows/event { Message }
import ./state { State }

// Anyone can join, so this keeps a stranger from filling the server through one complaint.
const max_lines_from_buyer = 100

export mutation send(user: User, edit db: State, edit tx: Tx, id: Text, text: Message) {
  about = complaint_to_write_in(user, db, tx, id)
  history.add(edit db, edit tx, id, about, :wrote(text))
}

pub fn complaint_to_write_in(user: User, db: State, tx: Tx, id: Str) -> Complaint {
  about = access.complaint_to(:write, db, tx, id)
  own_lines = access.events(db, user, id).count(((_, line)) => line.stamp.by == user.id)
  if about.buyer_id == user.id and own_lines >= max_lines_from_buyer {
    fail calls.invalid("This complaint can't take any more messages or files. Please call us.")
  }

  about
}

// Whether the buyer has written since the desk last wrote to them, or decided.
pub fn awaits_reply(db: State, user: User, id: Str, about: Complaint) -> Bool {
  (_, last) = access.events(db, user, id)
      .last_where(((_, line)) => line.happening.is_correspondence())
    else return false
  last.stamp.by == about.buyer_id
}

pub spec fn is_message_or_file(db: State, id: Text, line_id: Text, from_id: Text) -> Bool {
  db.events.row((id, line_id)) is some(stored)
    and stored.read(private_rows.read_as(stored.owner)) is some(line)
    and line.happening is :wrote(_) | :attached(_, _)
    and line.stamp.by == from_id
}

// A decision counts as the answer to all that the buyer has sent, so the manager has to have seen
// it.
pub fn check_all_were_shown(db: State, user: User, id: Str, about: Complaint, shown_lines: [Text]) {
  claim every line_id: Text {
    if succeeds
        and user.role >= Role.clerk.rank()
        and is_message_or_file(db, id, line_id, about.buyer_id) {
      shown_lines.has(line_id)
    }
  }

  is_all_shown = access.events(db, user, id).all(((line_id, line)) => {
    line.stamp.by != about.buyer_id
      or not line.happening.is_correspondence()
      or shown_lines.has(line_id)
  })

  if not is_all_shown {
    fail calls.invalid(
      "The buyer has added a message or a file since you began, so nothing was saved. Read it under “History and messages”, and then record your decision."
    ).with_code("buyer_wrote")
  }
}
