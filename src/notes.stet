// The managers' private notes. Writing one changes nothing that a clerk or a buyer can see, so it
// isn't in the complaint's history.
import server/backend { Staff, Tx, User }
import server/private_rows { Private }
import ./access
import ./rows/note { Note, NoteText }
import ./rows/stamp { Stamp }
import ./signatures { Signature, signature }
import ./state { State }

pub data ShownNote { text: Text, by: Signature }

// Gives the oldest first.
export query of(user: User, db: State, id: Text) -> List<ShownNote> {
  access.notes(db, user, id)
    .map(saved => ShownNote { text: saved.text, by: signature(db, saved.stamp) })
}

export mutation add(_staff: Staff, edit db: State, edit tx: Tx, id: Text, text: NoteText) {
  about = access.complaint_to(:note, db, tx, id)
  added = Note { text, stamp: Stamp.of(tx) }
  db.notes.insert((id, tx.new_id()), Private(about.buyer_id, added))
}
