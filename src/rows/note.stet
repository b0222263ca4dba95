// A manager's private note on a complaint.
import ./stamp { Stamp }

pub type NoteText = Text
  where not it.is_blank() and it.char_count() <= 4_000, "Write a note of up to 4,000 characters."

pub data Note { text: NoteText, stamp: Stamp }
