// Who saved something and when, and why it was struck out.
import server/backend { Tx }

// `by` is a user's id.
pub data Stamp { by: Text, at: Moment }

pub fn Stamp.of(tx: Tx) -> Stamp { Stamp { by: tx.user_id, at: tx.now } }

pub type Reason = Text
  where not it.is_blank() and it.char_count() <= 4_000, "Give a reason, in up to 4,000 characters."

// Marks a notice, a return or a payment as a mistake. It stays on file, but no longer counts.
pub data Strike { reason: Reason, stamp: Stamp }
