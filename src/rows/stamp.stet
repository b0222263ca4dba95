// Who saved something, and when. `by` is a user's id.
pub data Stamp { by: Text, at: Moment }

pub type Reason = Text
  where not it.is_blank() and it.char_count() <= 4_000, "Give a reason, in up to 4,000 characters."
