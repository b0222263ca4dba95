// Who saved something, and when. `by` is a user's id.
pub data Stamp { by: Text, at: Moment }
