// Stamps and strikes as they're shown, with a name in place of the account's id.
import ./account
import ./rows/stamp { Stamp, Strike }
import ./state { State }

pub data Signature { name: Text, at: Moment }

pub fn signature(db: State, saved: Stamp) -> Signature {
  Signature { name: account.name_of(db, saved.by), at: saved.at }
}

pub data ShownStrike { reason: Text, by: Signature }

pub fn shown_strike(db: State, saved: Strike) -> ShownStrike {
  ShownStrike { reason: saved.reason, by: signature(db, saved.stamp) }
}
