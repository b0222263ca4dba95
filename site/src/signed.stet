// Says who did something, and when.
import ../../share/warsaw
import ../../src/signatures { Signature }

pub view Signed(verb: Str, by: Signature) {
  <small class="muted">"{verb} by {by.name}, {warsaw.minute_text(by.at)}"</small>
}
