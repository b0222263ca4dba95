// A manager's decision, as it's saved.
import ../../share/evidence { Evidence }
import ../../share/money { Amount }
import ../../share/statement { Outcome }
import ./settlement { Remedy }
import ./stamp { Reason, Stamp }

// The buyer reads all of this. It has no evidence if the clerks couldn't trace the purchase. It has
// no remedy if it's a rejection, or from before there were any.
pub data Decision {
  outcome: Outcome,
  reasons: Reason,
  evidence: Evidence?,
  stamp: Stamp,
  price: Amount? = none,
  remedy: Remedy? = none,
} where evidence is not none or outcome is :rejected
