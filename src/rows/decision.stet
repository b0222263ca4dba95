// A manager's decision, as it's saved.
import ../../share/evidence { Evidence }
import ../../share/statement { Outcome }
import ./stamp { Reason, Stamp }

// The buyer reads all of this. It has no evidence if the clerks couldn't trace the purchase.
pub data Decision { outcome: Outcome, reasons: Reason, evidence: Evidence?, stamp: Stamp }
  where evidence is not none or outcome is :rejected
