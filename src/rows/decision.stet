// A manager's decision, as it's saved.
import ../../share/evidence { Evidence }
import ../../share/statement { Outcome }
import ./stamp { Reason, Stamp }

// The buyer reads all of this.
pub data Decision { outcome: Outcome, reasons: Reason, evidence: Evidence, stamp: Stamp }
