// What stops a decision, and what its manager is then told. A change that comes while they write is
// easily missed, so the next press is refused once. `decide` in src/decisions.stet says how the
// page and the server divide that job.
import calls { CallError }
import codec
import json { Json }
import sha256
import ../../share/money { Amount }
import ../../src/case_file { CaseFile }
import ../../src/history { ShownEvent }
import ../../src/remedies { Choice }

pub type Change = docket | refund | buyers_lines

// All that a screen shows which can stop a decision. A docket may take megabytes, so this has only
// its hash. A history only grows, so a count is enough.
pub data Basis { docket_hash: Text, available: Amount?, buyers_line_count: Int }

// Browsers have it stored under the older name.
pub Basis is Json { buyers_line_count as "buyers_lines" }

pub fn basis_of(file: CaseFile, events: [ShownEvent]) -> Basis {
  Basis {
    docket_hash: codec.hex(sha256.sha256(json.encode(file.docket))),
    available: file.offer?.available,
    buyers_line_count: events.count(it => it.is_buyers),
  }
}

pub fn Change.is_between(self, was: Basis, now: Basis) -> Bool {
  match self {
    :docket => was.docket_hash != now.docket_hash
    :refund => was.available != now.available
    :buyers_lines => was.buyers_line_count != now.buyers_line_count
  }
}

// Only a refund's sum follows what's available.
pub fn Change.stops(self, choice: Choice?) -> Bool {
  self is not :refund or choice is some(:refund)
}

// Whether the server refused the decision because something had changed.
pub fn is_stop(refusal: CallError) -> Bool {
  refusal.code is some("changed_elsewhere" | "buyer_wrote")
}

table why_stopped(change: Change) -> Str {
  :docket       => "The timeline or the complaint has changed since you began, so check it again."
  :refund       => "The refund has changed since you began, so check its sum."
  :buyers_lines => "The buyer has added a message or a file since you began. Read it under “History and messages”."
}

pub fn refusal_for(changes: [Change]) -> CallError {
  calls.invalid("Nothing was saved. {changes.map(it => Text(why_stopped(it))).join(" ")}")
}
