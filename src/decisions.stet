// A manager's decisions. A complaint has more than one if it has been reopened.
import calls { Seen }
import server/backend { Staff, Tx, User }
import ../share/evidence { Evidence }
import ../share/money { Amount }
import ../share/statement { Outcome }
import ../share/warsaw
import ./access
import ./docket { Docket }
import ./history
import ./matched_lot
import ./messages
import ./remedies { Choice }
import ./roles { Role }
import ./rows/complaint { due_from }
import ./rows/decision { Decision }
import ./rows/settlement { Remedy, StandingAward }
import ./rows/stamp { Reason, Stamp }
import ./signatures { Signature, signature }
import ./state { State }

pub data ShownDecision {
  key number: Int,
  outcome: Outcome,
  reasons: Text,
  evidence: Evidence?,
  price: Amount?,
  remedy: Remedy?,
  by: Signature,
}

// Gives the oldest first.
export query of(user: User, db: State, id: Text) -> List<ShownDecision> {
  // A decision is shown as it was kept, and is never rebuilt from today's timeline.
  claim if succeeds {
    every shown in result {
      db.decisions.row((id, shown.number)) is some(made)
        and shown.outcome == made.outcome
        and shown.reasons == made.reasons
        and shown.evidence == made.evidence
        and shown.price == made.price
        and shown.remedy == made.remedy
    }
  }

  claim if succeeds {
    every number: Int {
      if db.decisions.row((id, number)) is not none {
        any shown in result { shown.number == number }
      }
    }
  }

  access.decisions(db, user, id).map(((number, saved)) => ShownDecision {
    number,
    outcome: saved.outcome,
    reasons: saved.reasons,
    evidence: saved.evidence,
    price: saved.price,
    remedy: saved.remedy,
    by: signature(db, saved.stamp),
  })
}

// The evidence and the award that are kept are worked out here. What the browser sends is only
// compared with them.
//
// A manager can miss a change in two ways, and each side looks for one.
//
// The change may not have reached their screen. Only the server can tell, so the page sends what it
// showed, and each of these refuses the decision if it's out of date:
// - `seen` has the timeline, the bid and the price.
// - `shown_lines` has the ids of the buyer's lines of history.
// - `offered` is the sum that's available, which is compared only for a refund.
//
// Or it reached their screen while they wrote, so that those three are up to date. Only the page
// can tell (site/src/decision_memory.stet), and it sets `has_untold_change` until a press has been
// stopped for that. It leaves the refusal to this, since it only drops the rest of a double click
// after a press that calls a mutation.
//
// Either way, the page rewords the refusal to name every change (site/src/decision_stop.stet).
export mutation decide(
  staff: Staff,
  edit db: State,
  edit tx: Tx,
  seen: Seen<Docket>,
  outcome: Outcome,
  reasons: Reason,
  shown_lines: List<Text> = [],
  choice: Choice? = none,
  // allow(unchecked-edit): no refund gets past this default, and nothing else depends on it.
  offered: Seen<Amount?> = Seen.of(none),
  has_untold_change: Bool = false,
) {
  id = seen.value.id
  var saved = docket.complaint_to(:decide, db, tx, seen)
  if has_untold_change {
    fail calls.invalid("This has changed since you began, so nothing was saved.")
      .with_code("changed_elsewhere")
  }

  messages.check_all_were_shown(db, User.of_staff(staff), id, saved, shown_lines)
  evidence = matched_lot.evidence_for(db, saved)
  if evidence is none and outcome is :upheld {
    fail calls.invalid(
      "A complaint can't be upheld until its bid has been found. Send it back to the clerks."
    )
  }

  remedy = remedies.remedy_for(db, id, saved, outcome, choice, offered)
  saved.settlement.standing =
    remedy.map(it => StandingAward { remedy: it, since: warsaw.day_of(tx.now) })
  saved.decision_count += 1
  saved.status = outcome.status()
  stamp = Stamp.of(tx)
  made = Decision { outcome, reasons, evidence, stamp, price: saved.price, remedy }
  db.decisions.insert((id, saved.decision_count), made)
  history.save(edit db, edit tx, id, saved, :decided(saved.decision_count, outcome))
}

// What's saved is what the manager chose, and the evidence and the sums that their screen showed.
// Nothing calls this. The claim isn't on `decide`, where it would hide that code from the proofs of
// the store's rules.
pub fn decision_is_saved_as_seen(
  staff: Staff,
  edit db: State,
  edit tx: Tx,
  seen: Seen<Docket>,
  outcome: Outcome,
  reasons: Reason,
  shown_lines: List<Text>,
  choice: Choice?,
  offered: Seen<Amount?>,
  has_untold_change: Bool,
) {
  claim if has_untold_change { fails }
  claim if succeeds {
    db.decisions.row((seen.value.id, seen.value.decision_count + 1)) is some(made)
      and made.outcome == outcome
      and made.reasons == reasons
      and made.evidence == seen.value.evidence
      and made.price == seen.value.price
      and remedies.is_as_chosen(made.remedy, choice, offered.value)
  }

  // The buyer hadn't sent anything that the screen didn't show.
  claim every line_id: Text {
    if succeeds
        and staff.role >= Role.clerk.rank()  // The server makes a Staff for nobody else.
        and (old db).complaints.row(seen.value.id) is some(was)
        and messages.is_message_or_file(old db, seen.value.id, line_id, was.buyer_id) {
      shown_lines.has(line_id)
    }
  }

  decide(
    staff,
    edit db,
    edit tx,
    seen,
    outcome,
    reasons,
    shown_lines: shown_lines,
    choice: choice,
    offered: offered,
    has_untold_change: has_untold_change,
  )

  // So the new decision's number is the one that the first claim looks up.
  prove db.complaints.row(seen.value.id)?.decision_count == seen.value.decision_count + 1
}

export mutation reopen(
  _staff: Staff,
  edit db: State,
  edit tx: Tx,
  seen: Seen<Docket>,
  reason: Reason,
) {
  var saved = docket.complaint_to(:reopen, db, tx, seen)
  saved.status = :checking
  saved.due = due_from(tx.now)
  saved.settlement.standing = none
  history.save(edit db, edit tx, seen.value.id, saved, :reopened(reason))
}
