// What the staff can do with a complaint that's waiting for a manager.
import calls { CallError }
import form_state
import ../../share/money { TypedAmount }
import ../../share/statement { Outcome }
import ../../src/case_file { CaseFile }
import ../../src/casework
import ../../src/decisions
import ../../src/history { ShownEvent }
import ../../src/remedies { Choice }
import ../../src/rows/stamp { Reason }
import ./decision_memory
import ./decision_stop
import ./form_dialog { ReasonDialog }
import ./layout { TextField }
import ./remedy_fields { Holders, RemedyFields, RemedyKind, choice_of }

table choice_label(outcome: Outcome) -> Str {
  :upheld   => "Uphold"
  :rejected => "Reject"
}

fn buyers_line_ids(events: [ShownEvent]) -> List<Text> {
  events.filter(it => it.is_buyers).map(it => it.id)
}

// The form isn't in a dialog, so that the manager can read the evidence while they write.
// `events` are those that the screen shows.
pub view Review(file: CaseFile, events: List<ShownEvent>) {
  live decision = calls.deciding_on(file.docket)
  live basis = decision_stop.basis_of(file, events)
  live memory = decision_memory.following(file.docket.id, @basis, form_state.is_dirty("decision"))
  var chosen: Outcome? = none
  var kind: RemedyKind? = none
  var is_sending_back = false

  fn decide(outcome: Outcome, reasons: Reason, remedy: RemedyKind?, reduction: TypedAmount?) {
    choice = choice_of(remedy, reduction)
    await until @memory.is_loaded
    await Server.decisions.decide(
      @decision.seen,
      outcome,
      reasons,
      shown_lines: buyers_line_ids(events),
      choice: choice,
      // allow(unchecked-edit): `memory` has any new sum, and only a refund depends on that.
      offered: calls.Seen.of(file.offer?.available),
      has_untold_change: not @memory.pending_for(choice).is_empty(),
    ) catch refusal {
      fail await as_one_stop(refusal, choice)
    }

    decision_memory.forget(file.docket.id)
  }

  // A refusal brings the screen up to date, so one stop can name all that has changed.
  fn as_one_stop(refusal: CallError, choice: Choice?) -> CallError {
    await next_draw()
    changes = @memory.pending_for(choice)
    if changes.is_empty() or not decision_stop.is_stop(refusal) { return refusal }
    @memory.record_stop(changes)
    decision_stop.refusal_for(changes)
  }

  fn send_back(reason: Reason) {
    await Server.casework.send_back(@decision.seen, reason)
    decision_memory.forget(file.docket.id)
  }

  <section class="card review on-screen">
    if file.offer is some(offer) {
      <h2>"Your decision"</h2>
      <Holders offer={offer}/>
      // allow(unchecked-edit): the fields start blank, and replace nothing that was saved.
      <form id="decision" key={file.docket.id} on.submit={await decide(form)}>
        <fieldset class="choices" name="outcome" aria-label="Outcome">
          for outcome in Outcome.all.filter(
            it => it is :rejected or file.docket.evidence is not none
          )
              key outcome {
            <label>
              <input
                type="radio"
                name="outcome"
                value={outcome.name}
                checked={@chosen == outcome}
                on.change={@chosen = outcome}
                required
              />
              {choice_label(outcome)}
            </label>
          }
        </fieldset>
        if @chosen is some(:upheld) {
          <RemedyFields price={file.docket.price} offer={offer} kind={edit @kind}/>
        }
        <TextField label="Reasons, which the buyer will read" name="reasons" required/>
        <small class="muted">
          "The decision keeps the wording and the sums on this screen, and can't be edited."
        </small>
        <button class="primary">"Record the decision"</button>
      </form>
    } else {
      <h2>"Waiting for a manager"</h2>
    }
    <button class="link" on.click={@is_sending_back = true}>"Send back to the clerks"</button>
  </section>
  if @is_sending_back {
    <ReasonDialog
      title="Send it back to the clerks?"
      detail="Say what needs checking. Only the staff see this."
      accept="Send it back"
      on.accept={await send_back(value)}
      on.close={@is_sending_back = false}
    />
  }
}
