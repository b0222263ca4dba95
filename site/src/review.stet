// What the staff can do with a complaint that's waiting for a manager.
import calls
import ../../share/money { Amount, TypedAmount }
import ../../share/statement { Outcome }
import ../../src/case_file { CaseFile }
import ../../src/casework
import ../../src/decisions
import ../../src/history { ShownEvent }
import ../../src/remedies { Choice }
import ../../src/rows/stamp { Reason }
import ./form_dialog { ReasonDialog }
import ./layout { TextField }
import ./remedy_fields { Holders, RemedyFields, RemedyKind }

table choice_label(outcome: Outcome) -> Str {
  :upheld   => "Uphold"
  :rejected => "Reject"
}

fn buyers_lines(events: [ShownEvent]) -> List<Text> {
  events.filter(it => it.is_buyers).map(it => it.id)
}

// The form isn't in a dialog, so that the manager can read the evidence while they write.
// `events` are those that the screen shows.
pub view Review(file: CaseFile, events: List<ShownEvent>) {
  live decision = calls.deciding_on(file.docket)
  live refund = calls.deciding_on(file.offer?.available)
  var chosen: Outcome? = none
  var kind: RemedyKind? = none
  var is_sending_back = false

  // A line that arrives while they write is easily missed. So it only counts as shown once it has
  // been drawn and they have been told of it.
  var known_lines = buyers_lines(events)

  fn decide(outcome: Outcome, reasons: Reason, remedy: RemedyKind?, reduction: TypedAmount?) {
    choice: Choice? = match remedy {
      some(:refund) => :refund
      some(:reduction) => reduction.map(typed => Choice.reduction(typed))
      some(:no_money) => :no_money
      none => none
    }

    // allow(unchecked-edit): only a refund depends on the offer. The server checks that a reduction fits.
    offered = if choice is some(:refund) { @refund.seen } else { calls.Seen.of<Amount?>(none) }
    shown = buyers_lines(events).filter(it => @known_lines.has(it))
    await Server.decisions.decide(
      @decision.seen,
      outcome,
      reasons,
      shown_lines: shown,
      choice: choice,
      offered: offered,
    ) catch e {
      if e.code == "buyer_wrote" {
        @known_lines = buyers_lines(await Server.history.of(file.docket.id))
      }

      fail e
    }
  }

  <section class="card review on-screen">
    if file.offer is some(offer) {
      <h2>"Your decision"</h2>
      <Holders offer={offer}/>
      // allow(unchecked-edit): the fields start blank, and replace nothing that was saved.
      <form key={file.docket.id} on.submit={await decide(form)}>
        <fieldset class="choices" name="outcome" aria-label="Outcome">
          for outcome in Outcome.all.filter(
            it => it is :rejected or file.docket.evidence is not none
          )
              key outcome {
            <label>
              <input
                type="radio"
                name="outcome"
                value={outcome.name}
                checked={@chosen == outcome}
                on.change={@chosen = outcome}
                required
              />
              {choice_label(outcome)}
            </label>
          }
        </fieldset>
        if @chosen is some(:upheld) {
          <RemedyFields price={file.docket.price} offer={offer} kind={edit @kind}/>
        }
        <TextField label="Reasons, which the buyer will read" name="reasons" required/>
        <small class="muted">
          "The decision keeps the wording and the sums on this screen, and can't be edited."
        </small>
        <button class="primary">"Record the decision"</button>
      </form>
    } else {
      <h2>"Waiting for a manager"</h2>
    }
    <button class="link" on.click={@is_sending_back = true}>"Send back to the clerks"</button>
  </section>
  if @is_sending_back {
    <ReasonDialog
      title="Send it back to the clerks?"
      detail="Say what needs checking. Only the staff see this."
      accept="Send it back"
      on.accept={await Server.casework.send_back(@decision.seen, value)}
      on.close={@is_sending_back = false}
    />
  }
}
