// A complaint that has been decided, with the wording that the decision was based on.
import calls
import extra/diff_view
import extra/prose_diff { Paragraph }
import ../../share/catalog { Detail, Wording }
import ../../src/case_file { CaseFile }
import ../../src/decisions { ShownDecision }
import ./evidence_view { EvidenceView }
import ./form_dialog { ReasonDialog }
import ./signed { Signed }
import ./sum { Sum }

pub view Decided(file: CaseFile, latest: ShownDecision) {
  live decision = calls.deciding_on(file.docket)
  var is_reopening = false

  if file.docket.evidence is some(today)
      and latest.evidence is some(kept)
      and today.told != kept.told {
    <section class="card drift on-screen">
      <hgroup>
        <h2>"The timeline has changed since the decision"</h2>
        <p>
          "The decision keeps its wording. Rebuilt today, what the bidder was told would differ like this. A manager can reopen it."
        </p>
      </hgroup>
      <diff_view.Prose
        before={paragraphs(kept.told)}
        after={paragraphs(today.told)}
        whole_text={true}
      />
    </section>
  }
  <Verdict shown={latest}>
    <div class="row on-screen">
      <a class="button" href="/complaints/{file.docket.id}/decisions/{latest.number}">
        "Open as a letter"
      </a>
      if file.allowed.has(:reopen) { <button on.click={@is_reopening = true}>"Reopen"</button> }
    </div>
  </Verdict>
  if latest.evidence is some(kept) {
    <EvidenceView shown={kept} found={file.statement.found}/>
  }
  if @is_reopening {
    <ReasonDialog
      title="Reopen this complaint?"
      detail="It goes back to the clerks, and this decision stays on file, but nothing more is owed under it. The buyer will read your reason."
      accept="Reopen it"
      on.accept={await Server.decisions.reopen(@decision.seen, value)}
      on.close={@is_reopening = false}
    />
  }
}

pub view Verdict(shown: ShownDecision, children: view()) {
  <section class="card verdict {shown.outcome.name}">
    <h2>"The complaint is {shown.outcome.name}"</h2>
    <p class="wording">{shown.reasons}</p>
    <Terms shown={shown}/>
    <Signed
      verb={if shown.evidence is none { "Decided" } else { "Decided on the wording below" }}
      by={shown.by}
    />
    children()
  </section>
}

view Terms(shown: ShownDecision) {
  if shown.price is none and shown.remedy is none { return }

  <dl class="facts terms">
    if shown.price is some(price) { <div><dt>"Price"</dt><dd><Sum of={price}/></dd></div> }
    if shown.remedy is some(remedy) {
      <div>
        <dt>"Remedy"</dt>
        <dd>
          match remedy {
            :refund(award) => {
              "A refund of " <Sum of={award}/> ", and the lot comes back"
            }
            :reduction(award) => { "A reduction of " <Sum of={award}/> }
            :no_money => "No money"
          }
        </dd>
      </div>
    }
  </dl>
}

fn paragraphs(wording: Wording) -> List<Paragraph> {
  prose_diff.from_text(Detail.all.map(detail => "{detail.label}: {wording.of(detail)}").join("\n"))
}
