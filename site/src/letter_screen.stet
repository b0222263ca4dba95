// One decision by itself, to read or to print.
import icons { Icon }
import ../../share/warsaw
import ../../src/case_file
import ../../src/decisions
import ./decided { Verdict }
import ./evidence_view { EvidenceView }
import ./layout { Shell }
import ./texts { sale_text }

view LetterScreen(id: Text, number: Int) at "/complaints/{id}/decisions/{number}" in Shell {
  live file = await Server.case_file.one(id)
  live decided = await Server.decisions.of(id)

  <title>"Decision on a complaint"</title>
  <div class="row on-screen">
    <a href="/complaints/{id}">"Back to the complaint"</a>
    <button class="end" on.click={Window.print()}><Icon name={icons.printer}/>"Print"</button>
  </div>
  if @decided.first_where(it => it.number == number) is some(shown) {
    heading = shown.evidence?.entry.heading else @file.statement.lot
    <article class="sections letter">
      <hgroup>
        <h1>"Decision on {heading.label()}"</h1>
        <p>{sale_text(heading)}</p>
        <p>"To {@file.buyer}, about the complaint of {warsaw.day_text_of(@file.filed_at)}"</p>
      </hgroup>
      if number < @decided.size or not @file.docket.status.is_decided() {
        <p class="alert warning">"The complaint was reopened after this decision."</p>
      }
      <Verdict shown={shown}></Verdict>
      if shown.evidence is some(kept) {
        <EvidenceView shown={kept} found={@file.statement.found}/>
      }
    </article>
  } else {
    <h1>"This complaint has no such decision."</h1>
  }
}
