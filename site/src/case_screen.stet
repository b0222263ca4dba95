// One complaint, for its buyer and for the staff.
import widgets/dialog
import ../../share/warsaw
import ../../src/case_file { CaseFile }
import ../../src/complaints
import ../../src/decisions
import ../../src/history
import ../../src/people
import ./cautions { cautions }
import ./checklist { Checklist }
import ./decided { Decided }
import ./evidence_view { EvidenceView }
import ./history_list { History }
import ./layout { Shell }
import ./private_notes { PrivateNotes }
import ./review { Review }
import ./status_badge { StatusBadge }

view CaseScreen(id: Text) at "/complaints/{id}" in Shell {
  live file = await Server.case_file.one(id)
  live decided = await Server.decisions.of(id)
  live events = await Server.history.of(id)
  live heading = @file.lot

  <title>"Complaint about {@heading.label()}"</title>
  <header>
    <hgroup>
      <h1>{@heading.label()}</h1>
      <p>
        "{@heading.sale}, {warsaw.day_text(@heading.held_on)}"
        if @file.part is not :buyer and @file.docket.lot_id is some(lot_id) {
          " · " <a href="/lots/{lot_id}">"The lot's timeline"</a>
        }
      </p>
    </hgroup>
    <div class="row">
      if @file.docket.status.is_open() {
        <span class={if @file.is_overdue { "danger" } else { "muted" }}>
          if @file.is_overdue { "Overdue: the answer was due by " } else { "Answer due by " }
          {warsaw.day_text(@file.due)}
        </span>
      }
      <StatusBadge status={@file.docket.status}/>
    </div>
  </header>
  <div class="with-aside">
    <div class="sections">
      if @file.allowed.has(:prepare) { <Checklist file={@file}/> }
      if @file.part is :buyer and @file.docket.status is :checking {
        <p class="alert">
          "A clerk is looking up the catalog, your bid and every notice that was given. What you had been told will be shown here."
        </p>
      }
      if @file.docket.status is :ready and @file.docket.evidence is none {
        <p class="alert warning">
          "The clerks found no record of this purchase, so there's no description to rebuild."
        </p>
      }
      if @file.docket.status.is_open() and @file.docket.evidence is some(shown) {
        if @file.part is not :buyer {
          for caution in cautions(shown, @file.statement) {
            <p class="alert warning caution">{caution}</p>
          }
        }
        <EvidenceView shown={shown} found={@file.statement.found}/>
      }
      if @file.docket.status.is_decided() and @decided.last() is some(latest) {
        <Decided file={@file} latest={latest}/>
      }
      <History file={@file} events={@events}/>
    </div>
    <aside class="sections">
      if @file.allowed.has(:send_back) { <Review file={@file}/> }
      <StatementCard file={@file}/>
      if @file.allowed.has(:note) { <PrivateNotes id={id}/> }
    </aside>
  </div>
}

view StatementCard(file: CaseFile) {
  live said = file.statement

  <section class="card statement">
    <h2>
      if file.part is :buyer { "What you told us" } else { "What {file.buyer} says" }
    </h2>
    <dl class="facts">
      if file.part is not :buyer { <BuyersEmail id={file.buyer_id}/> }
      <div><dt>"Bought"</dt><dd>"{@said.lot.label()}, bidding {@said.channel.way}"</dd></div>
      for detail in @said.found.details() key detail {
        <div>
          <dt>"The real {detail.name}"</dt><dd class="wording">{@said.found.of(detail) else ""}</dd>
        </div>
      }
    </dl>
    if not @said.story.is_blank() { <p class="written">{@said.story}</p> }
    if file.allowed.has(:withdraw) {
      <button on.click={await withdraw(file.docket.id)}>"Withdraw the complaint"</button>
    }
  </section>
}

view BuyersEmail(id: Text) {
  live email = Server.people.email_of(id)

  if @email is some(some(address)) { <div><dt>"Confirmed email"</dt><dd>{address}</dd></div> }
}

fn withdraw(id: Text) {
  is_sure = await dialog.confirm(
    "Withdraw this complaint?",
    detail: "Nobody will decide it, and this can't be undone.",
    accept: "Withdraw it",
    is_destructive: true,
  )

  if is_sure { await Server.complaints.withdraw(id) }
}
