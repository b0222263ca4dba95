// One complaint, for its buyer and for the staff. It prints only what the buyer can see.
import ../../share/catalog { Heading }
import ../../share/warsaw
import ../../src/case_file { CaseFile }
import ../../src/decisions
import ../../src/history
import ../../src/other_complaints
import ../../src/people
import ./cautions { cautions }
import ./checklist { Checklist }
import ./decided { Decided }
import ./evidence_view { EvidenceView }
import ./history_list { History }
import ./layout { Shell }
import ./other_complaints_card { OtherComplaints }
import ./private_notes { PrivateNotes }
import ./review { Review }
import ./settlement_card { SettlementCard }
import ./statement_card { StatementCard }
import ./status_badge { StatusBadge }
import ./sum { Sum }
import ./texts { sale_text }

view CaseScreen(id: Text) at "/complaints/{id}" in Shell {
  live file = await Server.case_file.one(id)
  live decided = await Server.decisions.of(id)
  live events = await Server.history.of(id)
  live others = await Server.other_complaints.of(id)

  <title>"Complaint about {buyers_heading(@file).label()}"</title>
  <CaseHeader file={@file}/>
  <div class="with-aside">
    <div class="sections">
      if @file.part is not :buyer { <LockedOut file={@file}/> }
      if @file.part is :onlooker {
        <p class="alert on-screen">
          "You have a complaint of your own about this lot, so you can only read this one."
        </p>
      }
      <SettlementCard file={@file}/>
      <OtherComplaints cards={@others}/>
      if @file.docket.status.is_open() { <OpenCase file={@file}/> }
      if @file.docket.status.is_decided() and @decided.last() is some(latest) {
        <Decided file={@file} latest={latest}/>
      }
      <History file={@file} events={@events}/>
    </div>
    <aside class="sections">
      if @file.allowed.has(:send_back) { <Review file={@file} events={@events}/> }
      <StatementCard file={@file}/>
      if @file.allowed.has(:note) { <PrivateNotes id={id}/> }
    </aside>
  </div>
}

// A buyer is shown the lot that the clerks matched only while a manager has the complaint.
fn buyers_heading(file: CaseFile) -> Heading {
  if file.docket.status is :ready { file.lot } else { file.statement.lot }
}

view LotHeading(heading: Heading, lot_id: Text? = none, ...hgroup) {
  <hgroup ...>
    <h1>{heading.label()}</h1>
    <p>
      {sale_text(heading)}
      if lot_id is some(id) { " · " <a href="/lots/{id}">"The lot's timeline"</a> }
    </p>
  </hgroup>
}

view CaseHeader(file: CaseFile) {
  <header>
    if file.part is :buyer {
      <LotHeading heading={file.lot}/>
    } else {
      <LotHeading class="on-screen" heading={file.lot} lot_id={file.docket.lot_id}/>
      <LotHeading class="on-paper" heading={buyers_heading(file)}/>
    }
    <div class="row">
      if file.docket.status.is_open() {
        <span class={if file.is_overdue { "danger" } else { "muted" }}>
          if file.is_overdue { "Overdue: the answer was due by " } else { "Answer due by " }
          {warsaw.day_text(file.due)}
        </span>
      }
      <StatusBadge status={file.docket.status}/>
    </div>
  </header>
}

view LockedOut(file: CaseFile) {
  live is_locked_out = Server.people.is_locked_out(file.buyer_id)

  if @is_locked_out == true {
    <p class="alert warning on-screen">
      "{file.buyer} can't sign in and gets no mail from here, so send them the answer another way."
    </p>
  }
}

// Until there's a decision, the evidence follows the timeline as it changes.
view OpenCase(file: CaseFile) {
  if file.allowed.has(:prepare) { <Checklist file={file}/> }
  if file.part is :buyer and file.docket.status is :checking {
    <p class="alert">
      "A clerk is looking up the catalog, your bid and every notice that was given. What you had been told will be shown here."
    </p>
  }
  if file.docket.status is :ready and file.docket.evidence is none {
    <p class="alert warning">
      "The clerks found no record of this purchase, so there's no description to rebuild."
    </p>
  }
  if not file.allowed.has(:prepare) and file.docket.price is some(price) {
    <p class="price" class.on-screen={file.docket.status is not :ready}>
      "The price on the invoice was " <strong><Sum of={price}/></strong> "."
    </p>
  }
  if file.docket.evidence is some(shown) {
    if file.part is not :buyer {
      for caution in cautions(shown, file.statement) {
        <p class="alert warning caution on-screen">{caution}</p>
      }
    }
    <div class="sections" class.on-screen={file.docket.status is not :ready}>
      <EvidenceView shown={shown} found={file.statement.found}/>
    </div>
  }
}
