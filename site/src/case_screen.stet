// One complaint, for its buyer and for the staff.
import widgets/dialog
import ../../share/warsaw
import ../../src/case_file { CaseFile }
import ../../src/complaints
import ../../src/history
import ./history_list { History }
import ./layout { Shell }
import ./status_badge { StatusBadge }

view CaseScreen(id: Text) at "/complaints/{id}" in Shell {
  live file = await Server.case_file.one(id)
  live events = await Server.history.of(id)
  live heading = @file.lot

  <title>"Complaint about {@heading.label()}"</title>
  <header>
    <hgroup>
      <h1>{@heading.label()}</h1>
      <p>"{@heading.sale}, {warsaw.day_text(@heading.held_on)}"</p>
    </hgroup>
    <div class="row">
      if @file.docket.status.is_open() {
        <span class={if @file.is_overdue { "danger" } else { "muted" }}>
          if @file.is_overdue { "Overdue: the answer was due by " } else { "Answer due by " }
          {warsaw.day_text(@file.due)}
        </span>
      }
      <StatusBadge status={@file.docket.status}/>
    </div>
  </header>
  <div class="with-aside">
    <div class="sections">
      <History events={@events}/>
    </div>
    <aside class="sections"><StatementCard file={@file}/></aside>
  </div>
}

view StatementCard(file: CaseFile) {
  live said = file.statement

  <section class="card statement">
    <h2>
      if file.part is :buyer { "What you told us" } else { "What {file.buyer} says" }
    </h2>
    <dl class="facts">
      <div><dt>"Bought"</dt><dd>"{@said.lot.label()}, bidding {@said.channel.way}"</dd></div>
      for detail in @said.found.details() key detail {
        <div>
          <dt>"The real {detail.name}"</dt><dd class="wording">{@said.found.of(detail) else ""}</dd>
        </div>
      }
    </dl>
    if not @said.story.is_blank() { <p class="written">{@said.story}</p> }
    if file.allowed.has(:withdraw) {
      <button on.click={await withdraw(file.docket.id)}>"Withdraw the complaint"</button>
    }
  </section>
}

fn withdraw(id: Text) {
  is_sure = await dialog.confirm(
    "Withdraw this complaint?",
    detail: "Nobody will decide it, and this can't be undone.",
    accept: "Withdraw it",
    is_destructive: true,
  )

  if is_sure { await Server.complaints.withdraw(id) }
}
