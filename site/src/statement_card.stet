// What the buyer wrote when they complained.
import widgets/dialog
import ../../src/case_file { CaseFile }
import ../../src/complaints
import ../../src/people

pub view StatementCard(file: CaseFile) {
  live said = file.statement

  <section class="card statement">
    <h2>
      if file.part is :buyer { "What you told us" } else { "What {file.buyer} says" }
    </h2>
    <dl class="facts">
      if file.part is not :buyer { <BuyersEmail id={file.buyer_id}/> }
      <div><dt>"Bought"</dt><dd>"{@said.lot.label()}, bidding {@said.channel.way}"</dd></div>
      for detail in @said.found.details() key detail {
        <div>
          <dt>"The real {detail.name}"</dt><dd class="wording">{@said.found.of(detail) else ""}</dd>
        </div>
      }
    </dl>
    if not @said.story.is_blank() { <p class="written">{@said.story}</p> }
    if file.allowed.has(:withdraw) {
      <button on.click={await withdraw(file.docket.id)}>"Withdraw the complaint"</button>
    }
  </section>
}

view BuyersEmail(id: Text) {
  live email = Server.people.email_of(id)

  if @email is some(some(address)) {
    <div class="on-screen"><dt>"Confirmed email"</dt><dd>{address}</dd></div>
  }
}

fn withdraw(id: Text) {
  is_sure = await dialog.confirm(
    "Withdraw this complaint?",
    detail: "Nobody will decide it, and this can't be undone.",
    accept: "Withdraw it",
    is_destructive: true,
  )

  if is_sure { await Server.complaints.withdraw(id) }
}
