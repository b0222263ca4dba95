// What the house owes on a complaint, and the returns and payments that have been recorded.
import ../../share/warsaw
import ../../src/case_file { CaseFile }
import ../../src/rows/settlement { SettlementEntry }
import ../../src/settling { ShownSettlementEntry }
import ./form_dialog { ReasonDialog }
import ./settling_forms { PaymentDialog, ReturnDialog }
import ./signed { Signed }
import ./sum { Sum }
import ./texts { due_text, settlement_entry_text }

type Form = lot_return | payment

pub view SettlementCard(file: CaseFile) {
  live balance = file.balance
  var open: Form? = none

  if @balance.awarded > 0 or not file.entries.is_empty() {
    <section class="card settlement">
      <h2>"Settlement"</h2>
      <dl class="facts terms">
        <div><dt>"Awarded"</dt><dd><Sum of={@balance.awarded}/></dd></div>
        <div><dt>"Paid"</dt><dd><Sum of={@balance.paid}/></dd></div>
        if @balance.overpaid > 0 {
          <div><dt>"Overpaid"</dt><dd class="danger"><Sum of={@balance.overpaid}/></dd></div>
        } else {
          <div><dt>"Owed"</dt><dd><Sum of={@balance.owed}/></dd></div>
        }
      </dl>
      <p class="due" class.danger={@balance.is_overdue}>
        if file.docket.status.is_open() {
          "No award stands. What's recorded here counts toward the next decision."
        } else {
          {due_text(@balance)}
        }
      </p>
      if not file.entries.is_empty() {
        <ul class="list entries">
          for shown in file.entries {
            <EntryRow id={file.docket.id} shown={shown} may_strike={file.allowed.has(:strike)}/>
          }
        </ul>
      }
      if file.allowed.has(:settle) and @balance.awaits_lot {
        <button class="primary on-screen" on.click={@open = :lot_return}>
          "Record the lot's return"
        </button>
      } else if file.allowed.has(:settle) and @balance.owed > 0 {
        <button class="primary on-screen" on.click={@open = :payment}>"Record a payment"</button>
      }
    </section>
  }
  if @open is some(:lot_return) { <ReturnDialog file={file} on.close={@open = none}/> }
  if @open is some(:payment) { <PaymentDialog file={file} on.close={@open = none}/> }
}

view EntryRow(id: Text, shown: ShownSettlementEntry, may_strike: Bool) {
  var is_striking = false

  <li>
    <div class="stack tight">
      if shown.struck is none {
        <strong><EntryText entry={shown.entry}/></strong>
      } else {
        <del><EntryText entry={shown.entry}/></del>
      }
      if shown.entry is :paid(payment) and not payment.reference.is_blank() {
        <p class="written">"Reference: {payment.reference}"</p>
      }
      <Signed verb="Recorded" by={shown.entered}/>
      if shown.struck is some(strike) {
        <p class="written">{strike.reason}</p>
        <Signed verb="Struck out" by={strike.by}/>
      }
    </div>
    if may_strike and shown.struck is none {
      <button
        class="link on-screen"
        aria-label="Strike out entry {shown.number}"
        on.click={@is_striking = true}
      >
        "Strike out"
      </button>
    }
    if @is_striking {
      <ReasonDialog
        title="Strike out {settlement_entry_text(shown.entry)}?"
        detail="Do this only if it's a mistake. It stays on file, but counts for nothing. The buyer will read your reason."
        accept="Strike it out"
        on.accept={await Server.settling.strike(id, shown.number, value)}
        on.close={@is_striking = false}
      />
    }
  </li>
}

view EntryText(entry: SettlementEntry) {
  match entry {
    :returned(day) => "The lot came back on {warsaw.day_text(day)}"
    :paid(payment) => {
      <Sum of={payment.amount}/> " paid on {warsaw.day_text(payment.day)}"
    }
  }
}
