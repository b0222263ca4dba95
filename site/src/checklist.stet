// The steps that a clerk takes to get a complaint ready for a manager.
import calls
import icons { Icon }
import ../../share/warsaw
import ../../src/case_file { CaseFile }
import ../../src/casework
import ./bid_form { BidDialog }
import ./form_dialog { ReasonDialog }
import ./lot_picker { LotPicker }
import ./price_form { PriceDialog }
import ./sum { Sum }

type Form = lot | bid | price | untraced

pub view Checklist(file: CaseFile) {
  live evidence = file.docket.evidence
  live decision = calls.deciding_on(file.docket)
  var open: Form? = none

  <section class="card checklist on-screen">
    <h2>"Get it ready for a manager"</h2>
    <ol>
      <Step title="Find the lot" is_done={file.docket.lot_id is not none}>
        if file.docket.lot_id is none {
          <p>"Match it to a lot on file, or copy one from the catalog."</p>
          <button class="primary" on.click={@open = :lot}>"Choose the lot"</button>
        } else {
          <p>"{file.lot.label()}, of {file.lot.sale}"</p>
          if file.entries.all(it => it.struck is not none) {
            <button on.click={@open = :lot}>"Change the lot"</button>
          } else {
            <p>"It can't be changed while a payment or a return stands."</p>
          }
        }
      </Step>
      <Step title="Enter the bid" is_done={@evidence is not none}>
        if @evidence is some(shown) {
          <p>"Placed {shown.bid.channel.way}, {warsaw.exact_text(shown.bid.at)}"</p>
          <button on.click={@open = :bid}>"Change the bid"</button>
        } else {
          <p>
            "Check in the house's records that this buyer won the lot, and when and how they bid."
          </p>
          if file.docket.lot_id is not none {
            <button class="primary" on.click={@open = :bid}>"Enter the bid"</button>
          }
        }
      </Step>
      <Step title="Enter the price" is_done={file.docket.price is not none}>
        if file.docket.price is some(price) {
          <p>"Invoiced at " <Sum of={price}/></p>
          <button on.click={@open = :price}>"Change the price"</button>
        } else {
          <p>"You can send it on without one, but a manager then can't award any money."</p>
          if file.docket.lot_id is not none {
            <button on.click={@open = :price}>"Enter the price"</button>
          }
        }
      </Step>
      <Step title="Check the notices" is_done={false}>
        <p>
          "Enter every one that was given, through any channel. The buyer sees them once you send this on."
        </p>
        if file.docket.lot_id is some(lot_id) {
          <a class="button" href="/lots/{lot_id}">"Open the timeline"</a>
        }
      </Step>
    </ol>
    <div class="row">
      if @evidence is not none {
        <button class="primary" on.click={await Server.casework.submit(@decision.seen)}>
          "Send to a manager"
        </button>
      }
      <button class="link end" on.click={@open = :untraced}>
        "We have no record of this purchase"
      </button>
    </div>
  </section>
  if @open is some(:lot) { <LotPicker file={file} on.close={@open = none}/> }
  if @open is some(:untraced) {
    <ReasonDialog
      title="Send it on without a bid?"
      detail="Say what you looked for. The buyer will read this. A manager can then reject the complaint or send it back, but can't uphold it."
      accept="Send it on"
      on.accept={await Server.casework.submit_untraced(@decision.seen, value)}
      on.close={@open = none}
    />
  }
  if @open is some(:bid) and file.docket.lot_id is some(lot_id) {
    <BidDialog file={file} lot_id={lot_id} on.close={@open = none}/>
  }
  if @open is some(:price) and file.docket.lot_id is some(lot_id) {
    <PriceDialog file={file} lot_id={lot_id} on.close={@open = none}/>
  }
}

view Step(title: Str, is_done: Bool, children: view()) {
  <li class.done={is_done}>
    <span class="tick">
      if is_done {
        <Icon name={icons.check}/><span class="sr-only">"Done"</span>
      }
    </span>
    <h3>{title}</h3>
    children()
  </li>
}
