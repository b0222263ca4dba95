// The part of a manager's form in which they choose a remedy.
import ../../share/money { Amount, TypedAmount }
import ../../src/remedies { Choice, Offer }
import ./layout { Field }
import ./status_badge { StatusBadge }
import ./sum { Sum }

pub type RemedyKind = refund | reduction | no_money

// Reads the fields "remedy" and "reduction".
pub fn choice_of(kind: RemedyKind?, reduction: TypedAmount?) -> Choice? {
  match try kind {
    :refund => :refund
    :reduction => :reduction(try reduction)
    :no_money => :no_money
  }
}

pub view RemedyFields(price: Amount?, offer: Offer, edit kind: RemedyKind?) {
  <fieldset class="choices remedies" name="remedy">
    <legend>"Remedy"</legend>
    if offer.available is some(available) {
      <KindOption option={:refund} kind={edit @kind}>
        "Refund " <Sum of={available}/> ", and take the lot back"
      </KindOption>
      <KindOption option={:reduction} kind={edit @kind}>"Reduce the price"</KindOption>
    }
    <KindOption option={:no_money} kind={edit @kind}>"No money"</KindOption>
  </fieldset>
  if price is none {
    <small class="muted">"To award money, send it back to the clerks for a price."</small>
  } else if offer.available is not none and @kind is some(:reduction) {
    <Field label="Reduce it by, in zł" name="reduction" inputmode="decimal" required/>
  }
}

view KindOption(option: RemedyKind, edit kind: RemedyKind?, children: view()) {
  <label>
    <input
      type="radio"
      name="remedy"
      value={option.name}
      checked={@kind == option}
      on.change={@kind = option}
      required
    />
    <span>children()</span>
  </label>
}

// Says why less than the price is available.
pub view Holders(offer: Offer) {
  if offer.holders.is_empty() { return }

  <div class="holders stack tight">
    <p class="alert warning">
      if offer.holders.any(it => not it.is_same_buyer) {
        "Another buyer's complaint holds money for this lot, so none can be awarded here."
      } else if offer.available is some(available) {
        <span>"This buyer's other complaints about the lot leave " <Sum of={available}/> "."</span>
      } else {
        "This buyer's other complaints hold money for the lot, and none is available here."
      }
    </p>
    <ul class="list">
      for holder in offer.holders {
        <li>
          <div>
            <a href="/complaints/{holder.id}">{holder.buyer}</a>
            <small>
              "Holds " <Sum of={holder.held}/>
              if holder.price is some(price) { " of " <Sum of={price}/> }
            </small>
          </div>
          <StatusBadge status={holder.status}/>
        </li>
      }
    </ul>
  </div>
}
