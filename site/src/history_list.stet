// What has happened to a complaint, oldest first.
import ../../share/money
import ../../share/told { Bid }
import ../../share/warsaw
import ../../src/case_file { CaseFile }
import ../../src/history { ShownEvent }
import ./attachment { Attachment }
import ./message_form { MessageForm }
import ./texts { settlement_entry_text }

pub view History(file: CaseFile, events: List<ShownEvent>) {
  <section>
    <h2>"History and messages"</h2>
    <ol class="history">
      for shown in events {
        <li class.buyers={shown.is_buyers} class.on-screen={shown.is_for_staff}>
          <p><strong>{shown.by.name}</strong>" {summary(shown)}"</p>
          <small class="muted">{warsaw.minute_text(shown.by.at)}</small>
          match shown.happening {
            :bid_entered(recorded) if not recorded.source.is_blank() => <blockquote class="written">
              "Source: {recorded.source}"
            </blockquote>
            :settled(:paid(payment))
              if not payment.reference.is_blank() => <blockquote class="written">
                "Reference: {payment.reference}"
              </blockquote>
            :wrote(text) => <blockquote class="written">{text}</blockquote>
            :untraced(reason)
              | :sent_back(reason)
              | :struck(_, _, reason)
              | :reopened(reason) => <blockquote class="written">{reason}</blockquote>
            :decided(number, _) => <a href="/complaints/{file.docket.id}/decisions/{number}">
              "Read decision {number}"
            </a>
            :attached(name, is_picture) => <Attachment
              address="/files/{file.docket.id}/{shown.id}"
              name={name}
              is_picture={is_picture}
            />
            else => {}
          }
        </li>
      }
    </ol>
    if file.allowed.has(:write) { <MessageForm file={file}/> }
  </section>
}

fn summary(shown: ShownEvent) -> Text {
  match shown.happening {
    :filed => "made the complaint"
    :withdrawn => "withdrew the complaint"
    :matched(heading) => "matched it to {heading.label()}, of {heading.sale}"
    :bid_recorded(bid) => bid_summary(bid)
    :bid_entered(recorded) => bid_summary(recorded.bid)
    :price_entered(price) => "entered the price: {money.text(price)}"
    :submitted => "checked the timeline, and sent it to a manager"
    :untraced(_) => "couldn't trace the purchase, and sent it to a manager"
    :sent_back(_) => "sent it back to the clerks, with a reason for the staff"
    :decided(_, outcome) => "{outcome.name} the complaint"
    :reopened(_) => "reopened the complaint"
    :settled(entry) => "recorded {settlement_entry_text(entry)}"
    :struck(_, entry, _) => "struck out {settlement_entry_text(entry)}"
    :wrote(_) => "wrote"
    :attached(_, _) => "attached a file"
  }
}

fn bid_summary(bid: Bid) -> Text {
  "entered the bid: {bid.channel.way}, {warsaw.exact_text(bid.at)}"
}
