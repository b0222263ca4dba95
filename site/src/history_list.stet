// What has happened to a complaint, oldest first.
import ../../share/warsaw
import ../../src/history { ShownEvent }

pub view History(id: Text, events: List<ShownEvent>) {
  <section>
    <h2>"History"</h2>
    <ol class="history">
      for shown in events {
        <li>
          <p><strong>{shown.by.name}</strong>" {summary(shown)}"</p>
          <small class="muted">{warsaw.minute_text(shown.by.at)}</small>
          if shown.happening is :sent_back(words) | :reopened(words) {
            <blockquote class="written">{words}</blockquote>
          }
          if shown.happening is :decided(number, _) {
            <a href="/complaints/{id}/decisions/{number}">"Read decision {number}"</a>
          }
        </li>
      }
    </ol>
  </section>
}

fn summary(shown: ShownEvent) -> Text {
  match shown.happening {
    :filed => "made the complaint"
    :withdrawn => "withdrew the complaint"
    :matched(heading) => "matched it to {heading.label()}, of {heading.sale}"
    :bid_recorded(bid) => "entered the bid: {bid.channel.way}, {warsaw.exact_text(bid.at)}"
    :submitted => "checked the timeline, and sent it to a manager"
    :sent_back(_) => "sent it back to the clerks"
    :decided(_, outcome) => "{outcome.name} the complaint"
    :reopened(_) => "reopened the complaint"
  }
}
