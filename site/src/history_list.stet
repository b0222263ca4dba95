// What has happened to a complaint, oldest first.
import ../../share/warsaw
import ../../src/history { ShownEvent }

pub view History(events: List<ShownEvent>) {
  <section>
    <h2>"History"</h2>
    <ol class="history">
      for shown in events {
        <li>
          <p><strong>{shown.by.name}</strong>" {summary(shown)}"</p>
          <small class="muted">{warsaw.minute_text(shown.by.at)}</small>
        </li>
      }
    </ol>
  </section>
}

fn summary(shown: ShownEvent) -> Text {
  match shown.happening {
    :filed => "made the complaint"
    :withdrawn => "withdrew the complaint"
  }
}
