// A buyer's list of their complaints.
import icons { Icon }
import ../../share/warsaw
import ../../src/complaints { ListedComplaint }
import ./status_badge { StatusBadge }
import ./sum { Sum }
import ./texts { due_text, sale_text }

pub view OwnComplaints(listed: List<ListedComplaint>) {
  <title>"Your complaints"</title>
  <header>
    <hgroup>
      <h1>"Your complaints"</h1>
      <p>"We judge each by the lot's description as it stood for you when you bid."</p>
    </hgroup>
    <a class="button primary" href="/complain"><Icon name={icons.plus}/>"Make a complaint"</a>
  </header>
  if listed.is_empty() {
    <p class="empty">"You have no complaints. If a lot isn't what was described, tell us."</p>
  }
  <ul class="tickets">
    for complaint in listed {
      <li class="card">
        <StatusBadge status={complaint.status}/>
        <h2><a href="/complaints/{complaint.id}">{complaint.lot.label()}</a></h2>
        <p class="muted">{sale_text(complaint.lot)}</p>
        <p>"You disputed: {complaint.disputed}"</p>
        if complaint.status.is_open() { <p>"Answer due by {warsaw.day_text(complaint.due)}"</p> }
        if complaint.balance.owed > 0 {
          <p>
            "We owe you "
            <strong><Sum of={complaint.balance.owed}/></strong>
            ". {due_text(complaint.balance)}"
          </p>
        }
      </li>
    }
  </ul>
}
