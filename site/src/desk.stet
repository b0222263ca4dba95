// The staff's list of complaints.
import extra/data_table { DataTable, FilterOption }
import widgets/tabs
import ../../share/money { Zloty }
import ../../share/statement { Status }
import ../../share/warsaw
import ../../src/complaints { ListedComplaint }
import ../../src/settling { Balance }
import ./status_badge { StatusBadge }
import ./sum { Sum }

pub table Tray | label: Str      | order: Str    | if_empty: Str {
  to_do        | "To do"         | "due"         | "Nothing is waiting."
  to_settle    | "To settle"     | "balance.due" | "No money is owed."
  closed       | "Closed"        | "-filed_at"   | "No complaint has been closed yet."
  drifted      | "Changed since" | "-filed_at"   | "Every decision still agrees with its timeline."
  everything   | "All"           | "-filed_at"   | "Nobody has complained yet."
}

fn Tray.holds(self, complaint: ListedComplaint) -> Bool {
  match self {
    :to_do => complaint.status.is_open() or complaint.awaits_reply
    :to_settle => complaint.balance.owed > 0
    :closed => not complaint.status.is_open()
    :drifted => complaint.has_drifted
    :everything => true
  }
}

fn total_owed(listed: [ListedComplaint]) -> Zloty {
  var total: Zloty = 0
  for complaint in listed {
    total = total.checked_add(complaint.balance.owed) else panic("that takes 900 million awards")
  }

  total
}

pub view Desk(listed: List<ListedComplaint>, edit tray: Tray) {
  live overdue = listed.count(it => it.is_overdue)

  <title>"Complaints"</title>
  <header><h1>"Complaints"</h1></header>
  <dl class="stats">
    <div><dt>"With the clerks"</dt><dd>{listed.count(it => it.status is :checking)}</dd></div>
    <div><dt>"With a manager"</dt><dd>{listed.count(it => it.status is :ready)}</dd></div>
    <div><dt>"Answers overdue"</dt><dd class.danger={@overdue > 0}>{@overdue}</dd></div>
    <div>
      <dt>"Timeline changed after a decision"</dt><dd>{listed.count(it => it.has_drifted)}</dd>
    </div>
    <div><dt>"Owed to buyers"</dt><dd><Sum of={total_owed(listed)}/></dd></div>
  </dl>
  <tabs.Tabs
    id="trays"
    aria-label="Trays"
    items={Tray.all}
    selected={@tray}
    on.select={@tray = value}
  >
    view label(choice) { "{choice.label} ({listed.count(it => choice.holds(it))})" }
  </tabs.Tabs>
  <tabs.Panel id="trays">
    // Of those that are due on the same day, the oldest goes first.
    <TrayTable key={@tray} tray={@tray} rows={listed.filter(it => @tray.holds(it)).reversed()}/>
  </tabs.Panel>
}

fn last_columns(tray: Tray) -> List<data_table.Column> {
  if tray is not :to_settle { return [data_table.column("due", "Answer by")] }
  [
    data_table.column("balance.owed", "Owed", numeric: true),
    data_table.column("balance.due", "Pay by"),
  ]
}

view TrayTable(tray: Tray, rows: List<ListedComplaint>) {
  live columns = [
    data_table.column("lot.title", "Lot", cell_class: "wrap", also_shows: [
      "lot.number", "lot.sale",
    ]),
    data_table.column("buyer", "Buyer", cell_class: "wrap"),
    data_table.column("disputed", "Disputes", cell_class: "wrap"),
    data_table.column("status", "Status", options: Status.all.map(it => FilterOption {
      value: it.name,
      label: it.label,
    })),
    data_table.column("filed_at", "Made"),
  ] + last_columns(tray)
  live table = data_table.table(rows, row => row.id, @columns, default_sort: tray.order)

  <DataTable table={@table} label="Complaints" empty={tray.if_empty}>
    view cell(row, field) {
      match field {
        "lot.title" => <div class="stack tight">
          <a class="row-link" href="/complaints/{row.id}">{row.lot.label()}</a>
          <small class="muted">{row.lot.sale}</small>
        </div>
        "status" => <div class="row flags">
          <StatusBadge status={row.status}/>
          if row.awaits_reply { <span class="badge primary">"Buyer wrote"</span> }
          if row.has_drifted { <span class="badge warning">"Timeline changed"</span> }
          if row.balance.overpaid > 0 { <span class="badge danger">"Overpaid"</span> }
        </div>
        "filed_at" => "{warsaw.day_text_of(row.filed_at)}"
        "due" => <DueDay row={row}/>
        "balance.owed" => <Sum of={row.balance.owed}/>
        "balance.due" => <PayDay balance={row.balance}/>
        else => "{@table.cell_text(row, field)}"
      }
    }
  </DataTable>
}

view DueDay(row: ListedComplaint) {
  if row.is_overdue {
    <strong class="danger">"{warsaw.day_text(row.due)}, overdue"</strong>
  } else if row.status.is_open() {
    "{warsaw.day_text(row.due)}"
  }
}

view PayDay(balance: Balance) {
  match balance.due {
    some(day) if balance.is_overdue => <strong class="danger">
      "{warsaw.day_text(day)}, overdue"
    </strong>
    some(day) => "{warsaw.day_text(day)}"
    none => <span class="muted">"Awaits the lot"</span>
  }
}
