// The lot's other complaints, with what they and this one have been awarded and paid.
import extra/data_table { Query }
import ../../share/warsaw
import ../../src/other_complaints { Card, Cards }
import ./status_badge { StatusBadge }
import ./sum { Sum }

const title = "Other complaints about this lot"

pub view OtherComplaints(cards: Cards) {
  live is_printed = cards.on_screen == cards.on_paper

  if cards.on_screen is some(card) {
    <OthersCard card={card} class.on-screen={not @is_printed}/>
  }
  if not @is_printed and cards.on_paper is some(card) { <OthersCard card={card} class="on-paper"/> }
}

view OthersCard(card: Card, ...section) {
  live columns = [
    data_table.column("filed_at", "Made", sortable: false),
    data_table.column("buyer", "Buyer", sortable: false, cell_class: "wrap"),
    data_table.column("disputed", "Disputes", sortable: false, cell_class: "wrap"),
    data_table.column("status", "Status", sortable: false),
    data_table.column("awarded", "Awarded", sortable: false, numeric: true),
    data_table.column("paid", "Paid", sortable: false, numeric: true),
  ]

  // Every line is on the one page, so that all are printed and the totals add up.
  live table =
    data_table.table(card.lines, line => line.id, @columns, Query { page_size: card.lines.size })

  <section class="card others" ...>
    <h2>{title}</h2>
    <data_table.Table table={@table} label={title}>
      view cell(line, field) {
        match field {
          "filed_at" => <a href="/complaints/{line.id}">{warsaw.day_text_of(line.filed_at)}</a>
          "status" => <StatusBadge status={line.status}/>
          "awarded" => <Sum of={line.awarded}/>
          "paid" => <Sum of={line.paid}/>
          else => "{@table.cell_text(line, field)}"
        }
      }
    </data_table.Table>
    <dl class="facts terms">
      <div><dt>"Total awarded"</dt><dd><Sum of={card.awarded}/></dd></div>
      <div><dt>"Total paid"</dt><dd><Sum of={card.paid}/></dd></div>
    </dl>
    <small class="muted">"The totals include this complaint."</small>
  </section>
}
