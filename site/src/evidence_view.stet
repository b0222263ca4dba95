// What a bidder had been told, beside the catalog and what they found.
import fields
import extra/data_table
import ../../share/catalog { Detail }
import ../../share/evidence { Evidence }
import ../../share/notice { Corrections }
import ../../share/told
import ../../share/warsaw
import ./timeline { Timeline }

// `found` is blank if the buyer doesn't dispute the detail, and `origin` if no notice changed it.
data Line { detail: Detail, printed: Text, told: Text, origin: Text, found: Text }
Line is fields.Fields

fn line_of(shown: Evidence, found: Corrections, detail: Detail) -> Line {
  winner = told.winning_position(shown.notices, shown.bid, detail).map(i => shown.notices[i])
  Line {
    detail,
    printed: shown.entry.wording.of(detail),
    told: shown.told.of(detail),
    origin: winner.map(it => "Notice {it.number}, {warsaw.exact_text(it.at)}") else "",
    found: found.of(detail) else "",
  }
}

pub view EvidenceView(shown: Evidence, found: Corrections) {
  live lines = Detail.all.map(detail => line_of(shown, found, detail))
  live columns = [
    data_table.column("detail", "Detail", sortable: false),
    data_table.column("printed", "In the catalog", sortable: false, cell_class: "wrap"),
    data_table.column("told", "Told before the bid", sortable: false, cell_class: "wrap told"),
    data_table.column("found", "The buyer found", sortable: false, cell_class: "wrap"),
  ]
  live table = data_table.table(@lines, line => line.detail.name, @columns)

  <section class="comparison">
    <hgroup>
      <h2>"What the bidder was told"</h2>
      <p>
        "The description as it stood for a bid {shown.bid.channel.way} on {warsaw.exact_text(shown.bid.at)}, Warsaw time."
      </p>
    </hgroup>
    <data_table.Table table={@table} label="The description at the time of the bid">
      view cell(line, field) { <LineCell line={line} field={field}/> }
    </data_table.Table>
  </section>
  <section>
    <hgroup>
      <h2>"The notices and the bid"</h2>
      <p>
        "A notice counts only if it came before the bid, through the same channel. The latest wins for each detail."
      </p>
    </hgroup>
    <Timeline notices={shown.notices} bid={shown.bid} bid_source={shown.bid_source}/>
  </section>
}

view LineCell(line: Line, field: Str) {
  match field {
    "detail" => <strong>{line.detail.label}</strong>
    "printed" => <span class="wording" class.muted={line.told != line.printed}>{line.printed}</span>
    "told" => if line.origin.is_empty() {
      <span class="wording">{line.told}</span>
    } else {
      <div class="stack tight">
        <span class="wording"><mark>{line.told}</mark></span>
        <small class="muted">{line.origin}</small>
      </div>
    }
    else => if line.found.is_empty() {
      <span class="muted undisputed">"Not disputed"</span>
    } else {
      <span class="wording disputed">{line.found}</span>
    }
  }
}
