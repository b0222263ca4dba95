// A lot's catalog entry, and the slips in copying it that have been put right.
import extra/diff_view
import extra/prose_diff { Paragraph }
import ../../share/catalog { CatalogEntry, Detail }
import ../../src/lots { ShownLot }
import ./lot_forms { RecopyDialog }
import ./signed { Signed }
import ./texts { sale_text }

pub view CatalogSection(lot: ShownLot) {
  var is_editing = false

  <section class="card">
    <h2>"As the catalog has it"</h2>
    <dl class="facts">
      for detail in Detail.all key detail {
        <div><dt>{detail.label}</dt><dd class="wording">{lot.entry.wording.of(detail)}</dd></div>
      }
    </dl>
    <Signed verb="Entered" by={lot.entered}/>
    <button on.click={@is_editing = true}>"Fix a copying mistake"</button>
  </section>
  if not lot.earlier.is_empty() { <EarlierEntries lot={lot}/> }
  if @is_editing { <RecopyDialog lot={lot} on.close={@is_editing = false}/> }
}

view EarlierEntries(lot: ShownLot) {
  <section>
    <h2>"Copying mistakes fixed"</h2>
    for i, earlier in lot.earlier key i {
      next = lot.earlier.get(i + 1)
      <details>
        <summary>{earlier.reason}</summary>
        <diff_view.Prose
          before={paragraphs(earlier.entry)}
          after={paragraphs(next?.entry else lot.entry)}
          whole_text={true}
        />
        <div class="stack tight">
          <Signed verb="Entered" by={earlier.entered}/>
          <Signed verb="Fixed" by={next?.entered else lot.entered}/>
        </div>
      </details>
    }
  </section>
}

fn paragraphs(entry: CatalogEntry) -> List<Paragraph> {
  heading = entry.heading
  details = Detail.all.map(detail => "{detail.label}: {entry.wording.of(detail)}").join("\n")
  prose_diff.from_text("{heading.label()}\n{sale_text(heading)}\n{details}")
}
