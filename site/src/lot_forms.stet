// The forms for a lot's catalog entry.
import editing { Draft }
import widgets/dialog
import ../../share/catalog { CatalogEntry, Heading }
import ../../src/lots
import ./layout { Field, TextField }

// `on.add` is given the new lot's id.
pub view NewLotDialog(on.add: Text, on.close) {
  var draft = Draft<CatalogEntry>.blank()

  <dialog.AlertDialog class="roomy" aria-label="Add a lot" on.close={on.close()}>
    <h2>"Add a lot"</h2>
    <form
      edits={edit @draft}
      key={1}
      on.submit={
        id = await Server.lots.add(form)
        await on.add(id)
      }
    >
      <EntryFields entry={edit @draft}/>
      <footer>
        <button class="primary">"Save the lot"</button>
        <button type="button" on.click={on.close()}>"Cancel"</button>
      </footer>
    </form>
  </dialog.AlertDialog>
}

view EntryFields(edit entry: Draft<CatalogEntry>) {
  <HeadingFields heading={edit @entry.heading}/>
  <p class="muted">
    "Copy the catalog word for word, as it was first published. Where it's silent, write “Not stated”."
  </p>
  <TextField label="Maker" rows="1" value={edit @entry.wording.maker} required/>
  <div class="pair">
    <TextField label="Date" rows="1" value={edit @entry.wording.date} required/>
    <TextField label="Material" rows="1" value={edit @entry.wording.material} required/>
  </div>
  <TextField label="Condition" value={edit @entry.wording.condition} required/>
}

pub view HeadingFields(edit heading: Draft<Heading>) {
  <div class="pair">
    <Field label="Sale" value={edit @heading.sale} required/>
    <Field label="Day of the sale" type="date" value={edit @heading.held_on} required/>
    <Field label="Title" value={edit @heading.title} required/>
    <Field label="Lot number" value={edit @heading.number} required/>
  </div>
}
