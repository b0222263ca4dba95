// The forms for a lot's catalog entry.
import editing { Draft }
import ../../share/catalog { CatalogEntry, Heading }
import ../../src/lots { ShownLot }
import ./form_dialog { FormButtons, FormDialog }
import ./layout { Field, TextField }

// The form starts from `heading`, if there is one. `on.add` is given the new lot's id.
pub view NewLotDialog(heading: Heading? = none, on.add: Text, on.close) {
  var draft = Draft<CatalogEntry>.blank().preset((edit new) => {
    if heading is some(named) { new.heading.set(named) }
  })

  <FormDialog title="Add a lot" on.close={on.close()}>
    <form
      edits={edit @draft}
      key={1}
      on.submit={
        id = await Server.lots.add(form)
        await on.add(id)
      }
    >
      <EntryFields entry={edit @draft}/>
      <FormButtons accept="Save the lot" on.close={on.close()}/>
    </form>
  </FormDialog>
}

pub view RecopyDialog(lot: ShownLot, on.close) {
  var draft = Draft.of(lot.entry)

  <FormDialog title="Fix a copying mistake" on.close={on.close()}>
    <form
      edits={edit @draft}
      key={lot.id}
      on.submit={
        await Server.lots.recopy(lot.id, form)
        await on.close()
      }
    >
      <p class="alert warning">
        "If the house corrected the catalog, don't change it here. Enter a notice."
      </p>
      <EntryFields entry={edit @draft}/>
      <Field label="What was copied wrongly?" name="reason" required/>
      <FormButtons accept="Save the entry" on.close={on.close()}/>
    </form>
  </FormDialog>
}

view EntryFields(edit entry: Draft<CatalogEntry>) {
  <HeadingFields heading={edit @entry.heading}/>
  <p class="muted">
    "Copy the catalog word for word, as it was first published. Where it's silent, write “Not stated”."
  </p>
  <TextField label="Maker" rows="1" value={edit @entry.wording.maker} required/>
  <div class="pair">
    <TextField label="Date" rows="1" value={edit @entry.wording.date} required/>
    <TextField label="Material" rows="1" value={edit @entry.wording.material} required/>
  </div>
  <TextField label="Condition" value={edit @entry.wording.condition} required/>
}

pub view HeadingFields(edit heading: Draft<Heading>) {
  <div class="pair">
    <Field label="Sale" value={edit @heading.sale} required/>
    <Field label="Day of the sale" type="date" value={edit @heading.held_on} required/>
    <Field label="Title" value={edit @heading.title} required/>
    <Field label="Lot number" value={edit @heading.number} required/>
  </div>
}
