// The forms for a lot's catalog entry.
import editing { Draft }
import ../../share/catalog { CatalogEntry, Heading }
import ../../share/lot_place { correction_needs_ticks, needs_tick }
import ../../src/lots { ShownLot }
import ./form_dialog { FormButtons, FormDialog }
import ./layout { Field, TextField }
import ./texts { lot_text }

// The form starts from `heading`, if there is one. `on.add` is given the new lot's id.
pub view NewLotDialog(heading: Heading? = none, on.add: Text, on.close) {
  var draft = Draft<CatalogEntry>.blank().preset((edit new) => {
    if heading is some(named) { new.heading.set(named) }
  })

  <FormDialog title="Add a lot" on.close={on.close()}>
    <form
      edits={edit @draft}
      key={1}
      on.submit={
        id = await Server.lots.add(form)
        await on.add(id)
      }
    >
      <CatalogEntryFields entry={edit @draft}/>
      if @draft.heading.value() is some(typed) { <Namesakes heading={typed}/> }
      <FormButtons accept="Save the lot" on.close={on.close()}/>
    </form>
  </FormDialog>
}

pub view RecopyDialog(lot: ShownLot, on.close) {
  var draft = Draft.of(lot.entry)

  <FormDialog title="Fix a copying mistake" on.close={on.close()}>
    <form
      edits={edit @draft}
      key={lot.id}
      on.submit={
        await Server.lots.recopy(lot.id, form)
        await on.close()
      }
    >
      <p class="alert warning">
        "If the house corrected the catalog, don't change it here. Enter a notice."
      </p>
      <CatalogEntryFields entry={edit @draft}/>
      <Field label="What was copied wrongly?" name="reason" required/>
      if @draft.heading.value() is some(typed)
          and correction_needs_ticks(lot.entry.heading, typed) {
        <Namesakes heading={typed} own_id={lot.id}/>
      }
      <FormButtons accept="Save the entry" on.close={on.close()}/>
    </form>
  </FormDialog>
}

// Shows the other lots that may be this one. The form is only saved once each is ticked.
view Namesakes(heading: Heading, own_id: Text? = none) {
  live on_file = Server.lots.list()
  live found =
    (@on_file else []).filter(lot => own_id != lot.id and needs_tick(heading, lot.heading))

  if @found.is_empty() { return }

  <div class="alert warning stack namesakes" role="status">
    <p>
      "A lot with a like number was sold within a week of this day. If that's this lot, cancel and use it, so that its notices stay on one timeline and its price is only awarded once."
    </p>
    for lot in @found {
      <label>
        <input type="checkbox" name="distinct_from" value={lot.id}/>
        <span>
          "This is a different lot from "
          <a href="/lots/{lot.id}" target="_blank">{lot_text(lot.heading)}</a>
        </span>
      </label>
    }
  </div>
}

view CatalogEntryFields(edit entry: Draft<CatalogEntry>) {
  <HeadingFields heading={edit @entry.heading}/>
  <p class="muted">
    "Copy the catalog word for word, as it was first published. Where it's silent, write “Not stated”."
  </p>
  <TextField label="Maker" rows="1" value={edit @entry.wording.maker} required/>
  <div class="pair">
    <TextField label="Date" rows="1" value={edit @entry.wording.date} required/>
    <TextField label="Material" rows="1" value={edit @entry.wording.material} required/>
  </div>
  <TextField label="Condition" value={edit @entry.wording.condition} required/>
}

pub view HeadingFields(edit heading: Draft<Heading>) {
  <div class="pair">
    <Field label="Sale" value={edit @heading.sale} required/>
    <Field label="Day of the sale" type="date" value={edit @heading.held_on} required/>
    <Field label="Title" value={edit @heading.title} required/>
    <Field label="Lot number" value={edit @heading.number} required/>
  </div>
}
