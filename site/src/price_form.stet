// The form for entering the invoice's total.
import editing { Draft }
import ../../share/money
import ../../src/case_file { CaseFile }
import ../../src/casework
import ./form_dialog { FormButtons, FormDialog }
import ./layout { Field }

pub view PriceDialog(file: CaseFile, lot_id: Text, on.close) {
  var draft = Draft.of(file.docket.price.map(it => money.as_typed(it)))

  <FormDialog title="The price" on.close={on.close()}>
    <form
      edits={edit @draft}
      key={lot_id}
      on.submit={
        await Server.casework.record_price(file.docket.id, lot_id, form)
        await on.close()
      }
    >
      <p class="muted">
        "Enter what {file.buyer} was invoiced for this lot. No award can be more."
      </p>
      <Field
        label="The invoice's total, in zł"
        inputmode="decimal"
        value={edit @draft}
        required
        autofocus
      />
      <FormButtons accept="Save the price" on.close={on.close()}/>
    </form>
  </FormDialog>
}
