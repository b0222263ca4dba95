// The forms for recording a lot's return and a payment.
import ../../share/warsaw
import ../../src/case_file { CaseFile }
import ../../src/settling
import ./form_dialog { FormButtons, FormDialog }
import ./layout { Field }
import ./sum { Sum }

pub view ReturnDialog(file: CaseFile, on.close) {
  <FormDialog title="The lot's return" on.close={on.close()}>
    <form
      key={file.docket.id}
      on.submit={
        await Server.settling.record_return(file.docket.id, form)
        await on.close()
      }
    >
      <p class="muted">
        "The refund can be paid once this is recorded. {file.buyer} will read it."
      </p>
      <DayField label="Day that it came back"/>
      <FormButtons accept="Save the return" on.close={on.close()}/>
    </form>
  </FormDialog>
}

pub view PaymentDialog(file: CaseFile, on.close) {
  <FormDialog title="A payment" on.close={on.close()}>
    <form
      key={file.docket.id}
      on.submit={
        await Server.settling.record_payment(file.docket.id, form)
        await on.close()
      }
    >
      <p class="muted">
        "{file.buyer} is owed " <Sum of={file.balance.owed}/> ", and will read what you record."
      </p>
      <div class="pair">
        <Field label="Amount, in zł" name="amount" inputmode="decimal" required autofocus/>
        <DayField label="Day that it was paid"/>
      </div>
      <Field label="Reference, if there is one" name="reference"/>
      <FormButtons accept="Save the payment" on.close={on.close()}/>
    </form>
  </FormDialog>
}

view DayField(label: Str) {
  var today = warsaw.day_of(Clock.now())

  <Field label={label} name="day" type="date" value="{@today}" required/>
}
