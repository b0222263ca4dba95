// The form for entering a notice.
import editing { Draft }
import time
import ../../share/notice { Corrections }
import ../../src/notices { NewNotice }
import ./form_dialog { FormButtons, FormDialog }
import ./layout { Field, TextField }
import ./time_fields { ChannelField, TimeFields }

// A correction is often given through several channels, so the form can start from the `words` of
// another notice.
pub view NoticeDialog(lot_id: Text, sale_day: time.Date, words: Corrections, on.close) {
  var draft = Draft<NewNotice>.blank().preset((edit new) => {
    new.given.day.set(sale_day)
    new.corrections.set(words)
  })

  <FormDialog title="Enter a notice" on.close={on.close()}>
    <form
      edits={edit @draft}
      key={lot_id}
      on.submit={
        await Server.notices.add(lot_id, form)
        await on.close()
      }
    >
      <ChannelField legend="How was it announced?" channel={edit @draft.channel}/>
      <TimeFields reading={edit @draft.given}/>
      <p class="muted">
        "Enter the whole new wording of each detail that it corrected, and leave the rest blank."
      </p>
      <TextField label="Maker" rows="1" value={edit @draft.corrections.maker}/>
      <div class="pair">
        <TextField label="Date" rows="1" value={edit @draft.corrections.date}/>
        <TextField label="Material" rows="1" value={edit @draft.corrections.material}/>
      </div>
      <TextField label="Condition" rows="1" value={edit @draft.corrections.condition}/>
      <Field
        label="Source, which buyers can read"
        placeholder="Saleroom recording, at 1:12:40"
        value={edit @draft.source}
      />
      <FormButtons accept="Save the notice" on.close={on.close()}/>
    </form>
  </FormDialog>
}
