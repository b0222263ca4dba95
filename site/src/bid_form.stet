// The form for entering a buyer's bid.
import editing { Draft }
import ../../src/case_file { CaseFile }
import ../../src/casework
import ./form_dialog { FormButtons, FormDialog }
import ./layout { Field }
import ./time_fields { ChannelField, TimeFields }

pub view BidDialog(file: CaseFile, lot_id: Text, on.close) {
  var draft = Draft.of(file.bid).preset((edit new) => {
    if file.bid is none { new.placed.day.set(file.lot.held_on) }
  })

  <FormDialog title="The buyer's bid" on.close={on.close()}>
    <form
      edits={edit @draft}
      key={lot_id}
      on.submit={
        await Server.casework.record_bid(file.docket.id, lot_id, form)
        await on.close()
      }
    >
      <p class="muted">
        "Enter the winning bid, or for a written one, the time at which it was left. {file.buyer} remembers bidding {file.statement.channel.way}."
      </p>
      <ChannelField legend="How was it placed?" channel={edit @draft.channel}/>
      <TimeFields reading={edit @draft.placed}/>
      <Field
        label="Source, which the buyer can read"
        placeholder="Bid log, paddle 212"
        value={edit @draft.source}
      />
      <FormButtons accept="Save the bid" on.close={on.close()}/>
    </form>
  </FormDialog>
}
