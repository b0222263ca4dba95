// The form under a complaint's history.
import ../../src/case_file { CaseFile }
import ../../src/messages
import ./layout { TextField }

pub view MessageForm(file: CaseFile) {
  live id = file.docket.id
  live reader = if file.part is :buyer { "the desk" } else { "{file.buyer}" }

  <form
    key={@id}
    on.submit={
      await Server.messages.send(@id, form)
      form.reset()
    }
  >
    <TextField label="Write to {@reader}" name="text" required/>
    <div class="row"><button>"Send the message"</button></div>
  </form>
}
