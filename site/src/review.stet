// What the staff can do with a complaint that's waiting for a manager.
import calls
import ../../src/case_file { CaseFile }
import ../../src/casework
import ./form_dialog { ReasonDialog }

pub view Review(file: CaseFile) {
  live decision = calls.deciding_on(file.docket)
  var is_sending_back = false

  <section class="card">
    <h2>"Waiting for a manager"</h2>
    <button on.click={@is_sending_back = true}>"Send back to the clerks"</button>
  </section>
  if @is_sending_back {
    <ReasonDialog
      title="Send it back to the clerks?"
      detail="Say what needs checking. Only the staff see this."
      accept="Send it back"
      on.accept={await Server.casework.send_back(@decision.seen, value)}
      on.close={@is_sending_back = false}
    />
  }
}
