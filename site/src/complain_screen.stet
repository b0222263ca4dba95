// The form in which a buyer makes a complaint.
import drafts
import editing { Draft }
import router
import ../../share/statement { Statement }
import ../../src/complaints
import ./layout { Shell, TextField }
import ./lot_forms { HeadingFields }
import ./time_fields { ChannelField }

view ComplainScreen() at "/complain" in Shell {
  var draft = Draft<Statement>.blank()

  <title>"Make a complaint"</title>
  <header>
    <hgroup>
      <h1>"Make a complaint"</h1>
      <p>"Once it's sent, it stays as you wrote it. You can add messages and files afterward."</p>
    </hgroup>
  </header>
  <form
    class="card long"
    edits={edit @draft}
    key={1}
    on.submit={
      id = await Server.complaints.file(form)
      router.push("/complaints/{id}")
    }
  >
    <drafts.Autosave name="complaint"/>
    <hgroup><h2>"What did you buy?"</h2><p>"Your invoice has all of this."</p></hgroup>
    <HeadingFields heading={edit @draft.lot}/>
    <ChannelField legend="How did you bid?" channel={edit @draft.channel}/>
    <hgroup>
      <h2>"What did you find?"</h2>
      <p>"Fill in only what differs from the description."</p>
    </hgroup>
    <div class="pair">
      <TextField label="The real maker" rows="1" value={edit @draft.found.maker}/>
      <TextField label="The real date" rows="1" value={edit @draft.found.date}/>
      <TextField label="The real material" rows="1" value={edit @draft.found.material}/>
      <TextField label="The real condition" rows="1" value={edit @draft.found.condition}/>
    </div>
    <TextField
      label="How did you find out, and what would you like us to do?"
      value={edit @draft.story}
    />
    <footer>
      <button class="primary">"Send the complaint"</button>
      <button
        type="button"
        on.click={
          form.reset()
          router.push("/")
        }
      >
        "Cancel"
      </button>
    </footer>
  </form>
}
