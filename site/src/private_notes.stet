// The managers' private notes on a complaint.
import icons { Icon }
import ../../src/notes
import ./signed { Signed }

pub view PrivateNotes(id: Text) {
  live written = Server.notes.of(id)

  <section class="card private on-screen">
    <hgroup>
      <h2><Icon name={icons.lock}/>" Private notes"</h2>
      <p>"Only managers see these."</p>
    </hgroup>
    for i, shown in @written else [] key i {
      <div class="stack tight">
        <p class="written">{shown.text}</p><Signed verb="Written" by={shown.by}/>
      </div>
    }

    // The desk's computers are shared, so what's typed here isn't kept on them.
    <form
      key={id}
      data-never-store=""
      on.submit={
        await Server.notes.add(id, form)
        form.reset()
      }
    >
      <div><textarea name="text" aria-label="Private note" required></textarea></div>
      <button>"Add the note"</button>
    </form>
  </section>
}
