// The form under a complaint's history, for a message or a file.
import icons { Icon }
import uploads
import ../../src/case_file { CaseFile }
import ../../src/files
import ../../src/messages
import ./layout { TextField }

action attach(id: Text, upload: File) {
  overlap if running

  _ = await uploads.send(upload, () => await Server.files.attach(id, upload), group: id)
}

pub view MessageForm(file: CaseFile) {
  live id = file.docket.id
  live reader = if file.part is :buyer { "the desk" } else { "{file.buyer}" }

  <uploads.DropZone
    class="composer on-screen"
    on.files={for upload in value { attach(@id, upload) }}
  >
    <form
      key={@id}
      on.submit={
        await Server.messages.send(@id, form)
        form.reset()
      }
    >
      <TextField label="Write to {@reader}" name="text" required/>
      <div class="row">
        <button>"Send the message"</button>
        <uploads.FileButton
          class="ghost"
          accept="image/jpeg,image/png,image/gif,image/webp,application/pdf"
          on.files={for upload in value { attach(@id, upload) }}
        >
          <Icon name={icons.paperclip}/>"Attach a photo or a PDF"
        </uploads.FileButton>
      </div>
    </form>
    <uploads.UploadList group={@id}/>
  </uploads.DropZone>
}
