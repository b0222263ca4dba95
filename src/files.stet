// Photographs and reports, which are attached to a complaint as lines of its history.
import calls { Upload }
import server/backend { After, Request, Tx, User }
import server/backend_uploads { SavedFile }
import server/http
import ./access
import ./history
import ./messages
import ./state { database, State }

data NewFile { id: Text, upload: Upload<10_000_000> }

NewFile is backend_uploads.Change {
  fn save(self, user: User, edit db: State, edit tx: Tx, file: SavedFile) {
    about = messages.complaint_to_write_in(user, db, tx, @id)

    // The staff open these, and anyone can send one.
    if not file.is_picture() and file.media_type != "application/pdf" {
      fail calls.invalid("Choose a picture (JPEG, PNG, GIF or WebP) or a PDF.")
    }

    history.add(edit db, edit tx, @id, about, :attached(file.name, file.is_picture()), file: file)
  }
}

export mutation attach(_user: User, id: Text, upload: Upload<10_000_000>) -> After<NewFile, ()> {
  run in background

  After(NewFile { id, upload })
}

pub fn send(
  caller: http.SignedIn<Text>,
  edit out: http.Stream,
  request: Request,
  id: Str,
  event_id: Str,
) {
  folder = database.upload_folder()
  backend_uploads.send(request, caller, database.state(), folder, edit out, (db, user) => {
    access.file(db, user, id, event_id)
  })
}
