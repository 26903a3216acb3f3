// Files that back up a finding, such as a spectrum or a capture. Each is a line of the history.
import calls
import server/backend { After, Request, Tx, User }
import server/backend_uploads { SavedFile }
import server/http
import ./model/entry { Event }
import ./state { database, State }

data NewFile { number: Int, upload: calls.Upload<10_000_000> }

NewFile is backend_uploads.Change {
  fn save(self, _user: User, edit db: State, edit tx: Tx, file: SavedFile) {
    _ = db.fault(db.writer(tx), @number)
    db.log(edit tx, @number, Event { kind: :attached, summary: "attached a file" }, copy file)
  }
}

export mutation add(_: User, number: Int, upload: calls.Upload<10_000_000>) -> After<NewFile, ()> {
  run in background

  After(NewFile { number, upload })
}

pub fn send(
  caller: http.SignedIn<Text>,
  edit out: http.Stream,
  request: Request,
  number: Int,
  id: Str,
) {
  backend_uploads.send(
    request,
    caller,
    database.state(),
    database.upload_folder(),
    edit out,
    (db, user) => { db.attachment(db.viewer(user), number, id) },
  )
}
