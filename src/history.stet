// What has happened to a fault, and what people have said about it.
import server/backend { Tx, User }
import ./account
import ./model/entry { Event }
import ./model/texts { Reason }
import ./state { State }

pub data Attachment { name: Text, is_picture: Bool }
pub data ListedEntry { key id: Text, event: Event, author: Text, at: Moment, file: Attachment? }

// The newest comes first.
export query list(user: User, db: State, number: Int) -> List<ListedEntry> {
  db.history_of(db.viewer(user), number).reversed().map(((id, entry)) => ListedEntry {
    id,
    event: entry.event,
    author: account.name_of(db, entry.by),
    at: entry.at,
    file: entry.file.map(file => Attachment { name: file.name, is_picture: file.is_picture() }),
  })
}

export mutation comment(edit db: State, edit tx: Tx, number: Int, text: Reason) {
  _ = db.fault(db.writer(tx), number)
  db.log(edit tx, number, Event { kind: :commented, summary: "commented", note: text })
}
