// One line of a fault's history.
import server/backend_uploads { SavedFile }
import ./texts { Note }

pub type EntryKind =
  | opened
  | edited
  | commented
  | attached
  | found_good
  | found_bad
  | set_aside
  | handed_off
  | asked
  | declined
  | ordered
  | closed
  | reopened

// `summary` follows its author's name, as in "handed it to Radio". It's saved as words, so that it
// still says what happened after a team or a component has been renamed or removed.
pub data Event { kind: EntryKind, summary: Text, note: Note = "" }

pub data Entry { event: Event, by: Text, at: Moment, file: SavedFile? = none }
