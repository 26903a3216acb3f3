// One line of a fault's history.
import server/backend_uploads { SavedFile }
import ./fault { Report, Severity }
import ./texts { Name, Note, Title }

pub type EntryKind =
  | opened
  | edited
  | commented
  | attached
  | found_good
  | found_bad
  | set_aside
  | handed_off
  | asked
  | declined
  | ordered
  | closed
  | reopened
  | repaired
  | path_changed

// What a report said before an edit. A field that the edit left alone is none.
pub data Replaced { title: Title?, site: Name?, severity: Severity?, description: Note? }

pub fn Replaced.between(was: Report, now: Report) -> Replaced {
  Replaced {
    title: if_changed(was.title, now.title),
    site: if_changed(was.site, now.site),
    severity: if_changed(was.severity, now.severity),
    description: if_changed(was.description, now.description),
  }
}

fn if_changed<T: Equal + Copy>(was: T, now: T) -> T? {
  if now == was { none } else { some(was) }
}

// `summary` follows its author's name, as in "handed it to Radio". It's saved as words, so that it
// still says what happened after a team or a component has been renamed or removed.
pub data Event { kind: EntryKind, summary: Text, note: Note = "", replaced: Replaced? = none }

pub data Entry { event: Event, by: Text, at: Moment, file: SavedFile? = none }
