// A fault, as it's saved.
import ./texts { Name, Note, Title }

pub table Severity | title: Str {
  critical         | "Critical"
  major            | "Major"
  minor            | "Minor"
}

// What went wrong, and at which base station or test rig.
pub data Report { title: Title, site: Name, severity: Severity, description: Note }

// `path` is a signal path's id, and `owner` is a team's. There's no way to write a fault that has
// no owner, or two.
pub data Fault { path: Text, report: Report, opened_by: Text, opened_at: Moment, owner: Text }
