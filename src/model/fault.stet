// A fault, as it's saved.
import /share/diagnosis { Signal }
import ./texts { Name, Note, Reason, Title }

pub table Severity | title: Str {
  critical         | "Critical"
  major            | "Major"
  minor            | "Minor"
}

// What went wrong, and at which base station or test rig.
pub data Report { title: Title, site: Name, severity: Severity, description: Note }

// How the signal looked after a component. It keeps that component's name, in case it's removed.
pub data Finding {
  component: Text,
  component_name: Name,
  signal: Signal,
  note: Note,
  by: Text,
  at: Moment,
  set_aside: Reason? = none,  // why it no longer counts
}

// A fault's leaving the team `from`, with what was known then. Later evidence is new or not by
// this.
pub data Handoff { from: Text, at: Moment, finding_count: Size, suspects: List<Text> }

// `path` is a signal path's id, and `owner` is a team's. There's no way to write a fault that has
// no owner, or two.
pub data Fault {
  path: Text,
  report: Report,
  opened_by: Text,
  opened_at: Moment,
  owner: Text,
  findings: List<Finding> = [],  // oldest first
  handoffs: List<Handoff> = [],  // oldest first
  revision: Int = 0,             // goes up with each change
}
