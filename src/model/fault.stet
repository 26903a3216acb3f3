// A fault, as it's saved.
import /share/diagnosis { Signal }
import ./signal_path { Component }
import ./texts { Name, Note, Reason, Title }

pub table Severity | title: Str {
  critical         | "Critical"
  major            | "Major"
  minor            | "Minor"
}

// What went wrong, and at which base station or test rig.
pub data Report { title: Title, site: Name, severity: Severity, description: Note }

// A repair is known by its index among the fault's repairs.
pub type Outdater = repair(Size) | reopening

// What outdated a finding, and how many times the fault had changed hands by then.
pub data Outdating { by: Outdater, handoff_count: Size }

// How the signal looked after a component. It keeps that component's name, in case it's removed.
pub data Finding {
  component: Text,
  component_name: Name,
  signal: Signal,
  note: Note,
  by: Text,
  at: Moment,
  set_aside: Reason? = none,  // why it no longer counts
  outdated: Outdating? = none,
}

// What was done to mend a component. It keeps that component's name, in case it's removed.
pub data Repair {
  component: Text,
  component_name: Name,
  description: Reason,
  by: Text,
  at: Moment,
  finding_count: Size,  // how many had been recorded before it
}

// A fault's leaving the team `from`, with what was known then. Later evidence is new or not by
// this.
pub data Handoff {
  from: Text,
  turn_began: Moment,
  at: Moment,
  finding_count: Size,
  suspects: List<Text>,
}

// `components` is the path as it was, so that later changes to it don't rewrite the past.
pub data Closure {
  cause: Component?,
  components: List<Component>,
  at: Moment,
  is_fixed: Bool = false,
}

// `path` is a signal path's id, and `owner` is a team's. There's no way to write a fault that has
// no owner, or two.
pub data Fault {
  path: Text,
  report: Report,
  opened_by: Text,
  opened_at: Moment,
  owner: Text,
  turn_began: Moment,  // when the owner got it, moved on by any time that it has since been closed
  findings: List<Finding> = [],  // oldest first
  handoffs: List<Handoff> = [],  // oldest first
  request: Reason? = none,  // why its team wants the architect's order
  closure: Closure? = none,
  revision: Int = 0,               // goes up with each change
  repairs: List<Repair> = [],      // oldest first
  is_retest_waived: Bool = false,  // from a reopening that starts afresh until the next repair
  reopenings: Int = 0,             // leaving out any under a release that didn't count them
}

// Every change saves the whole fault again, so nobody may make one grow without end. The limit is
// for each person, so that one can't keep the others from measuring.
pub const max_findings_each = 100

// Each repair and each reopening begins a new era. A measurement from an earlier one may no longer
// be true.
pub data Era { repairs: Size, reopenings: Int }

pub fn Fault.era(self) -> Era { Era { repairs: @repairs.size, reopenings: @reopenings } }

pub fn Fault.is_open(self) -> Bool { @closure is none }

pub fn Fault.is_fixed(self) -> Bool { @closure is some(closure) and closure.is_fixed }

// Whether it has a finding after this component that's neither set aside nor outdated.
pub fn Fault.is_measured_after(self, component: Str) -> Bool {
  @findings.any(it => it.component == component and it.set_aside is none and it.outdated is none)
}

// When its team's turn began, leaving out the time that it has been closed until `now`.
pub fn Fault.turn_began_as_of(self, now: Moment) -> Moment {
  if @closure is some(closure) { @turn_began + (now - closure.at) } else { @turn_began }
}

// How long it has been open with its present team.
pub fn Fault.held_for(self, now: Moment) -> Duration { (@closure?.at else now) - @turn_began }
