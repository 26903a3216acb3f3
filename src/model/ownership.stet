// Where the evidence lets a fault go.
import /share/diagnosis
import /share/diagnosis { Stretch }
import ./evidence
import ./fault { Fault, Finding, Handoff }
import ./retest
import ./signal_path { Component, position_of }

pub type Obstacle =
  | already_theirs
  | contradictory
  | awaits_retest
  | owns_no_suspect
  | no_new_evidence

// Why a fault's own team can't hand it to `team`, or none if they can. Here and below, `taken_in`
// is the teams that have been merged into that one, whose past is now its own.
pub fn obstacle(fault: Fault, components: [Component], team: Str, taken_in: [Text]) -> Obstacle? {
  spec owns_a_suspect = any position in 0..components.size {
    evidence.stretch(fault, components).has(position) and components[position].team == team
  }

  claim (result is none)
    == (team != fault.owner
      and not retest.is_awaited(fault, components)
      and owns_a_suspect
      and may_return(fault, components, team, taken_in))

  if team == fault.owner { return :already_theirs }
  if evidence.is_contradictory(fault, components) { return :contradictory }
  if retest.is_awaited(fault, components) { return :awaits_retest }
  if not evidence.suspects(fault, components).any(suspect => suspect.team == team) {
    return :owns_no_suspect
  }

  if may_return(fault, components, team, taken_in) { none } else { :no_new_evidence }
}

// This is true of a team that has never had the fault. For any other, what counts is the last time
// that it left them.
pub fn may_return(fault: Fault, components: [Component], team: Str, taken_in: [Text]) -> Bool {
  claim result == every i, handoff in fault.handoffs {
    if is_last_from(fault, team, taken_in, i) { has_new_evidence(fault, components, handoff, i) }
  }

  last =
    fault.handoffs.find_last_where(it => it.from == team or taken_in.has(it.from)) else return true
  left = fault.handoffs[last]
  in_doubt = left_in_doubt(fault, components, left, last)
  fault.findings.any(
    finding => not repeats(finding, known_at(fault, left), last)
      and narrows(finding, components, in_doubt)
      and clears_a_suspect(finding, components, left)
  )
}

// This includes those that have been set aside. Otherwise a team could withdraw a finding, record
// it again, and bounce the fault for ever.
fn known_at(fault: Fault, handoff: Handoff) -> [Finding] {
  from fault

  fault.findings[..min(handoff.finding_count, fault.findings.size)]
}

// A finding that was already outdated at the handoff is ignored. One that has been outdated since
// counts as if it still stood, or else a team could repair something, measure the same again, and
// send the fault back. Here and below, `last` is that handoff's index.
fn is_ignored(finding: Finding, last: Int) -> Bool {
  finding.outdated is some(outdating) and outdating.handoff_count <= last
}

fn repeats(finding: Finding, known: [Finding], last: Int) -> Bool {
  known.any(
    earlier => earlier.component == finding.component
      and earlier.signal == finding.signal
      and not is_ignored(earlier, last)
  )
}

// What would be suspect now if nobody had measured or repaired since the handoff. That differs from
// what was suspect then, once an older finding has been set aside or the path has changed.
fn left_in_doubt(fault: Fault, components: [Component], handoff: Handoff, last: Int) -> Stretch {
  claim every position: Int {
    result.has(position)
      == (0 <= position < components.size
        and not was_cleared(fault, components, handoff, last, position))
  }

  readings = known_at(fault, handoff).filter_map(it => {
    if is_ignored(it, last) { none } else { evidence.reading_if_not_outdated(it, components) }
  })

  diagnosis.suspects(components.size, readings)
}

fn narrows(finding: Finding, components: [Component], stretch: Stretch) -> Bool {
  claim result == any position: Int {
    stretch.has(position)
      and evidence.reading_of(finding, components) is some(reading)
      and reading.clears(position)
  }

  reading = evidence.reading_of(finding, components) else return false
  stretch.size() > 0 and (reading.clears(stretch.start) or reading.clears(stretch.end - 1))
}

// An architect can move a fault that has no suspects, and then there are none of those to clear.
fn clears_a_suspect(finding: Finding, components: [Component], handoff: Handoff) -> Bool {
  reading = evidence.reading_of(finding, components) else return false
  handoff.suspects.is_empty()
    or handoff.suspects.any(
      id => position_of(components, id) is some(position) and reading.clears(position)
    )
}

pub fn moved(take fault: Fault, components: [Component], team: Str, at: Moment) -> Fault {
  fault.handoffs.push(departure(fault, components, at))
  fault.owner = team
  fault.turn_began = at
  fault.request = none
  fault
}

// The record of the fault's leaving its present team.
pub fn departure(fault: Fault, components: [Component], at: Moment) -> Handoff {
  // The mutations and the rule that judges them both call this, so only these would notice a slip.
  claim result.from == fault.owner and result.finding_count == fault.findings.size
  claim result.at == at and match fault.closure {
    none => result.turn_began == fault.turn_began
    some(closure) => result.turn_began == fault.turn_began + (at - closure.at)
  }

  claim every id: Text {
    result.suspects.has(id) == any position, component in components {
      component.id == id and evidence.stretch(fault, components).has(position)
    }
  }

  Handoff {
    from: fault.owner,
    turn_began: fault.turn_began_as_of(at),
    at,
    finding_count: fault.findings.size,
    suspects: evidence.suspects(fault, components).map(suspect => suspect.id),
  }
}

// ## New evidence, as NOTES.md defines it
// These judge `may_return`, so they mustn't call its helpers.

spec fn is_from(handoff: Handoff, team: Str, taken_in: [Text]) -> Bool {
  handoff.from == team or any old_team in taken_in { handoff.from == old_team }
}

spec fn is_last_from(fault: Fault, team: Str, taken_in: [Text], index: Int) -> Bool {
  fault.handoffs.get(index) is some(left)
    and is_from(left, team, taken_in)
    and every later, handoff in fault.handoffs {
      later <= index or not is_from(handoff, team, taken_in)
    }
}

spec fn has_new_evidence(fault: Fault, components: [Component], left: Handoff, last: Int) -> Bool {
  any i, finding in fault.findings {
    i >= left.finding_count
      and finding.set_aside is none
      and finding.outdated is none
      and not was_known(fault, left, last, finding)
      and position_of(components, finding.component) is some(measured)
      and (any position in 0..components.size {
        (finding.signal is :good) == (position <= measured)
          and not was_cleared(fault, components, left, last, position)
      })
      and (left.suspects.is_empty() or any id in left.suspects {
        position_of(components, id) is some(suspect)
          and (finding.signal is :good) == (suspect <= measured)
      })
  }
}

// Whether nothing had outdated it until after the handoff at `last`.
spec fn was_current(finding: Finding, last: Int) -> Bool {
  if finding.outdated is some(outdating) { last < outdating.handoff_count } else { true }
}

spec fn was_known(fault: Fault, left: Handoff, last: Int, finding: Finding) -> Bool {
  any i, earlier in fault.findings {
    i < left.finding_count
      and was_current(earlier, last)
      and earlier.component == finding.component
      and earlier.signal == finding.signal
  }
}

spec fn was_cleared(
  fault: Fault,
  components: [Component],
  left: Handoff,
  last: Int,
  position: Int,
) -> Bool {
  any i, earlier in fault.findings {
    i < left.finding_count
      and was_current(earlier, last)
      and earlier.set_aside is none
      and position_of(components, earlier.component) is some(measured)
      and (earlier.signal is :good) == (position <= measured)
  }
}

// ## What this means for the people who rely on it

// Once a team has let a fault go, no team can hand it back to them while every finding since then
// has been set aside or outdated, or only repeats one that they knew of and that wasn't outdated
// then. That covers there being none, whatever has been repaired or merged.
pub proof fn a_fault_does_not_bounce(
  fault: Fault,
  components: [Component],
  team: Str,
  taken_in: [Text],
  last: Size,
) {
  require last < fault.handoffs.size

  spec left = fault.handoffs[last]

  require is_last_from(fault, team, taken_in, last)
  require every i in left.finding_count..fault.findings.size {
    fault.findings[i].set_aside is not none
      or fault.findings[i].outdated is not none
      or any j in 0..left.finding_count {
        fault.findings[j].component == fault.findings[i].component
          and fault.findings[j].signal == fault.findings[i].signal
          and was_current(fault.findings[j], last)
      }
  }

  claim obstacle(fault, components, team, taken_in) is not none
}

// No team gets a fault back with all the suspects that it left with, whatever has happened to the
// path since.
pub proof fn a_fault_returns_narrower(
  fault: Fault,
  components: [Component],
  team: Str,
  taken_in: [Text],
  last: Size,
) {
  require last < fault.handoffs.size

  spec left = fault.handoffs[last]

  require is_last_from(fault, team, taken_in, last) and not left.suspects.is_empty()

  claim if obstacle(fault, components, team, taken_in) is none {
    any id in left.suspects {
      position_of(components, id) is some(position)
        and not evidence.stretch(fault, components).has(position)
    }
  }
}

// No team gets a fault back just to look at the same evidence. Some component has been cleared that
// would still be suspect if nobody had measured since it left them, however it left.
pub proof fn a_fault_returns_with_news(
  fault: Fault,
  components: [Component],
  team: Str,
  taken_in: [Text],
  last: Size,
) {
  require last < fault.handoffs.size

  spec left = fault.handoffs[last]

  require is_last_from(fault, team, taken_in, last)

  claim if obstacle(fault, components, team, taken_in) is none {
    any position in 0..components.size {
      not evidence.stretch(fault, components).has(position) and every i, finding in fault.findings {
        if evidence.reading_of(finding, components) is some(reading) and reading.clears(position) {
          i >= left.finding_count
        }
      }
    }
  }
}

// Nor is a team stuck with a fault once it has done the work. One fresh finding that's the first to
// clear one of those suspects lets the fault go back, if the earlier team still owns a suspect and
// no retest is awaited.
pub proof fn new_evidence_lets_it_return(
  fault: Fault,
  components: [Component],
  team: Str,
  taken_in: [Text],
  last: Size,
  finding: Finding,
  cleared: Text,
) {
  require last < fault.handoffs.size

  spec left = fault.handoffs[last]

  require is_last_from(fault, team, taken_in, last) and team != fault.owner
  require fault.findings.has(finding) and not was_known(fault, left, last, finding)
  require left.suspects.has(cleared)
    and position_of(components, cleared) is some(position)
    and evidence.reading_of(finding, components) is some(reading)
    and reading.clears(position)
    and not was_cleared(fault, components, left, last, position)
  require any suspect in evidence.suspects(fault, components) { suspect.team == team }
  require not retest.is_awaited(fault, components)

  claim obstacle(fault, components, team, taken_in) is none
}
