// How a fault or a path may change. rules.stet holds every change to these, whichever mutation made
// it, and has the same headings.
//
// `was` and `now` are a fault before and after the change, and `components` is its path before.
// `heir` is the team that had it, or the remaining team if that had been merged away. A
// parameter called `starts_afresh` is what that function says of the change.
import ./actor { Actor }
import ./entry { Replaced }
import ./evidence
import ./fault { Fault, Finding, Outdating, Report, max_findings_each }
import ./ownership
import ./retest
import ./signal_path { Component, SignalPath }

// ## Opening a fault, and its report

pub fn is_fair_start(fault: Fault, actor: Actor) -> Bool {
  fault.opened_by == actor.id
    and fault.findings.is_empty()
    and fault.handoffs.is_empty()
    and fault.repairs.is_empty()
    and not fault.is_retest_waived
    and fault.request is none
    and fault.is_open()
    and (actor.is_architect or actor.team == fault.owner)
}

pub fn keeps_report(was: Fault, now: Fault, heir: Str, actor: Actor) -> Bool {
  (now.path, now.opened_by, now.opened_at) == (was.path, was.opened_by, was.opened_at)
    and (now.report == was.report or actor.may_edit_report(was, heir))
}

pub fn records_edit(was: Report, now: Report, replaced: Replaced?) -> Bool {
  kept = replaced else return now == was

  // A new field won't compile until it's listed here.
  Report { title, site, severity, description } = was
  restores(kept.title, title, now.title)
    and restores(kept.site, site, now.site)
    and restores(kept.severity, severity, now.severity)
    and restores(kept.description, description, now.description)
}

// A field is on the record just if it changed, and then as it was.
fn restores<T: Equal>(kept: T?, was: T, now: T) -> Bool {
  if kept is some(value) { value == was and now != was } else { now == was }
}

// ## Findings

pub fn keeps_findings(was: Fault, now: Fault, components: [Component], actor: Actor) -> Bool {
  if now.findings.size < was.findings.size { return false }
  is_contradictory = evidence.is_contradictory(was, components)
  for i, finding in now.findings {
    if not keeps_finding(was.findings.get(i), finding, is_contradictory, actor) { return false }
  }

  true
}

// A new finding is in its author's name, and all that can happen to it later is to be set aside, or
// else outdated. `outdates_exactly` says when it's outdated.
fn keeps_finding(earlier: Finding?, now: Finding, is_contradictory: Bool, actor: Actor) -> Bool {
  was = earlier else return now.by == actor.id
  may_set_aside = actor.is_architect or (was.by == actor.id and not is_contradictory)
  now == was
    or (may_set_aside and now.outdated is none and Finding { ..now, set_aside: none } == was)
    or Finding { ..now, outdated: none } == was
}

// A move may have rested on any of the findings that there were then.
pub fn keeps_grounds(was: Fault, now: Fault, actor: Actor) -> Bool {
  if actor.is_architect { return true }
  for i, finding in was.findings {
    is_changed = now.findings.get(i)?.set_aside != finding.set_aside
    if is_changed and now.handoffs.any(handoff => i < handoff.finding_count) { return false }
  }

  true
}

// `keeps_findings` says that any new ones are the actor's.
pub fn limits_findings(was: Fault, now: Fault, actor: Actor) -> Bool {
  now.findings.size == was.findings.size
    or now.findings.count(it => it.by == actor.id) <= max_findings_each
}

pub fn outdates_exactly(
  was: Fault,
  now: Fault,
  components: [Component],
  starts_afresh: Bool,
) -> Bool {
  for i, finding in now.findings {
    if finding.outdated != outdating_due(was, now, components, starts_afresh, i) { return false }
  }

  true
}

// A repair outdates the bad findings that stood, and starting afresh all that stood. Every other
// finding stays as it was.
fn outdating_due(
  was: Fault,
  now: Fault,
  components: [Component],
  starts_afresh: Bool,
  index: Size,
) -> Outdating? {
  finding = try was.findings.get(index)
  if evidence.reading_of(finding, components) is none { return finding.outdated }
  if starts_afresh {
    return Outdating { by: :reopening, handoff_count: was.handoffs.size }
  }

  if now.repairs.size > was.repairs.size and finding.signal is :bad {
    return Outdating { by: :repair(was.repairs.size), handoff_count: was.handoffs.size }
  }

  none
}

// ## Repairs and retests

// Repairs are only ever added, one at a time, and in their author's name.
pub fn keeps_repairs(was: Fault, now: Fault, actor: Actor, at: Moment) -> Bool {
  added = now.repairs.get(was.repairs.size) else return now.repairs == was.repairs
  now.repairs == was.repairs + [added]
    and (added.by, added.at, added.finding_count) == (actor.id, at, now.findings.size)
}

pub fn repairs_fairly(was: Fault, now: Fault, components: [Component], actor: Actor) -> Bool {
  added = now.repairs.get(was.repairs.size) else return true
  was.is_open()
    and now.is_open()
    and now.owner == was.owner
    and evidence.suspects(was, components).any(
      it => it.id == added.component
        and (actor.is_architect or (actor.team == was.owner and it.team == was.owner))
    )
}

pub fn waits_for_retest(was: Fault, now: Fault, components: [Component], actor: Actor) -> Bool {
  if not was.is_open() or not retest.is_awaited(was, components) { return true }
  now.repairs == was.repairs and (actor.is_architect or (now.owner == was.owner and now.is_open()))
}

pub fn keeps_waiver(was: Fault, now: Fault, starts_afresh: Bool) -> Bool {
  now.is_retest_waived
    == (starts_afresh or (was.is_retest_waived and now.repairs.size == was.repairs.size))
}

// ## Who has a fault

// `rests_while_closed` says where a closed fault may go. `taken_in` is the teams that had been
// merged into the new owner.
pub fn follows_evidence(
  was: Fault,
  now: Fault,
  components: [Component],
  taken_in: [Text],
  actor: Actor,
) -> Bool {
  now.owner == was.owner
    or not was.is_open()
    or actor.is_architect
    or (actor.team == was.owner
      and ownership.obstacle(was, components, now.owner, taken_in) is none)
}

// The rule against going back is only as good as this record of who has had the fault.
pub fn records_handoffs(was: Fault, now: Fault, components: [Component], at: Moment) -> Bool {
  if now.owner == was.owner { return now.handoffs == was.handoffs }
  now.handoffs == was.handoffs + [ownership.departure(was, components, at)]
}

// A request for an order is its team's. It lasts until the fault moves or is closed, or until an
// architect declines it.
pub fn keeps_request(was: Fault, now: Fault, actor: Actor) -> Bool {
  if now.owner != was.owner or (was.is_open() and not now.is_open()) { return now.request is none }
  if now.request == was.request { return true }
  if now.request is none { actor.is_architect } else { now.is_open() and actor.team == now.owner }
}

// ## Closing

pub fn closes_fairly(was: Fault, now: Fault, components: [Component], actor: Actor) -> Bool {
  (none, some(closure)) = (was.closure, now.closure) else return true
  is_theirs = actor.team == was.owner and not evidence.is_contradictory(was, components)
  cause = closure.cause else return actor.is_architect or is_theirs
  evidence.suspects(was, components).has(cause)
    and (actor.is_architect or (is_theirs and cause.team == was.owner))
}

// Closing a fault without a cause lets its suspects off.
pub fn buries_nothing(was: Fault, now: Fault, components: [Component], actor: Actor) -> Bool {
  (none, some(closure)) = (was.closure, now.closure) else return true
  closure.cause is not none
    or evidence.suspects(was, components).is_empty()
    or actor.is_architect
    or (actor.id == was.opened_by and actor.team == was.owner and now.handoffs.is_empty())
}

// `closes_fairly` says who may close a fault as fixed, as for any closing that names no cause.
pub fn closes_repaired_fairly(
  was: Fault,
  now: Fault,
  components: [Component],
  actor: Actor,
) -> Bool {
  (none, some(closure)) = (was.closure, now.closure) else return true
  if closure.is_fixed {
    return closure.cause is none and retest.shows_fixed(was, components)
  }

  was.repairs.is_empty() or actor.is_architect
}

// `rests_while_closed` then keeps that record as it is.
pub fn records_closure(was: Fault, now: Fault, components: [Component], at: Moment) -> Bool {
  (none, some(closure)) = (was.closure, now.closure) else return true
  closure.components == components and closure.at == at
}

// ## Closed faults, and reopening

// Whether this is a reopening that has to start the search afresh. `after` is the path that the
// fault is reopened on.
pub fn starts_afresh(was: Fault, now: Fault, after: [Component]) -> Bool {
  (some(closure), none) = (was.closure, now.closure) else return false
  closure.is_fixed or was.findings.any(finding => {
    evidence.reading_of(finding, closure.components) is not none
      and evidence.reading_of(finding, after) is none
  })
}

pub fn rests_while_closed(was: Fault, now: Fault, heir: Str, starts_afresh: Bool) -> Bool {
  was.is_open()
    or (now.owner == (if now.is_open() { heir } else { was.owner[..] })
      and (now.findings == was.findings or (starts_afresh and only_outdates(was, now)))
      and (now.is_open() or now.closure == was.closure))
}

// `keeps_findings` says that this is all else that could happen to them.
fn only_outdates(was: Fault, now: Fault) -> Bool {
  for i, finding in was.findings {
    if now.findings.get(i)?.set_aside != finding.set_aside { return false }
  }

  now.findings.size == was.findings.size
}

// Some findings, without the rest, can blame a component that they had cleared together.
pub fn keeps_all_or_none(was: Fault, now: Fault, before: [Component], after: [Component]) -> Bool {
  was.is_open()
    or not now.is_open()
    or each_that_stood(was, now, before, after, stands: true)
    or each_that_stood(was, now, before, after, stands: false)
}

fn each_that_stood(
  was: Fault,
  now: Fault,
  before: [Component],
  after: [Component],
  stands: Bool,
) -> Bool {
  for i, finding in was.findings {
    if evidence.reading_of(finding, before) is none { continue }
    still_stands =
      now.findings.get(i) is some(kept) and evidence.reading_of(kept, after) is not none
    if still_stands != stands { return false }
  }

  true
}

pub fn counts_reopenings(was: Fault, now: Fault) -> Bool {
  now.reopenings == was.reopenings + (if now.is_open() and not was.is_open() { 1 } else { 0 })
}

// ## Merges

// `records_handoffs` and `keeps_request` say how a move changes `handoffs` and `request`.
pub fn only_moves(was: Fault, now: Fault) -> Bool {
  Fault { owner, turn_began, handoffs, request, revision, .. } = now
  was.is_open() and now == Fault { ..was, owner, turn_began, handoffs, request, revision }
}

pub fn only_changes_teams(
  was: SignalPath,
  now: SignalPath,
  may_pass: fn(Str, Str) -> Bool,
) -> Bool {
  if now.name != was.name or now.components.size != was.components.size { return false }
  for i, old_one in was.components {
    new_one = now.components[i]
    if (new_one.id, new_one.name) != (old_one.id, old_one.name) { return false }
    if new_one.team != old_one.team and not may_pass(old_one.team, new_one.team) { return false }
  }

  true
}

// So a merge leaves the same components suspect, whether or not it moves the fault.
pub proof fn teams_make_no_suspects(
  was: Fault,
  now: Fault,
  before: [Component],
  after: [Component],
) {
  require now == was or only_moves(was, now)
  require after.size == before.size and every i in 0..before.size { after[i].id == before[i].id }

  claim every position: Int {
    evidence.stretch(now, after).has(position) == evidence.stretch(was, before).has(position)
  }
}
