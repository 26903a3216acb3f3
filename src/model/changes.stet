// How a fault may change. rules.stet holds every change to these, whichever mutation made it.
import ./actor { Actor }
import ./fault { Fault }
import ./ownership
import ./signal_path { Component }

pub fn is_fair_start(fault: Fault, actor: Actor) -> Bool {
  fault.opened_by == actor.id
    and fault.findings.is_empty()
    and fault.handoffs.is_empty()
    and (actor.is_architect or actor.team == fault.owner)
}

pub fn keeps_report(was: Fault, now: Fault, actor: Actor) -> Bool {
  (now.path, now.opened_by, now.opened_at) == (was.path, was.opened_by, was.opened_at)
    and (now.report == was.report or actor.may_edit_report(was))
}

pub fn keeps_findings(was: Fault, now: Fault, actor: Actor) -> Bool {
  count = was.findings.size
  now.findings.size >= count
    and now.findings[..count] == was.findings
    and now.findings[count..].all(finding => finding.by == actor.id)
}

pub fn follows_evidence(was: Fault, now: Fault, components: [Component], actor: Actor) -> Bool {
  now.owner == was.owner
    or actor.is_architect
    or (actor.team == was.owner and ownership.obstacle(was, components, now.owner) is none)
}

// The rule against going back is only as good as this record of who has had the fault.
pub fn records_handoffs(was: Fault, now: Fault, components: [Component], at: Moment) -> Bool {
  if now.owner == was.owner { return now.handoffs == was.handoffs }
  now.handoffs == was.handoffs + [ownership.departure(was, components, at)]
}
