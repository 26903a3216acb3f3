// How a fault may change. rules.stet holds every change to these, whichever mutation made it.
import ./actor { Actor }
import ./fault { Fault }

pub fn is_fair_start(fault: Fault, actor: Actor) -> Bool {
  fault.opened_by == actor.id
    and fault.findings.is_empty()
    and (actor.is_architect or actor.team == fault.owner)
}

pub fn keeps_report(was: Fault, now: Fault, actor: Actor) -> Bool {
  (now.path, now.opened_by, now.opened_at) == (was.path, was.opened_by, was.opened_at)
    and (now.report == was.report or actor.may_edit_report(was))
}

pub fn keeps_findings(was: Fault, now: Fault, actor: Actor) -> Bool {
  count = was.findings.size
  now.findings.size >= count
    and now.findings[..count] == was.findings
    and now.findings[count..].all(finding => finding.by == actor.id)
}
