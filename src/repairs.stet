// Recording that a suspect has been mended.
import calls { Seen }
import server/backend { Tx }
import ./faults
import ./faults { Snapshot }
import ./model/entry { Event }
import ./model/evidence
import ./model/fault { Fault, Repair }
import ./model/repairing
import ./model/retest
import ./model/signal_path { Component, position_of }
import ./model/texts { Reason }
import ./paths
import ./roles
import ./state { State }

export mutation record(
  edit db: State,
  edit tx: Tx,
  seen: Seen<Snapshot>,
  component: Text,
  description: Reason,
) {
  // The rules say what's refused. This says that all else is accepted.
  claim succeeds
    == (old db.saved_fault(seen.value.number) is some(was)
      and was.closure is none
      and faults.is_up_to_date(old db, was, seen)
      and may_repair(
        was,
        (old db).saved_components(was),
        component,
        old tx.role,
        old db.saved_team_of(tx.user_id),
      ))

  // The repair that was sent is saved, no bad finding outlives it, and it always needs a retest.
  claim if succeeds {
    db.saved_fault(seen.value.number) is some(now)
      and now.repairs.last() is some(latest)
      and (latest.component, latest.description) == (component, description)
      and retest.is_awaited(now, db.saved_components(now))
      and every finding in now.findings {
        finding.signal is :good or evidence.reading_of(finding, db.saved_components(now)) is none
      }
  }

  viewer = db.writer(tx)
  fault = faults.as_seen(db, viewer, seen)
  faults.check_open(fault)
  components = db.components(viewer, fault)
  repaired = components[paths.find_component(components, component)]
  if viewer.actor.repair_refusal(fault, components, repaired) is some(refusal) {
    fail calls.forbidden(refusal)
  }

  changed = repairing.with_repair(fault, components, Repair {
    component,
    component_name: repaired.name,
    description,
    by: tx.user_id,
    at: tx.now,
    finding_count: fault.findings.size,
  })

  event = Event { kind: :repaired, summary: "repaired {repaired.name}", note: description }
  db.save_fault(edit tx, seen.value.number, changed, event)
}

spec fn may_repair(fault: Fault, components: [Component], id: Str, rank: Int, team: Text?) -> Bool {
  position_of(components, id) is some(position)
    and evidence.suspects(fault, components).has(components[position])
    and not retest.is_awaited(fault, components)
    and (roles.is_architect(rank) or (team == fault.owner and team == components[position].team))
}
