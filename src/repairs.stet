// Recording that a suspect has been mended.
import calls { Seen }
import server/backend { Tx }
import ./faults
import ./faults { Standing }
import ./model/entry { Event }
import ./model/fault { Repair }
import ./model/repairing
import ./model/texts { Reason }
import ./paths
import ./state { State }

export mutation record(
  edit db: State,
  edit tx: Tx,
  seen: Seen<Standing>,
  component: Text,
  description: Reason,
) {
  viewer = db.writer(tx)
  fault = faults.as_seen(db, viewer, seen)
  faults.check_open(fault)
  components = db.components(viewer, fault)
  repaired = components[paths.find_component(components, component)]
  if viewer.actor.repair_refusal(fault, components, repaired) is some(refusal) {
    fail calls.forbidden(refusal)
  }

  changed = repairing.with_repair(fault, components, Repair {
    component,
    component_name: repaired.name,
    description,
    by: tx.user_id,
    at: tx.now,
    finding_count: fault.findings.size,
  })

  event = Event { kind: :repaired, summary: "repaired {repaired.name}", note: description }
  db.save_fault(edit tx, seen.value.number, changed, event)
}
