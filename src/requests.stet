// A team that's stuck with a fault asks the architect for an order. The request ends when the fault
// moves or is closed, or when an architect declines it.
import calls { Seen }
import server/backend { Staff, Tx }
import ./faults
import ./faults { Snapshot }
import ./model/entry { Event }
import ./model/texts { Reason }
import ./state { State }

export mutation ask(edit db: State, edit tx: Tx, seen: Seen<Snapshot>, reason: Reason) {
  viewer = db.writer(tx)
  var fault = faults.as_seen(db, viewer, seen)
  faults.check_open(fault)
  if not viewer.actor.owns(fault) {
    fail calls.forbidden("Only the team that owns a fault can ask for an order.")
  }

  if fault.request is not none { fail calls.invalid("The architect has already been asked.") }
  fault.request = reason
  event = Event { kind: :asked, summary: "asked the architect for an order", note: reason }
  db.save_fault(edit tx, seen.value.number, fault, event)
}

export mutation decline(
  _: Staff,
  edit db: State,
  edit tx: Tx,
  seen: Seen<Snapshot>,
  reason: Reason,
) {
  var fault = faults.as_seen(db, db.writer(tx), seen)
  if fault.request is none {
    fail calls.invalid("Nobody is waiting for an order on this fault.")
  }

  fault.request = none
  event = Event { kind: :declined, summary: "declined to move it", note: reason }
  db.save_fault(edit tx, seen.value.number, fault, event)
}
