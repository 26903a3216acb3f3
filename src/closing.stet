// Closing a fault, and reopening it.
import calls { Seen }
import server/backend { Tx }
import ./faults
import ./faults { Snapshot }
import ./model/entry { Event }
import ./model/evidence
import ./model/fault { Closure }
import ./model/reopening
import ./model/retest
import ./model/signal_path { Component, names_of }
import ./model/texts { Reason }
import ./paths
import ./roles
import ./state { State, Viewer }

// `cause` is the id of the component to blame. A duplicate, or a fault that can't be reproduced,
// has none.
export mutation close(
  edit db: State,
  edit tx: Tx,
  seen: Seen<Snapshot>,
  cause: Text?,
  reason: Reason,
) {
  // The rules say who may not close a fault without a cause. This says that everyone else may.
  claim if cause is none {
    succeeds
      == (old db.saved_fault(seen.value.number) is some(was)
        and was.closure is none
        and faults.is_up_to_date(old db, was, seen)
        and (roles.is_architect(old tx.role)
          or (old db.saved_team_of(tx.user_id) == was.owner
            and was.repairs.is_empty()
            and not evidence.is_contradictory(was, (old db).saved_components(was))
            and ((was.opened_by == old tx.user_id and was.handoffs.is_empty())
              or evidence.stretch(was, (old db).saved_components(was)).size() == 0))))
  }

  claim if succeeds {
    db.saved_fault(seen.value.number)?.closure is some(closure)
      and closure.cause?.id == cause
      and not closure.is_fixed
  }

  viewer = db.writer(tx)
  var fault = faults.as_seen(db, viewer, seen)
  faults.check_open(fault)
  components = db.components(viewer, fault)
  blamed = cause.map(id => components[paths.find_component(components, id)])
  if viewer.actor.close_refusal(fault, components, blamed) is some(refusal) {
    fail calls.forbidden(refusal)
  }

  summary = if blamed is some(component) {
    "closed it, with {component.name} as the cause"
  } else {
    "closed it without a cause"
  }

  fault.request = none
  fault.closure = Closure { cause: blamed, components, at: tx.now }
  db.save_fault(edit tx, seen.value.number, fault, Event { kind: :closed, summary, note: reason })
}

export mutation close_as_fixed(edit db: State, edit tx: Tx, seen: Seen<Snapshot>, reason: Reason) {
  // The rules say what's refused. This says that all else is accepted.
  claim succeeds
    == (old db.saved_fault(seen.value.number) is some(was)
      and was.closure is none
      and faults.is_up_to_date(old db, was, seen)
      and (roles.is_architect(old tx.role) or old db.saved_team_of(tx.user_id) == was.owner)
      and retest.shows_fixed(was, (old db).saved_components(was)))

  claim if succeeds {
    db.saved_fault(seen.value.number)?.closure is some(closure) and closure.is_fixed
  }

  viewer = db.writer(tx)
  var fault = faults.as_seen(db, viewer, seen)
  faults.check_open(fault)
  components = db.components(viewer, fault)
  if viewer.actor.fixed_refusal(fault, components) is some(refusal) {
    fail calls.forbidden(refusal)
  }

  fault.request = none
  fault.closure = Closure { cause: none, components, at: tx.now, is_fixed: true }
  event = Event { kind: :closed, summary: "closed it as fixed", note: reason }
  db.save_fault(edit tx, seen.value.number, fault, event)
}

export mutation reopen(edit db: State, edit tx: Tx, seen: Seen<Snapshot>, reason: Reason) {
  viewer = db.writer(tx)
  fault = faults.as_seen(db, viewer, seen)
  closure = fault.closure else fail calls.invalid("This fault is already open.")
  lost = reopening.lost_components(fault, closure, db.path(viewer, fault.path).components)
  new_owner = db.remaining_team(viewer, fault.owner)
  summary = "reopened it{news_of_move(db, viewer, fault.owner, new_owner)}{news_of_lost(lost)}"
  reopened = reopening.reopened(fault, closure, lost, new_owner, tx.now)
  db.save_fault(edit tx, seen.value.number, reopened, Event {
    kind: :reopened,
    summary,
    note: reason,
  })
}

fn news_of_move(db: State, viewer: Viewer, old_owner: Str, new_owner: Text?) -> Text {
  team = new_owner else return ""
  (old_name, new_name) = (db.team_name(viewer, old_owner), db.active_team_name(viewer, team))
  ", and it went to {new_name}, which has taken in {old_name}"
}

fn news_of_lost(lost: [Component]) -> Text {
  if lost.is_empty() { return "" }
  has = if lost.size == 1 { "has" } else { "have" }
  ". The search starts afresh, since {names_of(lost)} {has} been removed"
}
