// Opening a fault, and its report.
import calls { Edit, Seen }
import server/backend { Tx, User }
import ./account
import ./model/entry { Event, Replaced }
import ./model/evidence
import ./model/fault { Fault, Report }
import ./model/signal_path { Component }
import ./state { State, Viewer }

// A fault as someone saw it when they decided on it. The suspects are here because a change to the
// path can alter them, and leave the fault's revision as it was.
pub data Snapshot { number: Int, revision: Int, suspects: List<Component> }

fn snapshot(db: State, viewer: Viewer, number: Int, fault: Fault) -> Snapshot {
  Snapshot {
    number,
    revision: fault.revision,
    suspects: evidence.suspects(fault, db.components(viewer, fault)),
  }
}

// Returns the fault that someone is deciding on, unless it has changed since they saw it.
pub fn as_seen(db: State, viewer: Viewer, seen: Seen<Snapshot>) -> Fault {
  fault = db.fault(viewer, seen.value.number)
  seen.check_unchanged(snapshot(db, viewer, seen.value.number, fault))
  fault
}

// Whether `seen` shows this fault and its suspects as they are now.
pub spec fn is_up_to_date(db: State, fault: Fault, seen: Seen<Snapshot>) -> Bool {
  seen.value.revision == fault.revision
    and seen.value.suspects == evidence.suspects(fault, db.saved_components(fault))
}

pub fn check_open(fault: Fault) {
  if not fault.is_open() {
    fail calls.invalid("This fault has been closed. Reopen it first.")
  }
}

pub data FaultHeading {
  number: Int,
  standing: Snapshot,  // what a decision sends back as seen, and nothing to do with findings
  report: Report,
  path_name: Text,
  opened_by: Text,
  opened_at: Moment,
  is_open: Bool,
  is_fixed: Bool,
  reopens_with: Text?,  // the remaining team's name, if its own has been merged away
  may_edit: Bool,
  may_close: Bool,
  may_close_as_fixed: Bool,
  may_name_no_cause: Bool,
  causes: List<Component>,  // those that the viewer may blame
}

export query heading(user: User, db: State, number: Int) -> FaultHeading {
  viewer = db.viewer(user)
  fault = db.fault(viewer, number)
  (actor, components) = (viewer.actor, db.components(viewer, fault))
  causes = components.filter(it => actor.close_refusal(fault, components, it) is none)
  may_name_no_cause = actor.close_refusal(fault, components, none) is none
  FaultHeading {
    number,
    standing: snapshot(db, viewer, number, fault),
    report: fault.report,
    path_name: db.path(viewer, fault.path).name,
    opened_by: account.name_of(db, fault.opened_by),
    opened_at: fault.opened_at,
    is_open: fault.is_open(),
    is_fixed: fault.is_fixed(),
    reopens_with: db.remaining_team(viewer, fault.owner).map(team => db.team_name(viewer, team)),
    may_edit: actor.may_edit_report(fault, db.heir(viewer, fault.owner)),
    may_close: fault.is_open() and (may_name_no_cause or not causes.is_empty()),
    may_close_as_fixed: fault.is_open() and actor.fixed_refusal(fault, components) is none,
    may_name_no_cause,
    causes,
  }
}

// The fault starts with the caller's own team, unless an architect names another. Returns its
// number.
export mutation open(
  edit db: State,
  edit tx: Tx,
  path: Text,
  report: Report,
  team: Text? = none,
) -> Int {
  viewer = db.writer(tx)
  owner = team else viewer.actor.team else fail calls.invalid("Choose the team that starts on it.")
  if not viewer.actor.is_architect and viewer.actor.team != owner {
    fail calls.forbidden("A fault that you open starts with your own team.")
  }

  event = Event { kind: :opened, summary: "opened it with {db.active_team_name(viewer, owner)}" }
  if db.path(viewer, path).components.is_empty() {
    fail calls.invalid("That signal path has no components yet.")
  }

  number = db.next_fault_number()
  fault = Fault {
    path,
    report,
    opened_by: tx.user_id,
    opened_at: tx.now,
    owner,
    turn_began: tx.now,
  }

  db.add_fault(edit tx, number, fault, event)
  number
}

export mutation edit_report(
  edit db: State,
  edit tx: Tx,
  number: Int,
  change: Edit<Report>,
) -> Report {
  viewer = db.writer(tx)
  fault = db.fault(viewer, number)
  if not viewer.actor.may_edit_report(fault, db.heir(viewer, fault.owner)) {
    fail calls.forbidden("Only its reporter, its team or an architect can edit a fault's report.")
  }

  report = change.over(fault.report)
  replaced = Replaced.between(fault.report, report)
  event = Event { kind: :edited, summary: "edited the report", replaced }
  if report != fault.report {
    db.save_fault(edit tx, number, Fault { ..fault, report }, event)
  }

  report
}
