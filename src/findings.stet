// Recording how the signal looked after a component, and showing what that leaves suspect.
import calls { Seen }
import server/backend { Tx, User }
import /share/diagnosis { Reading, Signal, Stretch }
import ./account
import ./faults
import ./faults { Standing }
import ./model/entry { Event }
import ./model/evidence
import ./model/evidence { Stage }
import ./model/fault { Finding }
import ./model/texts { Note, Reason }
import ./paths
import ./paths { ListedComponent }
import ./state { State }

pub data ListedFinding {
  key index: Int,
  component_name: Text,
  signal: Signal,
  note: Text,
  author: Text,
  at: Moment,
  set_aside: Text?,  // why it no longer counts
  is_contradicted: Bool,
  may_set_aside: Bool,
}

pub data Evidence {
  stage: Stage,
  components: List<ListedComponent>,
  readings: List<Reading>,
  suspects: Stretch,
  findings: List<ListedFinding> = [],
}

export query of_fault(user: User, db: State, number: Int) -> Evidence {
  viewer = db.viewer(user)
  fault = db.fault(viewer, number)
  components = db.components(viewer, fault)
  var shown = Evidence {
    stage: evidence.stage(fault, components),
    components: components.map(component => paths.listed_component(db, viewer, component)),
    readings: evidence.readings(fault, components),
    suspects: evidence.stretch(fault, components),
  }

  for index, finding in fault.findings {
    reading = evidence.reading_of(finding, components)
    shown.findings.push(ListedFinding {
      index,
      component_name: finding.component_name,
      signal: finding.signal,
      note: finding.note,
      author: account.name_of(db, finding.by),
      at: finding.at,
      set_aside: finding.set_aside,
      is_contradicted: reading is some(own) and shown.readings.any(other => own.contradicts(other)),
      may_set_aside: viewer.actor.set_aside_refusal(finding, shown.stage is :contradictory) is none,
    })
  }

  shown
}

// A measurement is as true on a screen that's out of date, so this takes no Seen.
export mutation record(
  edit db: State,
  edit tx: Tx,
  number: Int,
  component: Text,
  signal: Signal,
  note: Note = "",
) {
  viewer = db.writer(tx)
  var fault = db.fault(viewer, number)
  components = db.components(viewer, fault)
  component_name = components[paths.find_component(components, component)].name
  fault.findings.push(Finding {
    component,
    component_name,
    signal,
    note,
    by: tx.user_id,
    at: tx.now,
  })

  summary = "found the signal {signal.name} after {component_name}"
  event = Event { kind: if signal is :good { :found_good } else { :found_bad }, summary, note }
  db.save_fault(edit tx, number, fault, event)
}

export mutation set_aside(
  edit db: State,
  edit tx: Tx,
  seen: Seen<Standing>,
  index: Int,
  reason: Reason,
) {
  viewer = db.writer(tx)
  var fault = faults.as_seen(db, viewer, seen)
  finding = fault.findings.get(index) else fail calls.not_found("There's no such finding.")
  is_contradictory = evidence.is_contradictory(fault, db.components(viewer, fault))
  if viewer.actor.set_aside_refusal(finding, is_contradictory) is some(refusal) {
    fail calls.forbidden(refusal)
  }

  summary = "set aside “{finding.signal.name} after {finding.component_name}”"
  fault.findings[index].set_aside = reason
  db.save_fault(edit tx, seen.value.number, fault, Event {
    kind: :set_aside,
    summary,
    note: reason,
  })
}
