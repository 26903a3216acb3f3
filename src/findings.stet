// Recording how the signal looked after a component, and showing what that leaves suspect.
import server/backend { Tx, User }
import /share/diagnosis { Reading, Signal, Stretch }
import ./account
import ./model/entry { Event }
import ./model/evidence
import ./model/evidence { Stage }
import ./model/fault { Finding }
import ./model/texts { Note }
import ./paths
import ./paths { ListedComponent }
import ./state { State }

pub data ListedFinding {
  key index: Int,
  component_name: Text,
  signal: Signal,
  note: Text,
  author: Text,
  at: Moment,
}

pub data Evidence {
  stage: Stage,
  components: List<ListedComponent>,
  readings: List<Reading>,
  suspects: Stretch,
  findings: List<ListedFinding> = [],
}

export query of_fault(user: User, db: State, number: Int) -> Evidence {
  viewer = db.viewer(user)
  fault = db.fault(viewer, number)
  components = db.components(viewer, fault)
  var shown = Evidence {
    stage: evidence.stage(fault, components),
    components: components.map(component => paths.listed_component(db, viewer, component)),
    readings: evidence.readings(fault, components),
    suspects: evidence.stretch(fault, components),
  }

  for index, finding in fault.findings {
    Finding { component_name, signal, note, by, at, .. } = finding
    shown.findings.push(ListedFinding {
      index,
      component_name,
      signal,
      note,
      author: account.name_of(db, by),
      at,
    })
  }

  shown
}

// A measurement is as true on a screen that's out of date, so this takes no Seen.
export mutation record(
  edit db: State,
  edit tx: Tx,
  number: Int,
  component: Text,
  signal: Signal,
  note: Note = "",
) {
  viewer = db.writer(tx)
  var fault = db.fault(viewer, number)
  components = db.components(viewer, fault)
  component_name = components[paths.find_component(components, component)].name
  fault.findings.push(Finding {
    component,
    component_name,
    signal,
    note,
    by: tx.user_id,
    at: tx.now,
  })

  summary = "found the signal {signal.name} after {component_name}"
  event = Event { kind: if signal is :good { :found_good } else { :found_bad }, summary, note }
  db.save_fault(edit tx, number, fault, event)
}
