// The lists of faults.
import fields
import time
import server/backend { Now, User }
import /share/diagnosis { Stretch }
import ./model/evidence
import ./model/evidence { Stage }
import ./model/fault { Fault, Repair, Severity }
import ./model/signal_path { Component, position_of }
import ./state { State, Viewer }

pub table Queue | title: Str {
  open          | "Open"
  my_team       | "My team"
  architect     | "Architect's desk"
  closed        | "Closed"
}

pub data BoardRow {
  number: Int,
  title: Text,
  reference: Text,  // as in "F-12 · Rig 4 · Downlink"
  severity: Severity,
  stage: Stage,
  is_order_wanted: Bool,
  owner: Text,
  held_for: time.Milliseconds,
  handoffs: Int,
  path: Text,  // its id
  path_length: Int,

  blamed: Stretch,      // the suspects, or a closed fault's cause
  repaired: List<Int>,  // where on its path a fixed fault was repaired
  blamed_names: Text,   // of either
}

pub BoardRow is fields.Fields

pub data QueueSize { queue: Queue, size: Int }

// Closed faults come newest first. Open ones come worst first, and then oldest first.
export query rows(user: User, db: State, now: Now, queue: Queue) -> List<BoardRow> {
  claim if succeeds and queue is :architect {
    every number: Int {
      belongs_on_desk(db, number) == any row in result { row.number == number }
    }
  }

  viewer = db.viewer(user)
  found = faults_in(db, viewer, queue).map(number => board_row(db, viewer, number, now))
  if queue is :closed { found.reversed() } else { found.sorted_by(row => Int(row.severity)) }
}

export query sizes(user: User, db: State) -> List<QueueSize> {
  // An architect is never told that their desk is empty while a fault is waiting there.
  claim if succeeds and any number: Int { belongs_on_desk(db, number) } {
    every count in result { count.queue is not :architect or count.size > 0 }
  }

  // The page would show a missing count as 0.
  claim if succeeds { result.map(it => it.queue) == Queue.all }

  viewer = db.viewer(user)
  Queue.all.map(queue => QueueSize {
    queue,
    // The closed faults pile up, so they're counted without being read.
    size: if queue is :closed {
      db.count_closed(viewer)
    } else {
      faults_in(db, viewer, queue).size
    },
  })
}

fn faults_in(db: State, viewer: Viewer, queue: Queue) -> List<Int> {
  claim if succeeds and queue is :architect {
    every number: Int { belongs_on_desk(db, number) == result.has(number) }
  }

  db.faults_that_are(viewer, is_open: queue is not :closed).filter(number => match queue {
    :open | :closed => true
    :my_team => viewer.actor.owns(db.fault(viewer, number))
    :architect => {
      fault = db.fault(viewer, number)
      fault.request is not none or evidence.is_contradictory(fault, db.components(viewer, fault))
    }
  })
}

spec fn belongs_on_desk(db: State, number: Int) -> Bool {
  db.saved_fault(number) is some(fault)
    and fault.closure is none
    and (evidence.is_contradictory(fault, db.saved_components(fault)) or fault.request is not none)
}

fn board_row(db: State, viewer: Viewer, number: Int, now: Moment) -> BoardRow {
  claim if succeeds { result.number == number }

  fault = db.fault(viewer, number)
  components = db.components(viewer, fault)
  blamed = blamed_stretch(fault, components)
  repairs = if fault.is_fixed() { fault.repairs[..] } else { fault.repairs[..0] }
  BoardRow {
    number,
    title: fault.report.title,
    reference: "F-{number} · {fault.report.site} · {db.path(viewer, fault.path).name}",
    severity: fault.report.severity,
    stage: evidence.stage(fault, components),
    is_order_wanted: fault.request is not none,
    owner: db.team_name(viewer, fault.owner),
    held_for: fault.held_for(now),
    handoffs: fault.handoffs.size,
    path: fault.path,
    path_length: components.size,
    blamed,
    repaired: repairs.filter_map(repair => position_of(components, repair.component)),
    blamed_names: if fault.is_fixed() {
      names_repaired(repairs, components)
    } else {
      names_in(blamed, components)
    },
  }
}

fn blamed_stretch(fault: Fault, components: [Component]) -> Stretch {
  closure = fault.closure else return evidence.stretch(fault, components)
  if closure.cause is some(cause) and position_of(components, cause.id) is some(position) {
    return Stretch { start: position, end: position + 1 }
  }

  Stretch { start: 0, end: 0 }
}

fn names_in(stretch: Stretch, components: [Component]) -> Text {
  match stretch.size() {
    0 => "None"
    1 => components[stretch.start].name
    else => "{components[stretch.start].name} to {components[stretch.end - 1].name}"
  }
}

// Names each component once, even if it was renamed between two repairs, or has been removed.
fn names_repaired(repairs: [Repair], components: [Component]) -> Text {
  var names = Map.of(repairs, repair => (repair.component, repair.component_name))
  for component in components {
    if names.has(component.id) { names[component.id] = component.name }
  }

  names.values().join(", ")
}
