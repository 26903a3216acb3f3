// The signal paths and their components, which an architect lists.
import calls { Edit }
import unicode
import server/backend { Staff, Tx, User }
import ./model/signal_path { Component, SignalPath, position_of }
import ./model/texts { Name }
import ./state { State, Viewer }

pub data ComponentDetails { name: Name, team: Text }
pub data ListedComponent { key id: Text, details: ComponentDetails, team_name: Text }
pub data ListedPath { key id: Text, name: Name, components: List<ListedComponent> }

export query list(user: User, db: State) -> List<ListedPath> {
  viewer = db.viewer(user)
  db.all_paths(viewer).map((id, path) => ListedPath {
    id,
    name: path.name,
    components: path.components.map(component => listed_component(db, viewer, component)),
  })
}

pub fn listed_component(db: State, viewer: Viewer, component: Component) -> ListedComponent {
  Component { id, name, team } = component
  ListedComponent {
    id,
    details: ComponentDetails { name, team },
    team_name: db.team_name(viewer, team),
  }
}

export mutation add(_: Staff, edit db: State, edit tx: Tx, name: Name) -> Text {
  id = tx.new_id()
  check_name_is_free(db, db.writer(tx), id, name)
  db.add_path(id, SignalPath { name })
  id
}

export mutation rename(_: Staff, edit db: State, edit tx: Tx, id: Text, name: Edit<Name>) -> Name {
  viewer = db.writer(tx)
  var path = db.path(viewer, id)
  path.name = name.over(path.name)
  check_name_is_free(db, viewer, id, path.name)
  db.put_path(id, path)
  path.name
}

export mutation remove(_: Staff, edit db: State, edit tx: Tx, id: Text) {
  if db.count_on_path(db.writer(tx), id) > 0 {
    fail calls.invalid("This path has faults on record, so it can't be removed.")
  }

  db.remove_path(id)
}

fn check_name_is_free(db: State, viewer: Viewer, id: Str, name: Str) {
  for other_id, other in db.all_paths(viewer) {
    if other_id != id and unicode.name_key(other.name) == unicode.name_key(name) {
      fail calls.invalid("There's already a path called {other.name}.")
    }
  }
}

// ## Components

// Adds it at the end of the path.
export mutation add_component(
  _: Staff,
  edit db: State,
  edit tx: Tx,
  path_id: Text,
  details: ComponentDetails,
) -> Text {
  viewer = db.writer(tx)
  var path = db.path(viewer, path_id)
  id = tx.new_id()
  path.components.push(checked_component(db, viewer, path, id, details))
  summary = "added {db.team_name(viewer, details.team)}'s {details.name} at the end of the path"
  db.change_path(edit tx, path_id, path, summary)
  id
}

export mutation change_component(
  _: Staff,
  edit db: State,
  edit tx: Tx,
  path_id: Text,
  id: Text,
  change: Edit<ComponentDetails>,
) -> ComponentDetails {
  viewer = db.writer(tx)
  var path = db.path(viewer, path_id)
  at = find_component(path.components, id)
  was = ComponentDetails { name: path.components[at].name, team: path.components[at].team }
  details = change.over(was)
  path.components[at] = checked_component(db, viewer, path, id, details)
  if details.team == was.team {
    db.put_path(path_id, path)  // A new name by itself affects no fault.
    return details
  }

  deed = if details.name == was.name {
    "gave {was.name}"
  } else {
    "renamed {was.name} to {details.name}, and gave it"
  }

  summary = "{deed} from {db.team_name(viewer, was.team)} to {db.team_name(viewer, details.team)}"
  db.change_path(edit tx, path_id, path, summary)
  details
}

// Puts a component just ahead of the one whose id is `before`, or else at the end.
export mutation move_component(
  _: Staff,
  edit db: State,
  edit tx: Tx,
  path_id: Text,
  id: Text,
  before: Text?,
) {
  var path = db.path(db.writer(tx), path_id)
  moved = path.components.remove(find_component(path.components, id))
  at = if before is some(next) {
    find_component(path.components, next)
  } else {
    path.components.size
  }

  place = if path.components.get(at) is some(next) {
    "just ahead of {next.name}"
  } else {
    "the end of the path"
  }

  summary = "moved {moved.name} to {place}"
  path.components.insert(at, moved)
  db.change_path(edit tx, path_id, path, summary)
}

export mutation remove_component(_: Staff, edit db: State, edit tx: Tx, path_id: Text, id: Text) {
  viewer = db.writer(tx)
  var path = db.path(viewer, path_id)
  check_no_findings(db, viewer, path_id, id)
  removed = path.components.remove(find_component(path.components, id))
  if path.components.is_empty() and db.count_on_path(viewer, path_id) > 0 {
    fail calls.invalid("This path has faults on record, so it needs at least one component.")
  }

  db.change_path(edit tx, path_id, path, "removed {removed.name} from the path")
}

// Without its component, a finding would silently stop counting.
fn check_no_findings(db: State, viewer: Viewer, path_id: Str, component: Str) {
  claim every number: Int {
    if succeeds and db.saved_fault(number) is some(saved) and saved.path == path_id {
      not saved.is_open() or not saved.is_measured_after(component)
    }
  }

  for number in db.faults_on_path(viewer, path_id) {
    fault = db.fault(viewer, number)
    if fault.is_open() and fault.is_measured_after(component) {
      fail calls.invalid(
        "F-{number} has a finding after this component. Set that aside, or close the fault."
      )
    }
  }
}

pub fn find_component(components: [Component], id: Str) -> Size {
  position_of(components, id) else fail calls.invalid("That component is no longer on this path.")
}

fn checked_component(
  db: State,
  viewer: Viewer,
  path: SignalPath,
  id: Str,
  details: ComponentDetails,
) -> Component {
  db.check_team_is_active(viewer, details.team)
  for other in path.components {
    if other.id != id and unicode.name_key(other.name) == unicode.name_key(details.name) {
      fail calls.invalid("This path already has a component called {other.name}.")
    }
  }

  Component { id, name: details.name, team: details.team }
}
