// The engineering teams, which an architect sets up.
import calls { Edit }
import unicode
import server/backend { Staff, Tx, User }
import ./account
import ./model/evidence
import ./model/fault { Fault }
import ./model/texts { Name }
import ./state { State, Viewer }

pub data Team { key id: Text, name: Name }

pub data TeamProfile {
  team: Team,
  taken_in: List<Name>,
  members: List<Text>,
  components: List<Text>,
  owned: Int,      // open faults
  suspected: Int,  // open faults, whoever has them, in which it owns a suspect
  caused: Int,     // closed faults whose cause was then its component, or that of a team it took in
}

export query list(user: User, db: State) -> List<Team> { all_teams(db, db.viewer(user)) }

pub fn all_teams(db: State, viewer: Viewer) -> List<Team> {
  listed = db.team_names(viewer).map((id, name) => Team { id, name })
  listed
    .filter(it => db.remaining_team(viewer, it.id) is none)
    .sorted_by(it => unicode.lower(it.name))
}

export query profiles(user: User, db: State) -> List<TeamProfile> {
  viewer = db.viewer(user)
  open_faults = db.faults_that_are(viewer, is_open: true)
  owners = open_faults.map(number => db.fault(viewer, number).owner)
  suspects = open_faults.map(number => suspected_teams(db, viewer, db.fault(viewer, number)))
  closed_faults = db.faults_that_are(viewer, is_open: false)
  causes = closed_faults.filter_map(number => db.fault(viewer, number).closure?.cause)
  blamed = causes.map(cause => db.heir(viewer, cause.team))
  all_teams(db, viewer).map(team => TeamProfile {
    team,
    taken_in: db.taken_in(viewer, team.id)
      .map(id => db.team_name(viewer, id))
      .sorted_by(name => unicode.lower(name)),
    members: db.member_ids(viewer, team.id).map(id => account.name_of(db, id)).sorted(),
    components: component_names(db, viewer, team.id),
    owned: owners.count(owner => owner == team.id),
    suspected: suspects.count(ids => ids.has(team.id)),
    caused: blamed.count(id => id == team.id),
  })
}

fn suspected_teams(db: State, viewer: Viewer, fault: Fault) -> List<Text> {
  evidence.suspects(fault, db.components(viewer, fault)).map(suspect => suspect.team)
}

// A component that's on several paths, as an antenna is, is named once.
fn component_names(db: State, viewer: Viewer, team: Str) -> List<Text> {
  claim if result.is_empty() {
    every _, path in db.all_paths(viewer) {
      every it in path.components { it.team != team }
    }
  }

  var names = List<Text>()
  for _, path in db.all_paths(viewer) {
    for component in path.components {
      if component.team == team and not names.has(component.name) { names.push(component.name) }
    }
  }

  names
}

export mutation add(_: Staff, edit db: State, edit tx: Tx, name: Name) -> Text {
  id = tx.new_id()
  check_name_is_free(db, db.writer(tx), id, name)
  db.add_team(id, name)
  id
}

export mutation rename(_: Staff, edit db: State, edit tx: Tx, id: Text, name: Edit<Name>) -> Name {
  viewer = db.writer(tx)
  new_name = name.over(db.active_team_name(viewer, id))
  check_name_is_free(db, viewer, id, new_name)
  db.put_team(id, new_name)
  new_name
}

export mutation remove(_: Staff, edit db: State, edit tx: Tx, id: Text) {
  viewer = db.writer(tx)
  db.check_not_merged(viewer, id)
  if not db.taken_in(viewer, id).is_empty() {
    fail calls.invalid("This team has taken in another, so it has to stay. You can merge it.")
  }

  if not db.member_ids(viewer, id).is_empty() {
    fail calls.invalid("Move this team's people to another team first.")
  }

  if not component_names(db, viewer, id).is_empty() {
    fail calls.invalid("Give this team's components to another team first.")
  }

  if db.is_on_record(viewer, id) {
    fail calls.invalid("This team is on a fault's record, so it has to stay. You can rename it.")
  }

  db.remove_team(id)
}

fn check_name_is_free(db: State, viewer: Viewer, id: Str, name: Str) {
  for other_id, other_name in db.team_names(viewer) {
    if other_id != id and unicode.name_key(other_name) == unicode.name_key(name) {
      if db.remaining_team(viewer, other_id) is some(into) {
        fail calls.invalid(
          "{other_name} has been merged into {db.team_name(viewer, into)}, and its name stays taken."
        )
      }

      fail calls.invalid("There's already a team called {other_name}.")
    }
  }
}
