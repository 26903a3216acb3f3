// Merging one team into another. The old team keeps its row, so that its name stays taken and each
// fault's past can still show it.
import calls { Seen }
import server/backend { Staff, Tx }
import server/members { Members }
import ./handoffs
import ./model/entry { Event }
import ./model/texts { Reason }
import ./state { database, State, Viewer }

// How much would move if this team were merged away.
pub data Holdings { team: Text, people: Int, components: Int, open_faults: Int }

export query preview(staff: Staff, team: Text) -> Holdings {
  db = database.state()
  holdings(db, db.architect(staff), database.members(), team)
}

fn holdings(db: State, viewer: Viewer, accounts: Members, team: Str) -> Holdings {
  paths = db.all_paths(viewer).values()
  Holdings {
    team,
    people: db.member_ids(viewer, team).count(id => accounts.get(id)?.disabled != true),
    components: paths.sum(path => path.components.count(it => it.team == team)),
    open_faults: db.open_faults_of(viewer, team).size,
  }
}

export mutation merge(
  _: Staff,
  edit db: State,
  edit tx: Tx,
  seen: Seen<Holdings>,
  into: Text,
  reason: Reason,
) {
  viewer = db.writer(tx)
  team = seen.value.team
  (old_name, new_name) = (db.active_team_name(viewer, team), db.active_team_name(viewer, into))
  if team == into { fail calls.invalid("A team can't be merged into itself.") }
  seen.check_unchanged(holdings(db, viewer, tx.members, team))

  summary = "merged {old_name} into {new_name}, which now has it"
  move_faults(edit db, edit tx, viewer, team, into, Event { kind: :ordered, summary, note: reason })
  move_components(edit db, viewer, team, into)
  move_people(edit db, viewer, tx.members, team, into)
  db.record_merger(team, into)
}

fn move_faults(edit db: State, edit tx: Tx, viewer: Viewer, team: Str, into: Str, event: Event) {
  for number in db.open_faults_of(viewer, team) {
    fault = handoffs.moved(db, viewer, db.fault(viewer, number), into, tx.now)
    db.save_fault(edit tx, number, fault, event)
  }
}

fn move_components(edit db: State, viewer: Viewer, team: Str, into: Str) {
  for id, path in db.all_paths(viewer) {
    if path.components.any(it => it.team == team) { db.put_path(id, path.given(team, into)) }
  }
}

// An older release may have left a disabled person on the team, and they can't be put on another.
fn move_people(edit db: State, viewer: Viewer, accounts: Members, team: Str, into: Str) {
  for id in db.member_ids(viewer, team) {
    db.set_team(id, if accounts.get(id)?.disabled == true { none } else { some(into) })
  }
}
