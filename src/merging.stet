// Merging one team into another. The old team keeps its row, so that its name stays taken and each
// fault's past can still show it.
import calls { Seen }
import server/backend { Staff, Tx }
import server/members { Members }
import ./model/entry { Event }
import ./model/texts { Reason }
import ./state { database, State, Viewer }

// How much would move if this team were merged away.
pub data Holdings { team: Text, people: Int, components: Int, open_faults: Int }

export query preview(staff: Staff, team: Text) -> Holdings {
  db = database.state()
  holdings(db, db.architect(staff), database.members(), team)
}

fn holdings(db: State, viewer: Viewer, accounts: Members, team: Str) -> Holdings {
  paths = db.all_paths(viewer).values()
  Holdings {
    team,
    people: db.member_ids(viewer, team).count(id => accounts.get(id)?.disabled != true),
    components: paths.sum(path => path.components.count(it => it.team == team)),
    open_faults: db.open_faults_of(viewer, team).size,
  }
}

export mutation merge(
  _: Staff,
  edit db: State,
  edit tx: Tx,
  seen: Seen<Holdings>,
  into: Text,
  reason: Reason,
) {
  // The rules say what a merge does. This says that it's the one that was asked for.
  claim if succeeds {
    seen.value.team != into
      and (old db).has_active_team(seen.value.team)
      and (old db).has_active_team(into)
      and db.saved_merger(seen.value.team) == into
  }

  viewer = db.writer(tx)
  team = seen.value.team
  (old_name, new_name) = (db.active_team_name(viewer, team), db.active_team_name(viewer, into))
  if team == into { fail calls.invalid("A team can't be merged into itself.") }
  seen.check_unchanged(holdings(db, viewer, tx.members, team))

  summary = "merged {old_name} into {new_name}, which now has it"
  db.merge_teams(edit tx, team, into, Event { kind: :ordered, summary, note: reason })
}
