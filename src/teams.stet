// The engineering teams.
import server/backend { User }
import ./state { Name, State }

pub data Team { key id: Text, name: Name }

export query list(user: User, db: State) -> List<Team> {
  db.team_names(db.viewer(user)).map((id, name) => Team { id, name })
}
