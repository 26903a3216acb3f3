// Who may see what. State's tables are private, so queries and mutations get their rows from these
// functions, each of which takes a Viewer.
part of state

// Someone who may see the board. Only this module can make one, so a query can't skip the check.
pub check Viewer { pub readonly id: Text }

pub fn State.viewer(self, user: User) -> Viewer {
  if not roles.is_architect(user.role) {
    fail calls.forbidden("You'll see the board once an architect has put you on a team.")
  }

  Viewer { id: user.id }
}

// The teams' names, by id.
pub fn State.team_names(self, _viewer: Viewer) -> Map<Text, Name> { @teams.all().to_map() }
