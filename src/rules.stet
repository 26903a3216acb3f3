// The rules that every change to the saved data has to follow. Each is tested as a change is saved,
// and its `proved require` has `stet prove` show that no mutation can break it.
part of state

pub State is saved_state.Stored {
  keeps_members = true
  keeps_jobs = true
  staff_role = Role.architect.rank()  // The lowest rank for an export that takes `Staff`.

  fn rules(before: State, after: State, edit tx: Tx) {
    // A new table won't compile until it's listed here.
    State { names, teams, memberships, paths } = after
    is_architect = roles.is_architect(tx.role)

    only_own_name = names.all_changes(before.names, (id, _, _) => id == tx.user_id)
    tx.guard_rule("only an architect sets someone else's name", only_own_name or is_architect)

    same_setup = teams.all_changes(before.teams, (_, _, _) => false)
      and memberships.all_changes(before.memberships, (_, _, _) => false)
      and paths.all_changes(before.paths, (_, _, _) => false)
    kept_setup = tx.keeps_rule("only an architect changes the setup", same_setup or is_architect)
    proved require kept_setup
  }
}
