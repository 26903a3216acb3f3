// These tests break each rule on purpose. The mutations never do, so nothing else would notice if a
// rule were weakened or removed.

// Ada is the architect.
fn is_allowed(user_id: Str, make_edit: fn(edit State)) -> Bool {
  before = State {}
  role: Role = if user_id == "ada" { :architect } else { :engineer }
  var after = copy before, tx = saved_state.fake_tx(user_id, Moment.epoch(), role.rank())
  make_edit(edit after)
  saved_state.run_rules(before, after, edit tx)
  tx.broken_rule is none
}

test "only an architect sets someone else's name" {
  expect is_allowed(each("ann", "ada"), db => db.names.put("ann", "Ann"))
  expect not is_allowed("bo", db => db.names.put("ann", "Ann"))
}

test "only an architect changes the setup" {
  user_id = each("ada", "ann")
  expect is_allowed(user_id, db => db.teams.put("core", "Core")) == (user_id == "ada")
  expect is_allowed(user_id, db => db.put_path("up", SignalPath { name: "Uplink" }))
    == (user_id == "ada")
  expect is_allowed(user_id, db => db.set_team("ann", "core")) == (user_id == "ada")
}
