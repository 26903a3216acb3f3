// What merging `team` into `into` does to the tables, once merging.stet has accepted the call. The
// claims here are what the proofs of rules.stet need to know about these loops.
part of state

pub fn State.merge_teams(edit self, edit tx: Tx, team: Str, into: Str, event: Event) {
  require team != into
  claim @holds_nothing(team)
  claim if @taken_in_by(team) returns left { left.is_empty() }
  claim only_moves_holdings(old self, self, tx)

  @move_faults(edit tx, team, into, event)
  @move_components(team, into)
  @move_people(tx.members, team, into)
  @record_merger(team, into)
  prove every id: Text { @mergers.row(id) != team }
}

fn State.move_faults(edit self, edit tx: Tx, team: Str, into: Str, event: Event) {
  claim identical(self, State { ..old self, faults: @faults, history: @history })
  claim (tx.user_id, tx.role, tx.now) == (old tx.user_id, old tx.role, old tx.now)
  claim identical(tx.members, old tx.members)
  claim every number: Int {
    if (old self).has_open_fault(team, number) {
      @has_moved(old self, number, into, tx.now)
    } else {
      identical(@faults.row(number), (old self).faults.row(number))
    }
  }

  claim @has_only_logged(old self, event, tx.user_id)

  numbers = @faults.all_with_key(it => it.open_with, team).keys()
  for done, number in numbers {
    invariant identical(self, State { ..old self, faults: @faults, history: @history })
    invariant (tx.user_id, tx.role, tx.now) == (old tx.user_id, old tx.role, old tx.now)
    invariant identical(tx.members, old tx.members)
    invariant every other: Int {
      if numbers[..done].has(other) {
        @has_moved(old self, other, into, tx.now)
      } else {
        identical(@faults.row(other), (old self).faults.row(other))
      }
    }

    invariant every other: Int { @line_count(other) >= (old self).line_count(other) }

    invariant @has_only_logged(old self, event, tx.user_id)

    fault = @faults.get(number) else panic("the index has just listed it")
    spec earlier = self
    @save_fault(edit tx, number, ownership.moved(fault, @components_of(fault), into, tx.now), event)
    prove every other: Int { @line_count(other) >= earlier.line_count(other) }
    prove @line_count(number) > earlier.line_count(number)
  }
}

spec fn State.has_open_fault(self, team: Str, number: Int) -> Bool {
  @faults.row(number) is some(fault) and fault.closure is none and fault.owner == team
}

spec fn State.has_moved(self, before: State, number: Int, into: Str, at: Moment) -> Bool {
  before.faults.row(number) is some(was)
    and @faults.row(number) is some(now)
    and now.revision > was.revision
    and identical(now, Fault {
      ..was,
      owner: into,
      turn_began: at,
      request: none,
      handoffs: now.handoffs,
      revision: now.revision,
    })
    and now.handoffs == was.handoffs + [ownership.departure(was, before.components_of(was), at)]
    and @line_count(number) > before.line_count(number)
}

spec fn State.has_only_logged(self, before: State, event: Event, by: Str) -> Bool {
  every id: (Int, Text) {
    identical(@history.row(id), before.history.row(id))
      or (before.history.row(id) is none
        and @history.row(id) is some(entry)
        and entry.event == event
        and entry.by == by)
  }
}

fn State.move_components(edit self, team: Str, into: Str) {
  claim identical(self, State { ..old self, paths: @paths })
  claim every id: Text {
    is_given((old self).paths.row(id), @paths.row(id), team, into)
  }

  ids = @paths.all().keys()
  for done, id in ids {
    invariant identical(self, State { ..old self, paths: @paths })
    invariant every other: Text {
      if ids[..done].has(other) {
        is_given((old self).paths.row(other), @paths.row(other), team, into)
      } else {
        identical(@paths.row(other), (old self).paths.row(other))
      }
    }

    _ = @paths.update(id, path => { path = path.given(team, into) })
  }
}

spec fn is_given(old_path: SignalPath?, new_path: SignalPath?, team: Str, into: Str) -> Bool {
  was = old_path else return new_path is none
  new_path is some(now)
    and now.name == was.name
    and now.components.size == was.components.size
    and every i, it in was.components {
      now.components[i].id == it.id
        and now.components[i].name == it.name
        and now.components[i].team == (if it.team == team { into } else { it.team[..] })
    }
}

pub fn State.move_people(edit self, accounts: members.Members, team: Str, into: Str) {
  claim identical(self, State { ..old self, memberships: @memberships })
  claim every id: Text {
    if (old self).memberships.row(id) == team {
      @memberships.row(id) == new_team(accounts, id, into)
    } else {
      @memberships.row(id) == (old self).memberships.row(id)
    }
  }

  ids = @memberships.all().keys().filter(id => @memberships.get(id) == team)
  for done, id in ids {
    invariant identical(self, State { ..old self, memberships: @memberships })
    invariant every other: Text {
      if ids[..done].has(other) {
        @memberships.row(other) == new_team(accounts, other, into)
      } else {
        @memberships.row(other) == (old self).memberships.row(other)
      }
    }

    @set_team(id, new_team(accounts, id, into))
  }
}

// An older release may have left a disabled person on the team, and they can't be put on another.
fn new_team(accounts: members.Members, id: Str, into: Str) -> Text? {
  if accounts.get(id)?.disabled == true { none } else { some(into) }
}

// The teams that `team` had taken in go with it, so a remaining team is always one step away.
fn State.record_merger(edit self, team: Str, into: Str) {
  claim identical(self, State { ..old self, mergers: @mergers })
  claim every id: Text {
    if id == team or (old self).mergers.row(id) == team {
      @mergers.row(id) == into
    } else {
      @mergers.row(id) == (old self).mergers.row(id)
    }
  }

  for id in @taken_in_by(team) { @mergers.put(id, into) }
  @mergers.put(team, into)
}
