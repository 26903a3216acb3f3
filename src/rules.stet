// The rules that every change to the saved data has to follow, by subject. model/changes.stet has
// their details, under the same headings.
//
// `keeps_rule` tests a rule as each change is saved, and the `proved require` after it has `stet
// prove` show that no mutation can break it. An invariant is also tested on the rows that a new
// release starts with.
part of state

pub State is saved_state.Stored {
  keeps_members = true
  keeps_jobs = true
  keeps_files = true
  staff_role = Role.architect.rank()  // The lowest rank for an export that takes `Staff`.

  // The prover passes a subject's `proved require` lines on to the mutations only if the function
  // that calls it has such a line too. So this and `invariants` each hold one subject themselves.
  fn rules(before: State, after: State, edit tx: Tx) {
    // A new table won't compile until it's listed here.
    State { names, teams, mergers, memberships, paths, faults: _, history: _ } = after
    actor = before.actor(tx.user_id, tx.role)

    // ## People and the setup

    sets_own_name = tx.keeps_rule(
      "only an architect sets someone else's name",
      names.all_changes(before.names, (id, _, _) => id == tx.user_id) or actor.is_architect,
    )
    proved require sets_own_name

    architect_sets_up = tx.keeps_rule(
      "only an architect changes the setup",
      (teams.all_changes(before.teams, (_, _, _) => false)
          and mergers.all_changes(before.mergers, (_, _, _) => false)
          and memberships.all_changes(before.memberships, (_, _, _) => false)
          and paths.all_changes(before.paths, (_, _, _) => false))
        or actor.is_architect,
    )
    proved require architect_sets_up

    joins_while_enabled = tx.keeps_rule(
      "nobody is put on a team while they're disabled",
      memberships.all_changes(before.memberships, (id, _, team) => {
        team is none or tx.members.get(id)?.disabled != true
      }),
    )
    proved require joins_while_enabled

    report_rules(before, after, actor, edit tx)
    finding_rules(before, after, actor, edit tx)
    repair_rules(before, after, actor, edit tx)
    ownership_rules(before, after, actor, edit tx)
    closing_rules(before, after, actor, edit tx)
    reopening_rules(before, after, edit tx)
    history_rules(before, after, actor, edit tx)
    merge_rules(before, after, edit tx)
  }

  fn invariants(before: State, after: State, edit checks: saved_state.Checks) {
    State { teams, memberships, paths, faults, .. } = after

    // ## The teams and paths that rows refer to

    owners_exist = checks.keeps_rule(
      "a fault's team exists",
      faults.all_new_values(before.faults, fault => fault.owner, id => teams.has(id))
        and teams.all_changes(
          before.teams,
          (id, _, _) => teams.has(id) or faults.count_by(it => it.owner, id) == 0,
        ),
    )
    proved require owners_exist

    paths_exist = checks.keeps_rule(
      "a fault's path exists",
      faults.all_new_values(before.faults, fault => fault.path, id => paths.has(id))
        and paths.all_changes(
          before.paths,
          (id, _, _) => paths.has(id) or faults.count_by(it => it.path, id) == 0,
        ),
    )
    proved require paths_exist

    members_have_teams = checks.keeps_rule(
      "a person's team exists",
      memberships.all_new_values(before.memberships, team => team, id => teams.has(id))
        and teams.all_changes(
          before.teams,
          (id, _, _) => teams.has(id) or not memberships.all().values().has(id),
        ),
    )
    proved require members_have_teams

    // Otherwise no fault on that path could be shown.
    components_have_teams = checks.keeps_rule(
      "a component's team exists",
      paths.all_changes(before.paths, (_, old_path, new_path) => {
        now = new_path else return true
        now.components.all(
          it => teams.has(it.team) or (old_path is some(was) and was.components.has(it))
        )
      })
        and teams.all_changes(before.teams, (id, _, _) => {
          teams.has(id)
            or paths.all().values().all(path => path.components.all(it => it.team != id))
        }),
    )
    proved require components_have_teams

    merge_invariants(before, after, edit checks)
  }
}

// Tests each fault that a change has edited, as it was and as it is now.
fn all_edits(before: State, after: State, is_allowed: fn(Fault, Fault) -> Bool) -> Bool {
  after.faults.all_changes(before.faults, (_, old_fault, new_fault) => {
    (some(was), some(now)) = (old_fault, new_fault) else return true
    is_allowed(was, now)
  })
}

// ## Opening a fault, and its report

fn report_rules(before: State, after: State, actor: Actor, edit tx: Tx) {
  starts_fairly = tx.keeps_rule(
    "a fault starts with its reporter's team, and is never removed",
    after.faults.all_changes(before.faults, (_, old_fault, new_fault) => {
      now = new_fault else return false
      old_fault is not none or changes.is_fair_start(now, actor)
    }),
  )
  proved require starts_fairly

  edits_fairly = tx.keeps_rule(
    "only the people on a fault edit its report",
    all_edits(before, after, (was, now) => {
      changes.keeps_report(was, now, before.heir_of(was.owner), actor)
    }),
  )
  proved require edits_fairly

  // `logs_each_change` says that an edit adds a line, and that the line stays.
  records_edits = tx.keeps_rule(
    "no edit loses what a report said before",
    after.history.all_changes(before.history, (key, _, new_entry) => {
      entry = new_entry else return true
      (some(was), some(now)) = (before.report_of(key.0), after.report_of(key.0)) else return true
      changes.records_edit(was, now, entry.event.replaced)
    }),
  )
  proved require records_edits
}

// This doesn't copy the fault's findings, as `get` would.
fn State.report_of(self, number: Int) -> Report? { @faults.read(number, it => copy it.report) }

// ## Findings

fn finding_rules(before: State, after: State, actor: Actor, edit tx: Tx) {
  keeps_findings = tx.keeps_rule(
    "a finding is never forged, changed or erased",
    all_edits(before, after, (was, now) => {
      changes.keeps_findings(was, now, before.components_of(was), actor)
    }),
  )
  proved require keeps_findings

  keeps_grounds_of_moves = tx.keeps_rule(
    "only an architect sets aside a finding from before a move",
    all_edits(before, after, (was, now) => changes.keeps_grounds(was, now, actor)),
  )
  proved require keeps_grounds_of_moves

  limits_findings = tx.keeps_rule(
    "nobody adds findings to a fault without end",
    all_edits(before, after, (was, now) => changes.limits_findings(was, now, actor)),
  )
  proved require limits_findings

  outdates_exactly = tx.keeps_rule(
    "just the right findings are outdated, and for good",
    all_edits(before, after, (was, now) => {
      changes.outdates_exactly(was, now, before.components_of(was), after.starts_afresh(was, now))
    }),
  )
  proved require outdates_exactly

  keeps_measured_components = tx.keeps_rule(
    "a component isn't removed from under a finding",
    after.paths.all_changes(before.paths, (id, old_path, new_path) => {
      (some(was), some(now)) = (old_path, new_path) else return true
      was.components.all(component => {
        now.components.any(it => it.id == component.id) or not after.is_measured(id, component.id)
      })
    }),
  )
  proved require keeps_measured_components
}

// Whether an open fault has a standing finding after this component.
fn State.is_measured(self, path: Str, component: Str) -> Bool {
  @faults.all_with_key(it => it.path, path).keys().any(number => {
    @faults.get(number) is some(fault)
      and fault.is_open()
      and fault.findings.any(
        it => it.component == component and it.set_aside is none and it.outdated is none
      )
  })
}

// ## Repairs and retests

fn repair_rules(before: State, after: State, actor: Actor, edit tx: Tx) {
  keeps_repairs = tx.keeps_rule(
    "a repair is never forged, changed or withdrawn",
    all_edits(before, after, (was, now) => changes.keeps_repairs(was, now, actor, tx.now)),
  )
  proved require keeps_repairs

  repairs_fairly = tx.keeps_rule(
    "only a suspect is repaired, by its own team or an architect",
    all_edits(before, after, (was, now) => {
      changes.repairs_fairly(was, now, before.components_of(was), actor)
    }),
  )
  proved require repairs_fairly

  waits_for_retest = tx.keeps_rule(
    "until its retest, a fault takes no other repair, and only an architect moves or closes it",
    all_edits(before, after, (was, now) => {
      changes.waits_for_retest(was, now, before.components_of(was), actor)
    }),
  )
  proved require waits_for_retest

  waives_retest_fairly = tx.keeps_rule(
    "only starting afresh waives a retest",
    all_edits(
      before,
      after,
      (was, now) => changes.keeps_waiver(was, now, after.starts_afresh(was, now)),
    ),
  )
  proved require waives_retest_fairly
}

// ## Who has a fault

fn ownership_rules(before: State, after: State, actor: Actor, edit tx: Tx) {
  follows_evidence = tx.keeps_rule(
    "a fault moves only by the evidence, or by order",
    all_edits(before, after, (was, now) => {
      taken_in = before.taken_in_by(now.owner)
      changes.follows_evidence(was, now, before.components_of(was), taken_in, actor)
    }),
  )
  proved require follows_evidence

  records_handoffs = tx.keeps_rule(
    "every change of owner is on the record",
    all_edits(before, after, (was, now) => {
      changes.records_handoffs(was, now, before.components_of(was), tx.now)
    }),
  )
  proved require records_handoffs

  keeps_requests = tx.keeps_rule(
    "only its team asks for an order, and only an architect declines",
    all_edits(before, after, (was, now) => changes.keeps_request(was, now, actor)),
  )
  proved require keeps_requests
}

// ## Closing

fn closing_rules(before: State, after: State, actor: Actor, edit tx: Tx) {
  closes_fairly = tx.keeps_rule(
    "only a suspect is blamed, by its own team or an architect",
    all_edits(before, after, (was, now) => {
      changes.closes_fairly(was, now, before.components_of(was), actor)
    }),
  )
  proved require closes_fairly

  buries_nothing = tx.keeps_rule(
    "suspects are let off only by an architect, or by the reporter before any move",
    all_edits(before, after, (was, now) => {
      changes.buries_nothing(was, now, before.components_of(was), actor)
    }),
  )
  proved require buries_nothing

  closes_repaired_fairly = tx.keeps_rule(
    "a fault is fixed only by the evidence, and only an architect closes a repaired one otherwise",
    all_edits(before, after, (was, now) => {
      changes.closes_repaired_fairly(was, now, before.components_of(was), actor)
    }),
  )
  proved require closes_repaired_fairly

  records_closure = tx.keeps_rule(
    "a fault is closed with its path as it was then",
    all_edits(before, after, (was, now) => {
      changes.records_closure(was, now, before.components_of(was), tx.now)
    }),
  )
  proved require records_closure
}

// ## Closed faults, and reopening

fn reopening_rules(before: State, after: State, edit tx: Tx) {
  rests_while_closed = tx.keeps_rule(
    "a closed fault takes no findings, and moves only to the remaining team as it's reopened",
    all_edits(before, after, (was, now) => {
      changes.rests_while_closed(was, now, before.heir_of(was.owner), after.starts_afresh(was, now))
    }),
  )
  proved require rests_while_closed

  keeps_all_or_none = tx.keeps_rule(
    "a reopened fault keeps all of the findings that stood at its closing, or none",
    all_edits(before, after, (was, now) => {
      changes.keeps_all_or_none(was, now, before.components_of(was), after.components_of(now))
    }),
  )
  proved require keeps_all_or_none

  // A finding from an earlier era is recognized by this count, and that of the fault's repairs.
  counts_reopenings =
    tx.keeps_rule("each reopening is counted", all_edits(before, after, changes.counts_reopenings))
  proved require counts_reopenings
}

fn State.starts_afresh(self, was: Fault, now: Fault) -> Bool {
  changes.starts_afresh(was, now, @components_of(now))
}

// ## History

fn history_rules(before: State, after: State, actor: Actor, edit tx: Tx) {
  State { mergers, paths, faults, history, .. } = after

  // This is how a decision from a stale screen is recognized.
  raises_revision = tx.keeps_rule(
    "each change to a fault raises its revision",
    all_edits(before, after, (was, now) => now.revision > was.revision),
  )
  proved require raises_revision

  logs_each_change = tx.keeps_rule(
    "each change to a fault is logged, and the log is never rewritten",
    history.all_old_rows(before.history, _ => false)
      and history.all_new_values(
        before.history,
        entry => entry.by,
        id => id == actor.id and actor.is_let_in(),
      )
      and faults.all_changes(
        before.faults,
        (number, _, _) => history.count_under(number) > before.history.count_under(number),
      ),
  )
  proved require logs_each_change

  // A fault's suspects depend on just the fault and its path. A merge changes only their owners.
  logs_path_changes = tx.keeps_rule(
    "a change to a path is logged on each fault that it affects",
    paths.all_changes(before.paths, (id, old_path, new_path) => {
      (some(was), some(now)) = (old_path, new_path) else return true
      if path_change.only_renames(was.components, now.components) { return true }
      if changes.only_changes_teams(was, now, (team, heir) => mergers.get(team) == heir) {
        return true
      }

      faults.all_with_key(it => it.path, id).keys().all(number => {
        history.count_under(number) > before.history.count_under(number)
          or not after.is_affected(number, was.components, now.components)
      })
    }),
  )
  proved require logs_path_changes
}

// This doesn't copy the fault, as `get` would.
fn State.is_affected(self, number: Int, before: [Component], after: [Component]) -> Bool {
  @faults.read(number, fault => path_change.affects(fault, before, after)) == true
}

// ## Merges

fn merge_rules(before: State, after: State, edit tx: Tx) {
  State { teams, mergers, .. } = after

  stays_merged = tx.keeps_rule(
    "a merge isn't undone, and the old team keeps its name",
    teams.all_changes(before.teams, (id, name, _) => name is none or not mergers.has(id))
      and mergers.all_changes(before.mergers, (_, old_heir, new_heir) => {
        was = old_heir else return true
        new_heir is not none and new_heir == mergers.get(was)
      }),
  )
  proved require stays_merged

  // `leaves_nothing_behind` says that it moves all of them.
  only_regroups = tx.keeps_rule(
    "a merge only moves the old team's holdings to the remaining team",
    mergers.all_changes(before.mergers, (_, _, _) => false)
      or only_moves_holdings(before, after, tx),
  )
  proved require only_regroups
}

fn merge_invariants(before: State, after: State, edit checks: saved_state.Checks) {
  State { teams, mergers, memberships, paths, faults, .. } = after

  heirs_remain = checks.keeps_rule(
    "both teams of a merge exist, and one of them remains",
    mergers.all_changes(before.mergers, (id, old_heir, new_heir) => {
      heir = new_heir else return true
      teams.has(heir)
        and not mergers.has(heir)
        and (old_heir is not none or (teams.has(id) and after.taken_in_by(id).is_empty()))
    })
      and teams.all_changes(before.teams, (id, _, _) => {
        teams.has(id) or (not mergers.has(id) and after.taken_in_by(id).is_empty())
      }),
  )
  proved require heirs_remain

  old_teams_get_nothing = checks.keeps_rule(
    "nothing is given to a team that has been merged away",
    memberships.all_new_values(before.memberships, team => team, id => not mergers.has(id))
      and paths.all_changes(before.paths, (_, old_path, new_path) => {
        now = new_path else return true
        now.components.all(
          it => not mergers.has(it.team) or (old_path is some(was) and was.components.has(it))
        )
      })
      and faults.all_changes(before.faults, (_, old_fault, new_fault) => {
        now = new_fault else return true
        not now.is_open()
          or not mergers.has(now.owner)
          or (old_fault is some(was) and was.is_open() and was.owner == now.owner)
      }),
  )
  proved require old_teams_get_nothing

  leaves_nothing_behind = checks.keeps_rule(
    "a merge leaves nothing with the old team",
    mergers.all_changes(before.mergers, (id, old_heir, _) => {
      old_heir is not none or after.holds_nothing(id)
    }),
  )
  proved require leaves_nothing_behind
}

// Whether the change did no more than give what merged teams had to the teams that took them in.
fn only_moves_holdings(before: State, after: State, tx: Tx) -> Bool {
  State { teams, mergers, memberships, paths, faults, .. } = after
  teams.all_changes(before.teams, (_, _, _) => false)
    and memberships.all_changes(before.memberships, (id, old_team, new_team) => {
      heir = mergers.get(old_team else return false) else return false
      new_team == heir or (new_team is none and tx.members.get(id)?.disabled == true)
    })
    and paths.all_changes(before.paths, (_, old_path, new_path) => {
      (some(was), some(now)) = (old_path, new_path) else return false
      changes.only_changes_teams(was, now, (team, heir) => mergers.get(team) == heir)
    })
    and faults.all_changes(before.faults, (_, old_fault, new_fault) => {
      (some(was), some(now)) = (old_fault, new_fault) else return false
      mergers.get(was.owner) == now.owner and changes.only_moves(was, now)
    })
}

// Whether no person, component or open fault is this team's.
fn State.holds_nothing(self, team: Str) -> Bool {
  not @memberships.all().values().has(team)
    and @paths.all().values().all(path => path.components.all(it => it.team != team))
    and @faults.all_with_key(it => it.open_with, team).keys().is_empty()
}
