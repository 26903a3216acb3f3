// The rules that every change to the saved data has to follow. Each is tested as a change is saved,
// and a `proved require` has `stet prove` show that no mutation can break it.
part of state

pub State is saved_state.Stored {
  keeps_members = true
  keeps_jobs = true
  keeps_files = true
  staff_role = Role.architect.rank()  // The lowest rank for an export that takes `Staff`.

  fn rules(before: State, after: State, edit tx: Tx) {
    // A new table won't compile until it's listed here.
    State { names, teams, mergers, memberships, paths, faults, history } = after
    actor = before.actor(tx.user_id, tx.role)

    only_own_name = names.all_changes(before.names, (id, _, _) => id == tx.user_id)
    kept_names = tx.keeps_rule(
      "only an architect sets someone else's name",
      only_own_name or actor.is_architect,
    )
    proved require kept_names

    same_setup = teams.all_changes(before.teams, (_, _, _) => false)
      and mergers.all_changes(before.mergers, (_, _, _) => false)
      and memberships.all_changes(before.memberships, (_, _, _) => false)
      and paths.all_changes(before.paths, (_, _, _) => false)
    kept_setup =
      tx.keeps_rule("only an architect changes the setup", same_setup or actor.is_architect)
    proved require kept_setup

    joins_enabled = memberships.all_changes(before.memberships, (id, _, team) => {
      team is none or tx.members.get(id)?.disabled != true
    })

    kept_enabled = tx.keeps_rule("nobody is put on a team while they're disabled", joins_enabled)
    proved require kept_enabled

    stays_merged = teams.all_changes(
      before.teams,
      (id, name, _) => name is none or not mergers.has(id),
    )
      and mergers.all_changes(before.mergers, (_, old_heir, new_heir) => {
        was = old_heir else return true
        new_heir is not none and new_heir == mergers.get(was)
      })

    kept_mergers =
      tx.keeps_rule("a merge isn't undone, and the old team keeps its name", stays_merged)
    proved require kept_mergers

    // The invariants say that it leaves nothing behind.
    only_regroups = mergers.all_changes(before.mergers, (_, _, _) => false)
      or only_moves_holdings(before, after, tx)
    kept_merges = tx.keeps_rule(
      "a merge only moves the old team's holdings to the remaining team",
      only_regroups,
    )
    proved require kept_merges

    keeps_measured = paths.all_changes(before.paths, (id, old_path, new_path) => {
      (some(was), some(now)) = (old_path, new_path) else return true
      was.components.all(component => {
        now.components.any(it => it.id == component.id) or not after.is_measured(id, component.id)
      })
    })

    kept_measured = tx.keeps_rule("a component isn't removed from under a finding", keeps_measured)
    proved require kept_measured

    starts_fairly = faults.all_changes(before.faults, (_, old_fault, new_fault) => {
      now = new_fault else return false
      old_fault is not none or changes.is_fair_start(now, actor)
    })

    kept_starts =
      tx.keeps_rule("a fault starts with its reporter's team, and is never removed", starts_fairly)
    proved require kept_starts

    keeps_reports = all_edits(before, after, (was, now) => {
      changes.keeps_report(was, now, before.heir_of(was.owner), actor)
    })

    kept_reports = tx.keeps_rule("only the people on a fault edit its report", keeps_reports)
    proved require kept_reports

    keeps_findings = all_edits(before, after, (was, now) => {
      changes.keeps_findings(was, now, before.components_of(was), actor)
    })

    kept_findings = tx.keeps_rule("a finding is never forged, changed or erased", keeps_findings)
    proved require kept_findings

    keeps_grounds = all_edits(before, after, (was, now) => changes.keeps_grounds(was, now, actor))
    kept_grounds =
      tx.keeps_rule("only an architect sets aside a finding from before a move", keeps_grounds)
    proved require kept_grounds

    limits_findings =
      all_edits(before, after, (was, now) => changes.limits_findings(was, now, actor))
    kept_limit = tx.keeps_rule("nobody adds findings to a fault without end", limits_findings)
    proved require kept_limit

    keeps_repairs =
      all_edits(before, after, (was, now) => changes.keeps_repairs(was, now, actor, tx.now))
    kept_repairs = tx.keeps_rule("a repair is never forged, changed or withdrawn", keeps_repairs)
    proved require kept_repairs

    repairs_fairly = all_edits(before, after, (was, now) => {
      changes.repairs_fairly(was, now, before.components_of(was), actor)
    })

    kept_repairers =
      tx.keeps_rule("only a suspect is repaired, by its own team or an architect", repairs_fairly)
    proved require kept_repairers

    waits_for_retest = all_edits(before, after, (was, now) => {
      changes.waits_for_retest(was, now, before.components_of(was), actor)
    })

    kept_waiting = tx.keeps_rule(
      "until its retest, a fault takes no other repair, and only an architect moves or closes it",
      waits_for_retest,
    )
    proved require kept_waiting

    keeps_waivers = all_edits(before, after, (was, now) => {
      changes.keeps_waiver(was, now, after.is_afresh(was, now))
    })

    kept_waivers = tx.keeps_rule("only starting afresh waives a retest", keeps_waivers)
    proved require kept_waivers

    outdates_exactly = all_edits(before, after, (was, now) => {
      changes.outdates_exactly(was, now, before.components_of(was), after.is_afresh(was, now))
    })

    kept_outdating =
      tx.keeps_rule("just the right findings are outdated, and for good", outdates_exactly)
    proved require kept_outdating

    keeps_all_or_none = all_edits(before, after, (was, now) => {
      changes.keeps_all_or_none(was, now, before.components_of(was), after.components_of(now))
    })

    kept_together = tx.keeps_rule(
      "a reopened fault keeps all of the findings that stood at its closing, or none",
      keeps_all_or_none,
    )
    proved require kept_together

    follows_evidence = all_edits(before, after, (was, now) => {
      taken_in = before.teams_merged_into(now.owner)
      changes.follows_evidence(was, now, before.components_of(was), taken_in, actor)
    })

    kept_moves = tx.keeps_rule("a fault moves only by the evidence, or by order", follows_evidence)
    proved require kept_moves

    records_handoffs = all_edits(before, after, (was, now) => {
      changes.records_handoffs(was, now, before.components_of(was), tx.now)
    })

    kept_handoffs = tx.keeps_rule("every change of owner is on the record", records_handoffs)
    proved require kept_handoffs

    keeps_requests = all_edits(before, after, (was, now) => changes.keeps_request(was, now, actor))
    kept_requests = tx.keeps_rule(
      "only its team asks for an order, and only an architect declines",
      keeps_requests,
    )
    proved require kept_requests

    closes_fairly = all_edits(before, after, (was, now) => {
      changes.closes_fairly(was, now, before.components_of(was), actor)
    })

    kept_blame =
      tx.keeps_rule("only a suspect is blamed, by its own team or an architect", closes_fairly)
    proved require kept_blame

    buries_nothing = all_edits(before, after, (was, now) => {
      changes.buries_nothing(was, now, before.components_of(was), actor)
    })

    kept_suspects = tx.keeps_rule(
      "suspects are let off only by an architect, or by the reporter before any move",
      buries_nothing,
    )
    proved require kept_suspects

    closes_repaired_fairly = all_edits(before, after, (was, now) => {
      changes.closes_repaired_fairly(was, now, before.components_of(was), actor)
    })

    kept_fixes = tx.keeps_rule(
      "a fault is fixed only by the evidence, and only an architect closes a repaired one otherwise",
      closes_repaired_fairly,
    )
    proved require kept_fixes

    records_closure = all_edits(before, after, (was, now) => {
      changes.records_closure(was, now, before.components_of(was), tx.now)
    })

    kept_closures = tx.keeps_rule("a fault is closed with its path as it was then", records_closure)
    proved require kept_closures

    rests = all_edits(before, after, (was, now) => {
      changes.rests_while_closed(was, now, before.heir_of(was.owner), after.is_afresh(was, now))
    })

    kept_closed = tx.keeps_rule(
      "a closed fault takes no findings, and moves only to the remaining team as it's reopened",
      rests,
    )
    proved require kept_closed

    // This is how a decision from a stale screen is recognized.
    is_revised = all_edits(before, after, (was, now) => now.revision > was.revision)
    kept_revisions = tx.keeps_rule("each change to a fault raises its revision", is_revised)
    proved require kept_revisions

    // And this, with the rule on repairs, is how a finding from an earlier era is.
    counts_reopenings = all_edits(before, after, changes.counts_reopenings)
    kept_count = tx.keeps_rule("each reopening is counted", counts_reopenings)
    proved require kept_count

    is_on_record = history.all_old_rows(before.history, _ => false)
      and history.all_new_values(
        before.history,
        entry => entry.by,
        id => id == actor.id and actor.is_let_in(),
      )
      and faults.all_changes(
        before.faults,
        (number, _, _) => history.count_under(number) > before.history.count_under(number),
      )
    kept_history = tx.keeps_rule(
      "each change to a fault is logged, and the log is never rewritten",
      is_on_record,
    )
    proved require kept_history

    // A fault's suspects depend on just the fault and its path. A merge changes only their owners.
    logs_path_changes = paths.all_changes(before.paths, (id, old_path, new_path) => {
      (some(was), some(now)) = (old_path, new_path) else return true
      if path_change.only_renames(was.components, now.components) { return true }
      if changes.only_changes_teams(was, now, (team, heir) => mergers.get(team) == heir) {
        return true
      }

      faults.all_with_key(it => it.path, id).keys().all(number => {
        history.count_under(number) > before.history.count_under(number)
          or not after.is_affected(number, was.components, now.components)
      })
    })

    kept_traces =
      tx.keeps_rule("a change to a path is logged on each fault that it affects", logs_path_changes)
    proved require kept_traces

    // The rules above say that an edit adds a line, and that the line stays.
    records_edits = history.all_changes(before.history, (key, _, new_entry) => {
      entry = new_entry else return true
      (some(was), some(now)) = (before.report_of(key.0), after.report_of(key.0)) else return true
      changes.records_edit(was, now, entry.event.replaced)
    })

    kept_edits = tx.keeps_rule("no edit loses what a report said before", records_edits)
    proved require kept_edits
  }

  // These are proved too, and a release tests them on the rows that it starts with.
  fn invariants(before: State, after: State, edit checks: saved_state.Checks) {
    State { teams, mergers, memberships, paths, faults, .. } = after

    owners_exist = faults.all_new_values(before.faults, fault => fault.owner, id => teams.has(id))
      and teams.all_changes(
        before.teams,
        (id, _, _) => teams.has(id) or faults.count_by(it => it.owner, id) == 0,
      )
    kept_owners = checks.keeps_rule("a fault's team exists", owners_exist)
    proved require kept_owners

    paths_exist = faults.all_new_values(before.faults, fault => fault.path, id => paths.has(id))
      and paths.all_changes(
        before.paths,
        (id, _, _) => paths.has(id) or faults.count_by(it => it.path, id) == 0,
      )
    kept_paths = checks.keeps_rule("a fault's path exists", paths_exist)
    proved require kept_paths

    members_have_teams = memberships.all_new_values(
      before.memberships,
      team => team,
      id => teams.has(id),
    )
      and teams.all_changes(
        before.teams,
        (id, _, _) => teams.has(id) or not memberships.all().values().has(id),
      )
    kept_members = checks.keeps_rule("a person's team exists", members_have_teams)
    proved require kept_members

    // Otherwise no fault on that path could be shown.
    components_have_teams = paths.all_changes(before.paths, (_, old_path, new_path) => {
      now = new_path else return true
      now.components.all(
        it => teams.has(it.team) or (old_path is some(was) and was.components.has(it))
      )
    })
      and teams.all_changes(before.teams, (id, _, _) => {
        teams.has(id) or paths.all().values().all(path => path.components.all(it => it.team != id))
      })

    kept_components = checks.keeps_rule("a component's team exists", components_have_teams)
    proved require kept_components

    heirs_remain = mergers.all_changes(before.mergers, (id, old_heir, new_heir) => {
      heir = new_heir else return true
      teams.has(heir)
        and not mergers.has(heir)
        and (old_heir is not none or (teams.has(id) and after.teams_merged_into(id).is_empty()))
    })
      and teams.all_changes(before.teams, (id, _, _) => {
        teams.has(id) or (not mergers.has(id) and after.teams_merged_into(id).is_empty())
      })

    kept_heirs =
      checks.keeps_rule("both teams of a merge exist, and one of them remains", heirs_remain)
    proved require kept_heirs

    gets_nothing = memberships.all_new_values(
      before.memberships,
      team => team,
      id => not mergers.has(id),
    )
      and paths.all_changes(before.paths, (_, old_path, new_path) => {
        now = new_path else return true
        now.components.all(
          it => not mergers.has(it.team) or (old_path is some(was) and was.components.has(it))
        )
      })
      and faults.all_changes(before.faults, (_, old_fault, new_fault) => {
        now = new_fault else return true
        not now.is_open()
          or not mergers.has(now.owner)
          or (old_fault is some(was) and was.is_open() and was.owner == now.owner)
      })

    kept_empty =
      checks.keeps_rule("nothing is given to a team that has been merged away", gets_nothing)
    proved require kept_empty

    keeps_nothing = mergers.all_changes(before.mergers, (id, old_heir, _) => {
      old_heir is not none or after.holds_nothing(id)
    })

    kept_whole = checks.keeps_rule("a merge leaves nothing with the old team", keeps_nothing)
    proved require kept_whole
  }
}

// Whether the change did no more than give what merged teams had to the teams that took them in.
fn only_moves_holdings(before: State, after: State, tx: Tx) -> Bool {
  State { teams, mergers, memberships, paths, faults, .. } = after
  teams.all_changes(before.teams, (_, _, _) => false)
    and memberships.all_changes(before.memberships, (id, old_team, new_team) => {
      heir = mergers.get(old_team else return false) else return false
      new_team == heir or (new_team is none and tx.members.get(id)?.disabled == true)
    })
    and paths.all_changes(before.paths, (_, old_path, new_path) => {
      (some(was), some(now)) = (old_path, new_path) else return false
      changes.only_changes_teams(was, now, (team, heir) => mergers.get(team) == heir)
    })
    and faults.all_changes(before.faults, (_, old_fault, new_fault) => {
      (some(was), some(now)) = (old_fault, new_fault) else return false
      mergers.get(was.owner) == now.owner and changes.only_moves(was, now)
    })
}

// Whether no person, component or open fault is this team's.
fn State.holds_nothing(self, team: Str) -> Bool {
  not @memberships.all().values().has(team)
    and @paths.all().values().all(path => path.components.all(it => it.team != team))
    and @faults.all_with_key(it => it.open_with, team).keys().is_empty()
}

// Tests each fault that a change has edited, as it was and as it is now.
fn all_edits(before: State, after: State, is_allowed: fn(Fault, Fault) -> Bool) -> Bool {
  after.faults.all_changes(before.faults, (_, old_fault, new_fault) => {
    (some(was), some(now)) = (old_fault, new_fault) else return true
    is_allowed(was, now)
  })
}

fn State.is_afresh(self, was: Fault, now: Fault) -> Bool {
  changes.starts_afresh(was, now, @components_of(now))
}

// This doesn't copy the fault's findings, as `get` would.
fn State.report_of(self, number: Int) -> Report? { @faults.read(number, it => copy it.report) }

// Nor does this.
fn State.is_affected(self, number: Int, before: [Component], after: [Component]) -> Bool {
  @faults.read(number, fault => path_change.affects(fault, before, after)) == true
}

// Whether an open fault has a standing finding after this component.
fn State.is_measured(self, path: Str, component: Str) -> Bool {
  @faults.all_with_key(it => it.path, path).keys().any(number => {
    @faults.get(number) is some(fault)
      and fault.is_open()
      and fault.findings.any(
        it => it.component == component and it.set_aside is none and it.outdated is none
      )
  })
}
