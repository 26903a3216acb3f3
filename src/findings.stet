// Recording how the signal looked after a component, and showing what that leaves suspect.
import calls { Seen }
import server/backend { Tx, User }
import /share/diagnosis { Reading, Signal, Stretch }
import ./account
import ./faults
import ./faults { Snapshot }
import ./model/actor { Actor }
import ./model/changes
import ./model/entry { Event }
import ./model/evidence
import ./model/evidence { Stage }
import ./model/fault { Era, Fault, Finding, Outdater, Repair, max_findings_each }
import ./model/retest
import ./model/retest { Retest }
import ./model/signal_path { Component }
import ./model/texts { Note, Reason }
import ./paths
import ./paths { ListedComponent }
import ./roles
import ./state { State }

pub data ListedFinding {
  key index: Int,
  component_name: Text,
  signal: Signal,
  note: Text,
  author: Text,
  at: Moment,

  // Why it no longer counts, unless it's outdated. That's the reason it was set aside for, or else,
  // though nobody has set it aside, that its component has been removed.
  set_aside: Text?,
  outdated_by: Text?,  // as in "Tia's repair of Fronthaul"
  is_contradicted: Bool,
  may_set_aside: Bool,
}

pub data ListedRepair {
  component: Text,
  component_name: Text,
  description: Text,
  author: Text,
  at: Moment,
}

pub data Evidence {
  stage: Stage,
  components: List<ListedComponent>,
  readings: List<Reading>,
  suspects: Stretch,
  cause: Component?,
  repairs: List<ListedRepair>,  // oldest first
  repairable: List<Component>,  // those whose repair the viewer may record
  retest: Retest?,              // of the latest repair
  retest_at: Int?,              // the position to measure after, if that repair calls for one
  shows_fixed: Bool,
  era: Era,
  findings: List<ListedFinding> = [],
}

export query of_fault(user: User, db: State, number: Int) -> Evidence {
  // The page is sent the suspects themselves, and the path that they're a stretch of.
  claim if succeeds and db.saved_fault(number) is some(saved) {
    result.suspects == evidence.stretch(saved, db.saved_components(saved))
      and result.components.map(it => it.id) == db.saved_components(saved).map(it => it.id)
  }

  viewer = db.viewer(user)
  fault = db.fault(viewer, number)
  components = db.components(viewer, fault)
  var shown = Evidence {
    stage: evidence.stage(fault, components),
    components: components.map(component => paths.listed_component(db, viewer, component)),
    readings: evidence.readings(fault, components),
    suspects: evidence.stretch(fault, components),
    cause: fault.closure?.cause,
    repairs: fault.repairs.map(repair => listed_repair(db, repair)),
    repairable: viewer.actor.repairable(fault, components),
    retest: retest.of_latest(fault, components),
    retest_at: retest.next_measurement(fault, components),
    shows_fixed: retest.shows_fixed(fault, components),
    era: fault.era(),
  }

  for index, finding in fault.findings {
    reading = evidence.reading_of(finding, components)
    shown.findings.push(ListedFinding {
      index,
      component_name: finding.component_name,
      signal: finding.signal,
      note: finding.note,
      author: account.name_of(db, finding.by),
      at: finding.at,
      set_aside: if reading is none and finding.outdated is none {
        finding.set_aside else "Its component has been removed."
      } else {
        none
      },
      outdated_by: finding.outdated.map(it => in_words(db, fault, it.by)),
      is_contradicted: reading is some(own) and shown.readings.any(other => own.contradicts(other)),
      may_set_aside: fault.is_open()
        and reading is not none
        and viewer.actor.set_aside_refusal(fault, index, shown.stage is :contradictory) is none,
    })
  }

  shown
}

fn listed_repair(db: State, repair: Repair) -> ListedRepair {
  Repair { component, component_name, description, by, at, .. } = repair
  ListedRepair { component, component_name, description, author: account.name_of(db, by), at }
}

fn in_words(db: State, fault: Fault, outdater: Outdater) -> Text {
  :repair(index) = outdater else return "the fault's reopening"
  repair = fault.repairs[index]
  "{account.name_of(db, repair.by)}'s repair of {repair.component_name}"
}

// Only a repair or a reopening can make a measurement untrue, so no other change holds it up.
export mutation record(
  edit db: State,
  edit tx: Tx,
  number: Int,
  seen: Seen<Era>,
  component: Text,
  signal: Signal,
  note: Note = "",
) {
  claim succeeds
    == (old db.saved_fault(number) is some(was)
      and was.closure is none
      and (seen.value.repairs, seen.value.reopenings) == (was.repairs.size, was.reopenings)
      and (old db).saved_components(was).any(it => it.id == component)
      and was.findings.count(it => it.by == old tx.user_id) < 100
      and (old db.saved_team_of(tx.user_id) is not none or roles.is_architect(old tx.role)))

  // The rules can't see a request, so they wouldn't notice if something else were saved.
  claim if succeeds {
    db.saved_fault(number) is some(saved)
      and saved.findings.last() is some(newest)
      and newest.component == component
      and newest.signal == signal
      and newest.set_aside is none
      and newest.outdated is none
  }

  viewer = db.writer(tx)
  var fault = db.fault(viewer, number)
  faults.check_open(fault)
  seen.check_unchanged(fault.era())
  recorded = fault.findings.count(it => it.by == viewer.actor.id)
  if recorded >= max_findings_each {
    fail calls.invalid(
      "You've recorded {recorded} findings on this fault, so someone else has to record any more."
    )
  }

  components = db.components(viewer, fault)
  component_name = components[paths.find_component(components, component)].name
  fault.findings.push(Finding {
    component,
    component_name,
    signal,
    note,
    by: tx.user_id,
    at: tx.now,
  })

  summary = "found the signal {signal.name} after {component_name}"
  event = Event { kind: if signal is :good { :found_good } else { :found_bad }, summary, note }
  db.save_fault(edit tx, number, fault, event)
}

export mutation set_aside(
  edit db: State,
  edit tx: Tx,
  seen: Seen<Snapshot>,
  index: Int,
  reason: Reason,
) {
  // The rules say what's refused. This says that all else is accepted.
  claim succeeds
    == (old db.saved_fault(seen.value.number) is some(was)
      and was.closure is none
      and faults.is_up_to_date(old db, was, seen)
      and was.findings.get(index) is some(named)
      and named.set_aside is none
      and named.outdated is none
      and (roles.is_architect(old tx.role)
        or (old db.saved_team_of(tx.user_id) is not none
          and named.by == old tx.user_id
          and (every handoff in was.handoffs { handoff.finding_count <= index })
          and not evidence.is_contradictory(was, (old db).saved_components(was)))))

  // The rules would let an architect's call set aside some other finding, or move the fault.
  claim if succeeds {
    old db.saved_fault(seen.value.number) is some(was)
      and db.saved_fault(seen.value.number) is some(now)
      and now.owner == was.owner
      and now.findings.get(index)?.set_aside == reason
      and every i, finding in was.findings { i == index or now.findings.get(i) == finding }
  }

  viewer = db.writer(tx)
  fault = faults.as_seen(db, viewer, seen)
  faults.check_open(fault)
  finding = fault.findings.get(index) else fail calls.not_found("There's no such finding.")
  changed = with_set_aside(fault, db.components(viewer, fault), viewer.actor, index, reason)
  summary = "set aside “{finding.signal.name} after {finding.component_name}”"
  db.save_fault(edit tx, seen.value.number, changed, Event {
    kind: :set_aside,
    summary,
    note: reason,
  })
}

fn with_set_aside(
  fault: Fault,
  components: [Component],
  actor: Actor,
  index: Size,
  reason: Reason,
) -> Fault {
  require index < fault.findings.size
  claim if succeeds { changes.keeps_findings(fault, result, components, actor) }

  is_contradictory = evidence.is_contradictory(fault, components)
  if actor.set_aside_refusal(fault, index, is_contradictory) is some(refusal) {
    fail calls.forbidden(refusal)
  }

  var changed = copy fault
  changed.findings[index].set_aside = reason
  changed
}
