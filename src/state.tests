// These tests break each rule on purpose. The mutations never do, so nothing else would notice if a
// rule were weakened or removed.
import /share/diagnosis { Signal }
import ./lab { report }
import ./model/entry { Replaced }
import ./model/fault { Closure, Finding, Handoff, Outdater, Outdating, Repair }
import ./model/ownership

fn new_fault(opened_by: Str = "bo", owner: Str = "baseband") -> Fault {
  Fault {
    path: "down",
    report: report(),
    opened_by,
    opened_at: Moment.epoch(),
    owner,
    turn_began: Moment.epoch(),
  }
}

// Ada is the architect. Bo's team owns the encoder, and Ray's owns the mixer that follows it. Bo's
// has taken in Transport.
fn state_with(fault: Fault) -> State {
  var db = State {}, path = SignalPath { name: "Downlink" }
  for (person, team, id) in [("bo", "baseband", "encoder"), ("ray", "radio", "mixer")] {
    db.put_team(team, team)
    db.set_team(person, team)
    path.components.push(Component { id, name: id, team })
  }

  db.put_team("transport", "transport")
  db.record_merger("transport", "baseband")
  db.put_path("down", path)
  db.faults.put(1, fault)
  db.history.put((1, "first"), entry_by("bo"))
  db
}

pub fn empty_state() -> State { State {} }

fn old_title() -> Replaced {
  Replaced { title: report().title, site: none, severity: none, description: none }
}

fn entry_by(user_id: Str, replaced: Replaced? = none) -> Entry {
  Entry { event: Event { kind: :edited, summary: "", replaced }, by: user_id, at: Moment.epoch() }
}

// Logs and numbers whatever the edit does to the faults, so that the rules about history, revisions
// and counting reopenings don't hide the others. That includes what it does to their path.
fn is_allowed(user_id: Str, fault: Fault = new_fault(), make_edit: fn(edit State)) -> Bool {
  passes(user_id, fault, db => {
    make_edit(edit db)
    if db.faults.get(1) != fault {
      is_retitled = db.faults.get(1)?.report != fault.report
      _ = db.faults.update(1, changed => {
        changed.revision += 1
        if changed.is_open() and not fault.is_open() { changed.reopenings += 1 }
      })

      db.history.put((1, "new"), entry_by(user_id, if is_retitled { old_title() } else { none }))
    }

    if db.paths.get("down") != state_with(fault).paths.get("down")
        and not db.history.has((1, "new")) {
      db.history.put((1, "new"), entry_by(user_id))
    }

    if db.faults.has(2) { db.history.put((2, "new"), entry_by(user_id)) }
  })
}

fn passes(user_id: Str, fault: Fault = new_fault(), make_edit: fn(edit State)) -> Bool {
  before = state_with(fault)
  role: Role = if user_id == "ada" { :architect } else { :engineer }
  var after = copy before, tx = saved_state.fake_tx(user_id, Moment.epoch(), role.rank())
  make_edit(edit after)
  saved_state.run_rules(before, after, edit tx)
  tx.broken_rule is none
}

test "only an architect sets someone else's name" {
  expect is_allowed(each("ann", "ada"), db => db.names.put("ann", "Ann"))
  expect not is_allowed("bo", db => db.names.put("ann", "Ann"))
}

test "only an architect changes the setup" {
  user_id = each("ada", "ann")
  expect is_allowed(user_id, db => db.teams.put("core", "Core")) == (user_id == "ada")
  expect is_allowed(user_id, db => db.put_path("up", SignalPath { name: "Uplink" }))
    == (user_id == "ada")
  expect is_allowed(user_id, db => db.set_team("ann", "radio")) == (user_id == "ada")
}

test "nobody is put on a team while they're disabled" {
  var tx = saved_state.fake_tx("ada", Moment.epoch(), Role.architect.rank())
  id = members.add_account(edit tx, "ann", members.no_password(), database).id
  is_disabled = each(true, false)
  if is_disabled {
    members.disable(edit tx, id, members.allowed_by_app(), database)
  }

  // An older release may have left them on one, and they have to be able to come off it.
  var before = state_with(new_fault())
  before.set_team(id, "radio")
  var after = copy before
  team: Text? = each("baseband", none)
  after.set_team(id, team)
  saved_state.run_rules(before, after, edit tx)
  expect (tx.broken_rule is none) == (team is none or not is_disabled)
}

// Those whom the rules allow to change a fault in this way. Mal is on no team.
fn who_may(was: Fault, now: Fault) -> List<Text> {
  everyone: List<Text> = ["ada", "bo", "ray", "mal"]
  everyone.filter(id => is_allowed(id, was, db => db.faults.put(1, now)))
}

test "a fault starts with its reporter's team, and is never removed" {
  expect is_allowed("ray", db => db.faults.put(2, new_fault("ray", "radio")))
  expect is_allowed("ada", db => db.faults.put(2, new_fault("ada", "radio")))
  expect not is_allowed("ray", db => db.faults.put(2, new_fault("ray", "baseband")))
  expect not is_allowed("ray", db => db.faults.put(2, new_fault("bo", "radio")))
  expect not is_allowed("ada", db => db.faults.remove(1))
}

test "only the people on a fault edit its report" {
  expect who_may(new_fault(), Fault { ..new_fault(), report: report("Other") }) == ["ada", "bo"]
  expect who_may(new_fault(), new_fault("ray")).is_empty()
}

test "a fault's team and path exist" {
  expect not is_allowed("ada", db => db.remove_team("baseband"))
  expect not is_allowed("ada", db => db.remove_path("down"))
  expect not is_allowed("ada", db => db.faults.put(2, new_fault("ada", "nobody")))
  expect not is_allowed("ada", db => db.faults.put(2, Fault { ..new_fault("ada"), path: "up" }))
}

test "a person's team exists" {
  expect not is_allowed("ada", db => db.set_team("ann", "nobody"))
  has_moved = each(true, false)
  expect has_moved == is_allowed("ada", db => {
    if has_moved { db.set_team("ray", "baseband") }
    give_mixer(edit db, "baseband")
    db.remove_team("radio")
  })
}

test "a component's team exists" {
  expect not is_allowed("ada", db => give_mixer(edit db, "nobody"))
  expect not is_allowed("ada", db => {
    db.set_team("ray", "baseband")
    db.remove_team("radio")
  })
}

fn give_mixer(edit db: State, team: Str) {
  _ = db.paths.update("down", path => { path.components[1].team = team })
}

test "each change to a fault is logged, and the log is never rewritten" {
  expect passes("bo", db => db.history.put((1, "new"), entry_by("bo")))
  expect not passes("bo", db => db.history.put((1, "new"), entry_by("ray")))
  expect not passes("mal", db => db.history.put((1, "new"), entry_by("mal")))
  expect not passes("ada", db => db.history.put((1, "first"), entry_by("ada")))
  expect not passes("ada", db => db.history.remove((1, "first")))
  expect not passes("ada", db => db.faults.put(2, new_fault("ada")))
}

test "a change to a path is logged on each fault that it affects" {
  pinpointed = found(new_fault(), "bo", :bad, "encoder")
  waiting = found(repaired(new_fault(), "ada", "encoder"), "bo", :bad, "mixer")
  expect needs_line(pinpointed, path => path.components.reverse())
  expect needs_line(pinpointed, path => { path.components[0].team = "radio" })
  expect needs_line(new_fault(), path => path.components.truncate(1))
  expect needs_line(waiting, path => path.components.reverse())

  expect not needs_line(closed(pinpointed), path => path.components.reverse())
  expect not needs_line(new_fault(), path => path.components.reverse())
  expect not needs_line(pinpointed, path => { path.components[1].team = "baseband" })
  expect not needs_line(pinpointed, path => { path.components[0].name = "Coder" })
}

fn needs_line(fault: Fault, change: fn(edit SignalPath)) -> Bool {
  expect is_allowed("ada", fault, db => { _ = db.paths.update("down", change) })
  not passes("ada", fault, db => { _ = db.paths.update("down", change) })
}

test "each change to a fault raises its revision" {
  (was, revision) = (Fault { ..new_fault(), revision: 5 }, each(4, 5, 6))
  expect (revision == 6) == passes("bo", was, db => {
    db.faults.put(1, Fault { ..was, report: report("Other"), revision })
    db.history.put((1, "new"), entry_by("bo", old_title()))
  })
}

test "each reopening is counted" {
  (was, reopenings) = (each(new_fault(), closed(new_fault())), each(0, 1, 2))
  expect (reopenings == if was.is_open() { 0 } else { 1 }) == passes("bo", was, db => {
    db.faults.put(1, Fault { ..new_fault(), revision: 1, reopenings })
    db.history.put((1, "new"), entry_by("bo"))
  })
}

fn may_log_as(now: Report, replaced: Replaced?) -> Bool {
  passes("ada", db => {
    db.faults.put(1, Fault { ..new_fault(), report: now, revision: 1 })
    db.history.put((1, "new"), entry_by("ada", replaced))
  })
}

test "no edit loses what a report said before" {
  now = Report { title: "Hum", site: "Rig 2", severity: :minor, description: "It's faint." }
  true_record = Replaced { title: "No carrier", site: "Rig 4", severity: :major, description: "" }
  expect may_log_as(now, true_record) and not may_log_as(now, none)
  expect not may_log_as(Report { ..now, site: "Rig 4" }, true_record)

  false_record = each(
    Replaced { ..true_record, title: "No carr" },
    Replaced { ..true_record, site: none },
    Replaced { ..true_record, severity: :minor },
    Replaced { ..true_record, description: none },
  )
  expect not may_log_as(now, false_record)
}

fn found(take fault: Fault, by: Str, signal: Signal, component: Str) -> Fault {
  fault.findings.push(Finding {
    component,
    component_name: "It",
    signal,
    note: "",
    by,
    at: Moment.epoch(),
  })

  fault
}

test "a finding is never forged, changed or erased" {
  measured = found(new_fault(), "ray", :good, "encoder")
  expect who_may(new_fault(), measured) == ["ray"]
  expect who_may(new_fault(), found(new_fault(), "mal", :good, "encoder")).is_empty()
  expect who_may(measured, found(new_fault(), "ray", :bad, "encoder")).is_empty()
  expect who_may(measured, new_fault()).is_empty()
  expect not is_allowed("bo", db => db.faults.put(2, measured))
}

test "nobody adds findings to a fault without end" {
  var fault = new_fault()
  for _ in 0..99 { fault = found(fault, "ray", :good, "encoder") }
  full = found(fault, "ray", :good, "encoder")
  over = found(full, "ray", :good, "encoder")
  expect who_may(fault, full) == ["ray"] and who_may(full, over).is_empty()

  // An older release may have saved a fault that's over the limit, and work on it has to go on.
  expect who_may(over, found(over, "bo", :bad, "mixer")) == ["bo"]
  expect who_may(over, first_set_aside(over)) == ["ada", "ray"]
}

fn handed(take fault: Fault, team: Str) -> Fault {
  fault.handoffs.push(
    ownership.departure(fault, state_with(fault).components_of(fault), Moment.epoch())
  )
  fault.owner = team
  fault
}

fn who_may_hand(fault: Fault, team: Str) -> List<Text> { who_may(fault, handed(fault, team)) }

test "a fault moves only by the evidence, or by order" {
  expect who_may_hand(new_fault(), "radio") == ["ada", "bo"]
  expect who_may_hand(found(new_fault(), "bo", :bad, "encoder"), "radio") == ["ada"]

  with_radio = handed(new_fault(), "radio")
  expect who_may_hand(with_radio, "baseband") == ["ada"]
  expect who_may_hand(found(with_radio, "ray", :bad, "encoder"), "baseband") == ["ada", "ray"]
}

test "every change of owner is on the record" {
  unrecorded = new_fault(owner: "radio")
  expect who_may(new_fault(), unrecorded).is_empty()
  expect who_may(handed(new_fault(), "radio"), unrecorded).is_empty()
}

test "a handoff records just the findings and the suspects that there were" {
  was = found(new_fault(), "bo", :good, "encoder")
  true_record = Handoff {
    from: "baseband",
    turn_began: Moment.epoch(),
    at: Moment.epoch(),
    finding_count: 1,
    suspects: ["mixer"],
  }

  expect who_may(was, Fault { ..was, owner: "radio", handoffs: [true_record] }) == ["ada", "bo"]

  false_record = each(
    Handoff { ..true_record, from: "radio" },
    Handoff { ..true_record, finding_count: 0 },
    Handoff { ..true_record, suspects: [] },
    Handoff { ..true_record, suspects: ["encoder", "mixer"] },
  )
  expect who_may(was, Fault { ..was, owner: "radio", handoffs: [false_record] }).is_empty()
}

fn first_set_aside(take fault: Fault) -> Fault {
  fault.findings[0].set_aside = "It was wrong."
  fault
}

test "a finding is set aside for good, by an architect, or by its author if there's no dispute" {
  measured = found(new_fault(), "ray", :good, "encoder")
  disputed = found(measured, "bo", :bad, "encoder")
  expect who_may(measured, first_set_aside(measured)) == ["ada", "ray"]
  expect who_may(disputed, first_set_aside(disputed)) == ["ada"]
  expect who_may(first_set_aside(measured), measured).is_empty()
}

test "only an architect sets aside a finding from before a move" {
  measured = found(new_fault(), "bo", :good, "encoder")
  moved = handed(measured, "radio")
  was = each(moved, handed(moved, "baseband"))
  expect who_may(was, first_set_aside(was)) == ["ada"]
  expect who_may(measured, first_set_aside(moved)) == ["ada"]

  measured_since = found(handed(new_fault(), "radio"), "bo", :good, "encoder")
  expect who_may(measured_since, first_set_aside(measured_since)) == ["ada", "bo"]
}

fn closed(take fault: Fault, cause: Str = "") -> Fault {
  components = state_with(fault).components_of(fault)
  fault.closure = Closure {
    cause: components.first_where(it => it.id == cause),
    components,
    at: Moment.epoch(),
  }

  fault
}

fn who_may_close(fault: Fault, cause: Str = "") -> List<Text> {
  who_may(fault, closed(fault, cause))
}

test "only a suspect is blamed, by its own team or an architect" {
  expect who_may_close(new_fault(), each("", "encoder")) == ["ada", "bo"]
  expect who_may_close(new_fault(), "mixer") == ["ada"]

  cleared = found(new_fault(), "bo", :good, "encoder")
  expect who_may_close(cleared, "encoder").is_empty()
  expect who_may_close(found(cleared, "ray", :bad, "encoder")) == ["ada"]
}

test "suspects are let off only by an architect, or by the reporter before any move" {
  expect who_may_close(new_fault()) == ["ada", "bo"]
  expect who_may(new_fault(), closed(handed(new_fault(), "radio"))) == ["ada"]

  fault = each(new_fault("ray"), handed(handed(new_fault(), "radio"), "baseband"))
  expect who_may_close(fault) == ["ada"] and who_may_close(fault, "encoder") == ["ada", "bo"]
  expect who_may_close(found(fault, "bo", :good, "mixer")) == ["ada", "bo"]
}

test "a fault is closed with its path as it was then" {
  var fault = closed(new_fault())
  edit closure = fault.closure else panic("it has just been closed")
  match each(0..4) {
    0 => closure.components.clear()
    1 => closure.components.reverse()
    2 => closure.components[0].team = "radio"
    else => closure.at += 1h
  }

  expect who_may(new_fault(), fault).is_empty()
}

test "a closed fault takes no findings, and doesn't move" {
  fault = closed(new_fault())
  expect who_may(fault, found(fault, "ada", :good, "encoder")).is_empty()
  expect who_may_hand(fault, "radio").is_empty() and who_may_close(fault, "mixer").is_empty()
  expect who_may(fault, new_fault()) == ["ada", "bo", "ray"]
}

fn asking(fault: Fault) -> Fault { Fault { ..fault, request: "We're stuck." } }

test "only its team asks for an order, and only an architect declines" {
  asked = asking(new_fault())
  expect who_may(new_fault(), asked) == ["bo"] and who_may(asked, new_fault()) == ["ada"]
  expect who_may(closed(new_fault()), closed(asked)).is_empty()
  expect not is_allowed("ada", db => db.faults.put(2, asking(new_fault("ada"))))
}

test "a request has to end when the fault moves or is closed" {
  asked = asking(new_fault())
  now = each(handed(new_fault(), "radio"), closed(new_fault()))
  expect who_may(asked, now) == ["ada", "bo"] and who_may(asked, asking(now)).is_empty()
}

test "a component isn't removed from under a finding" {
  measured = found(new_fault(), "bo", :bad, "mixer")
  var shorter = state_with(measured).paths.get("down") else panic("every state here has it")
  shorter.components.retain(it => it.id != "mixer")
  expect not is_allowed("ada", measured, db => db.put_path("down", shorter))

  unaffected = each(
    found(new_fault(), "bo", :bad, "encoder"),
    first_set_aside(measured),
    outdated(measured, 0),
    closed(measured),
  )
  expect is_allowed("ada", unaffected, db => db.put_path("down", shorter))
}

// ## Repairs

// This outdates nothing by itself.
fn repaired(take fault: Fault, by: Str, component: Str) -> Fault {
  fault.repairs.push(Repair {
    component,
    component_name: "It",
    description: "Replaced it.",
    by,
    at: Moment.epoch(),
    finding_count: fault.findings.size,
  })

  fault
}

fn outdated(take fault: Fault, index: Size, by: Outdater = :repair(0)) -> Fault {
  fault.findings[index].outdated = Outdating { by, handoff_count: fault.handoffs.size }
  fault
}

fn who_may_repair(fault: Fault, component: Str) -> List<Text> {
  everyone: List<Text> = ["ada", "bo", "ray", "mal"]
  everyone.filter(id => who_may(fault, repaired(fault, id, component)).has(id))
}

test "a repair is never forged, changed or withdrawn" {
  mended = repaired(new_fault(), "bo", "encoder")
  expect who_may(new_fault(), mended) == ["bo"] and who_may(mended, new_fault()).is_empty()
  expect who_may(mended, repaired(new_fault(), "bo", "mixer")).is_empty()
  expect who_may(new_fault(), repaired(mended, "bo", "encoder")).is_empty()
  expect not is_allowed("bo", db => db.faults.put(2, mended))

  var misdated = copy mended
  if each(true, false) {
    misdated.repairs[0].at += 1h
  } else {
    misdated.repairs[0].finding_count = 1
  }

  expect who_may(new_fault(), misdated).is_empty()
}

test "only a suspect is repaired, by its own team or an architect" {
  expect who_may_repair(new_fault(), "encoder") == ["ada", "bo"]
  expect who_may_repair(new_fault(), "mixer") == ["ada"]
  expect who_may_repair(found(new_fault(), "bo", :good, "encoder"), "encoder").is_empty()
  expect who_may_repair(closed(new_fault()), "encoder").is_empty()

  mended = repaired(new_fault(), "bo", "encoder")
  expect who_may(new_fault(), each(closed(mended), handed(mended, "radio"))).is_empty()
}

test "a repair outdates just the bad findings that stood, and for good" {
  was = handed(found(found(new_fault(), "bo", :good, "encoder"), "bo", :bad, "mixer"), "radio")
  mended = repaired(was, "ray", "mixer")
  now = outdated(mended, 1)
  expect who_may(was, now) == ["ray"] and who_may(now, mended).is_empty()

  var backdated = copy now
  backdated.findings[1].outdated = Outdating { by: :repair(0), handoff_count: 0 }
  wrong =
    each(mended, outdated(now, 0), outdated(was, 1), outdated(mended, 1, :reopening), backdated)
  expect who_may(was, wrong).is_empty()
  expect who_may(new_fault(), outdated(found(new_fault(), "bo", :bad, "mixer"), 0)).is_empty()
}

test "a finding is never both set aside and outdated, and neither changes what it said" {
  was = found(new_fault(), "bo", :bad, "encoder")
  now = outdated(repaired(was, "bo", "encoder"), 0)
  expect who_may(each(was, now, first_set_aside(was)), first_set_aside(now)).is_empty()

  var reworded = copy now
  reworded.findings[0].note = "It was nearly good."
  expect who_may(was, now) == ["bo"] and who_may(was, reworded).is_empty()
}

test "until its retest, a fault takes no other repair, and only an architect moves or closes it" {
  waiting = repaired(new_fault(), "bo", "encoder")
  expect who_may_repair(waiting, "encoder").is_empty()
  expect who_may_hand(waiting, "radio") == ["ada"] and who_may_close(waiting, "encoder") == ["ada"]

  passed = found(waiting, "bo", :good, "encoder")
  expect who_may_repair(passed, "mixer") == ["ada"]
    and who_may_hand(passed, "radio") == ["ada", "bo"]
}

test "only an architect closes a repaired fault with a cause, or without one" {
  mended = repaired(new_fault(), "bo", "encoder")
  expect who_may_close(found(mended, "bo", :bad, "encoder"), "encoder") == ["ada"]
  expect who_may_close(found(mended, "bo", :good, "mixer")) == ["ada"]
}

fn fixed(fault: Fault, cause: Str = "") -> Fault {
  var changed = closed(fault, cause)
  if edit changed.closure is some(closure) { closure.is_fixed = true }
  changed
}

// The encoder has been repaired, and the signal has since been good at the end of the path.
fn retested() -> Fault {
  found(repaired(new_fault(), "bo", "encoder"), "bo", :good, "mixer")
}

test "a fault is fixed only on a good signal at the end since its repair, and no bad one" {
  expect who_may(retested(), fixed(retested())) == ["ada", "bo"]
  expect who_may(retested(), fixed(retested(), "encoder")).is_empty()

  all_clear = found(new_fault(), "bo", :good, "mixer")
  fault = each(
    all_clear,
    repaired(all_clear, "bo", "encoder"),
    found(repaired(new_fault(), "bo", "encoder"), "bo", :good, "encoder"),
    found(retested(), "ray", :bad, "mixer"),
    first_set_aside(retested()),
  )
  expect who_may(fault, fixed(fault)).is_empty()
}

test "on the same path, just a fixed fault's reopening outdates good findings and waives a retest" {
  waived = Fault { ..retested(), is_retest_waived: true }
  back = outdated(waived, 0, :reopening)
  expect who_may(fixed(retested()), back) == ["ada", "bo", "ray"]
  expect who_may(closed(retested()), retested()) == ["ada", "bo", "ray"]

  half_done: List<Fault> = [waived, outdated(retested(), 0, :reopening)]
  for now in half_done + [retested(), found(back, "bo", :bad, "mixer")] {
    expect who_may(fixed(retested()), now).is_empty()
  }

  for now in half_done + [back] {
    expect who_may(each(closed(retested()), retested()), now).is_empty()
  }

  expect who_may_repair(back, "encoder").is_empty()  // That repair would be waived too.
  expect who_may(back, Fault { ..repaired(back, "bo", "encoder"), is_retest_waived: false })
    == ["bo"]
}

// The fault was closed with a filter at the end of its path, which has since been removed.
fn closed_with_filter(fault: Fault) -> Fault {
  var changed = closed(fault)
  edit closure = changed.closure else panic("it has just been closed")
  closure.components.push(Component { id: "filter", name: "filter", team: "radio" })
  changed
}

test "a reopened fault keeps all of the findings that stood at its closing, or none" {
  measured = found(new_fault(), "bo", :good, "encoder")
  expect who_may(closed_with_filter(measured), measured) == ["ada", "bo", "ray"]

  narrowed = found(measured, "bo", :bad, "filter")
  waived = Fault { ..narrowed, is_retest_waived: true }
  afresh = outdated(outdated(waived, 0, :reopening), 1, :reopening)
  expect who_may(closed_with_filter(narrowed), afresh) == ["ada", "bo", "ray"]

  half_done =
    each(narrowed, outdated(waived, 1, :reopening), Fault { ..afresh, is_retest_waived: false })
  expect who_may(closed_with_filter(narrowed), half_done).is_empty()
}

// An older release reopened this fault with both findings as they were.
pub fn state_with_lost_finding() -> State {
  state_with(found(found(new_fault(), "bo", :good, "encoder"), "bo", :bad, "filter"))
}

// ## Merged teams

test "a closed fault of an old team is the remaining team's to edit, and goes there if reopened" {
  was = closed(new_fault("mal", "transport"))
  expect who_may(was, Fault { ..was, report: report("Other") }) == ["ada", "bo"]
  expect who_may(was, Fault { ..handed(was, "baseband"), closure: none }) == ["ada", "bo", "ray"]

  wrong = each(
    handed(was, "baseband"),
    Fault { ..was, closure: none },
    Fault { ..was, closure: none, owner: "baseband" },
    Fault { ..handed(was, "radio"), closure: none },
  )
  expect who_may(was, wrong).is_empty()
}

test "a fault goes back to an old team's remaining team only with new evidence, or by order" {
  with_radio = handed(new_fault(owner: "transport"), "radio")
  expect who_may_hand(with_radio, "baseband") == ["ada"]
  expect who_may_hand(found(with_radio, "ray", :bad, "encoder"), "baseband") == ["ada", "ray"]
}

// Radio is merged into Baseband, while it has this fault.
fn radios_fault() -> Fault { found(new_fault("ray", "radio"), "ada", :good, "encoder") }

fn merge_radio(edit db: State) {
  db.faults.put(1, handed(radios_fault(), "baseband"))
  give_mixer(edit db, "baseband")
  db.set_team("ray", "baseband")
  db.record_merger("radio", "baseband")
}

// Whether an architect may make that merge, with this slip.
fn may_merge_but(slip: fn(edit State)) -> Bool {
  is_allowed("ada", radios_fault(), db => {
    merge_radio(edit db)
    slip(edit db)
  })
}

test "only an architect merges teams" {
  user_id = each("ada", "bo", "ray")
  expect is_allowed(user_id, radios_fault(), db => merge_radio(edit db)) == (user_id == "ada")
}

test "a merge leaves nothing with the old team" {
  expect not may_merge_but(db => db.set_team("ray", "radio"))
  expect not may_merge_but(db => give_mixer(edit db, "radio"))
  expect not may_merge_but(db => db.faults.put(1, radios_fault()))
}

test "a merge only moves the old team's holdings to the remaining team" {
  moved = handed(radios_fault(), "baseband")
  expect not may_merge_but(db => db.faults.put(1, first_set_aside(moved)))
  expect not may_merge_but(db => db.faults.put(2, new_fault("ada")))
  expect not may_merge_but(db => db.set_team(each("ray", "bo"), none))
  expect not may_merge_but(db => db.put_team("baseband", "Everyone"))
  expect not may_merge_but(db => {
    _ = db.paths.update("down", path => path.components.reverse())
  })
}

test "nothing is given to a team that has been merged away" {
  expect not is_allowed("ada", db => db.set_team("ann", "transport"))
  expect not is_allowed("ada", db => give_mixer(edit db, "transport"))
  expect not is_allowed("ada", db => db.faults.put(2, new_fault("ada", "transport")))
  expect who_may_hand(new_fault(), "transport").is_empty()
}

test "a merge isn't undone, and the old team keeps its name" {
  expect not is_allowed("ada", db => db.mergers.remove("transport"))
  expect not is_allowed("ada", db => db.mergers.put("transport", "radio"))
  expect not is_allowed("ada", db => db.put_team("transport", "Haul"))
  expect not is_allowed("ada", db => db.remove_team("transport"))
}

test "both teams of a merge exist, and one of them remains" {
  expect not is_allowed("ada", db => db.mergers.put("nobody", "radio"))
  expect not may_merge_but(db => db.mergers.put("radio", each("transport", "radio", "nobody")))

  takes_transport_along = each(true, false)
  expect takes_transport_along == is_allowed("ada", radios_fault(), db => {
    _ = db.paths.update("down", path => { path.components[0].team = "radio" })
    db.set_team("bo", "radio")
    db.mergers.put("baseband", "radio")
    if takes_transport_along { db.mergers.put("transport", "radio") }
  })
}
