// Plays generated steps against the real server and against a plain model of the brief, which
// shares no code with it. They have to agree on every refusal, owner, finding, suspect, offer and
// queue.
import calls { CallError }
import random
import server/scenarios { TestClient }
import ./board
import ./findings
import ./handoffs
import ./lab { Lab }
import ./main { play }
import ./requests
import ./faults

type Place = Int where 0 <= it <= 6  // It wraps around on a shorter path.
type TeamIndex = Int where 0 <= it <= 2
type Person = Int where 0 <= it <= 3  // who began on that team, or the architect

const reporter = 0
const measurer = 1
const architect = 3

type Step =
  | good(Place)
  | bad(Place)
  | strike(Person, back: Place)  // counting back from the newest measurement that stands
  | hand_off(TeamIndex)
  | order(TeamIndex)
  | ask(Person)
  | decline
  | close(Person, cause: Place?)
  | repair(Person, Place)
  | close_as_fixed(Person)
  | reopen(Person)
  | move(Place, to: Place)
  | give(Place, TeamIndex)
  | add(TeamIndex)
  | remove(Place)
  | merge(TeamIndex, into: TeamIndex)

type Steps = List<Step> where it.size <= 24

const team_names: List<Text> = ["Baseband", "Transport", "Radio"]

// No name is used twice, even after its part has been removed.
type Part { name: Text, team: TeamIndex }

type Measurement {
  after: Text,
  is_good: Bool,
  is_struck: Bool = false,
  has_traveled: Bool = false,
  is_outdated: Bool = false,
  follows_latest_repair: Bool = false,
}

// What was known when a team last let the fault go.
type Parting { moves_before: Int, measured: Size, outdated: List<Bool>, suspects: List<Text> }

type Model {
  path: List<Part> = [
    Part { name: "Scheduler", team: 0 },
    Part { name: "Encoder", team: 0 },
    Part { name: "Fronthaul", team: 1 },
    Part { name: "Mixer", team: 2 },
    Part { name: "Amplifier", team: 2 },
  ],
  parts_added: Int = 0,
  owner: TeamIndex = 0,
  moves: Int = 0,
  became: List<TeamIndex> = [0, 1, 2],  // what each team is now, after any merges
  measurements: List<Measurement> = [],
  partings: Map<Int, Parting> = Map(),
  wants_order: Bool = false,
  closed_with: List<Part>? = none,
  repaired: List<Text> = [],
  on_trial: Text? = none,  // the latest part to be repaired, unless the search has started over
  is_fixed: Bool = false,
}

// ## What the rules say

fn Model.is_open(self) -> Bool { @closed_with is none }

fn Model.remains(self, team: Int) -> Bool { @became[team] == team }

fn Model.is_on(self, person: Person, team: TeamIndex) -> Bool { @became.get(person) == team }

// The path that the fault goes by.
fn Model.parts(self) -> List<Part> { @closed_with else @path }

fn Model.place_of(self, name: Str) -> Size? { @parts().find_where(part => part.name == name) }

fn Model.counts(self, measurement: Measurement) -> Bool {
  not measurement.is_struck
    and not measurement.is_outdated
    and @place_of(measurement.after) is not none
}

// Whether it would have come out the other way if the part at `broken` were the broken one.
fn Model.rules_out(self, measurement: Measurement, broken: Int) -> Bool {
  place = @place_of(measurement.after) else return false
  @counts(measurement) and measurement.is_good != (place < broken)
}

fn Model.may_be_broken(self, place: Int) -> Bool {
  not @measurements.any(it => @rules_out(it, place))
}

fn Model.suspects(self) -> List<Part> {
  @parts().filter(part => @place_of(part.name) is some(place) and @may_be_broken(place))
}

// No broken part would explain the measurements, and nor would there being none.
fn Model.is_disputed(self) -> Bool { @suspects().is_empty() and not @may_be_broken(@parts().size) }

// What the measurements since the latest repair say of it: true for a pass, and false for a
// failure.
fn Model.verdicts(self) -> List<Bool>? {
  mended = try @place_of(try @on_trial)
  @measurements.filter(it => it.follows_latest_repair and @counts(it)).filter_map(it => {
    place = try @place_of(it.after)
    if place == mended or it.is_good == (place > mended) { some(it.is_good) } else { none }
  })
}

fn Model.is_waiting(self) -> Bool { @verdicts() is some(verdicts) and verdicts.is_empty() }

fn Model.may_repair(self, person: Person, part: Part) -> Bool {
  is_theirs = person == architect or (@is_on(person, @owner) and @is_on(person, part.team))
  @is_open() and is_theirs and @suspects().has(part) and not @is_waiting()
}

fn Model.may_close_as_fixed(self, person: Person) -> Bool {
  standing = @measurements.filter(it => @counts(it))
  @is_open()
    and (person == architect or @is_on(person, @owner))
    and standing.all(it => it.is_good)
    and standing.any(it => it.follows_latest_repair and it.after == @path.last()?.name)
}

fn Model.may_strike(self, person: Person, measurement: Measurement) -> Bool {
  is_still_theirs = person == measurer and not measurement.has_traveled and not @is_disputed()
  @is_open() and not measurement.is_outdated and (person == architect or is_still_theirs)
}

fn Model.may_close(self, person: Person, cause: Part?) -> Bool {
  is_theirs =
    person == architect or (@is_on(person, @owner) and not @is_disputed() and @repaired.is_empty())
  is_fair = if cause is some(part) {
    @suspects().has(part) and (person == architect or @is_on(person, part.team))
  } else {
    person == architect or @suspects().is_empty() or (person == reporter and @moves == 0)
  }

  @is_open() and is_theirs and is_fair
}

fn Model.points_to(self, team: Int) -> Bool {
  if team == @owner or @is_waiting() or not @suspects().any(part => part.team == team) {
    return false
  }

  if not @remains(team) { return false }
  parting = @partings.get(team) else return true
  var known = List<Measurement>()
  for i, earlier in @measurements[..parting.measured] {
    if not parting.outdated[i] { known.push(Measurement { ..earlier, is_outdated: false }) }
  }

  places = parting.suspects.filter_map(name => @place_of(name))
  untested = List
    .filled_by(@parts().size, place => place)
    .filter(place => not known.any(earlier => @rules_out(earlier, place)))
  @measurements[parting.measured..].any(it => {
    untested.any(place => @rules_out(it, place))
      and not known.any(earlier => earlier.after == it.after and earlier.is_good == it.is_good)
      and (parting.suspects.is_empty() or places.any(place => @rules_out(it, place)))
  })
}

// Whether a merge or a change to the path shows in the fault's history. It's none for other steps.
fn Model.gains_line(self, earlier: Model, step: Step) -> Bool? {
  if step is :merge(_, _) { return @moves > earlier.moves }
  if step is not :move(_, _) | :give(_, _) | :add(_) | :remove(_) { return none }
  @suspects().sorted_by(it => it.name) != earlier.suspects().sorted_by(it => it.name)
    or @is_waiting() != earlier.is_waiting()
}

// ## Taking a step in both

fn client(lab: Lab, person: Person) -> TestClient {
  [copy lab.bo, copy lab.tia, copy lab.ray, copy lab.ada][person]
}

// Makes the call, expects it to succeed just if it's allowed, and returns whether it did. A refusal
// has to be a proper one, and not the 500 that comes from breaking one of the store's rules.
fn attempt(is_allowed: Bool, call: fn() fails CallError) -> Bool {
  if is_allowed {
    expect call() succeeds
  } else {
    expect call() fails e and e.kind is :invalid | :forbidden
  }

  is_allowed
}

fn Model.take_step(edit self, edit lab: Lab, step: Step) {
  match step {
    :good(place) => @measure(lab, place % @path.size, true)
    :bad(place) => @measure(lab, place % @path.size, false)
    :strike(person, back) => @strike(lab, person, back)
    :hand_off(team) => {
      is_allowed = @is_open() and @points_to(team)
      if attempt(is_allowed, () => lab.hand_off(client(lab, @owner), team_names[team])) {
        @pass_to(team)
      }
    }
    :order(team) => {
      is_allowed = @is_open() and team != @owner and @remains(team)
      if attempt(is_allowed, () => lab.order(lab.ada, team_names[team])) { @pass_to(team) }
    }
    :ask(person) => {
      is_allowed = @is_open() and @is_on(person, @owner) and not @wants_order
      if attempt(is_allowed, () => lab.ask(client(lab, person))) { @wants_order = true }
    }
    :decline => {
      declining = Server.requests.decline(lab.seen(), "Not yet.")
      if attempt(@wants_order, () => lab.ada.send(declining)) { @wants_order = false }
    }
    :close(person, cause) => @close(lab, person, cause.map(place => @path[place % @path.size]))
    :repair(person, place) => @repair(lab, person, copy @path[place % @path.size])
    :close_as_fixed(person) => {
      if attempt(@may_close_as_fixed(person), () => lab.close_as_fixed(client(lab, person))) {
        @closed_with = @path
        @is_fixed = true
        @wants_order = false
      }
    }
    :reopen(person) => @reopen(lab, person)
    :move(from, to) => @move_part(lab, from % @path.size, to % @path.size)
    :give(place, team) => @give_part(lab, place % @path.size, team)
    :add(team) => @add_part(edit lab, team)
    :remove(place) => @remove_part(lab, place % @path.size)
    :merge(team, into) => @merge(lab, team, into)
  }
}

fn Model.measure(edit self, lab: Lab, place: Int, is_good: Bool) {
  (after, engineer) = (@path[place].name, client(lab, measurer))
  if attempt(@is_open(), () => lab.record(engineer, if is_good { :good } else { :bad }, after)) {
    @measurements.push(Measurement {
      after,
      is_good,
      follows_latest_repair: not @repaired.is_empty(),
    })
  }
}

fn Model.strike(edit self, lab: Lab, person: Person, back: Place) {
  standing = List.filled_by(@measurements.size, i => i).filter(i => not @measurements[i].is_struck)
  if standing.is_empty() { return }
  index = standing.reversed()[back % standing.size]
  is_allowed = @may_strike(person, @measurements[index])
  if attempt(is_allowed, () => lab.set_aside(client(lab, person), index)) {
    @measurements[index].is_struck = true
  }
}

fn Model.pass_to(edit self, team: TeamIndex) {
  suspects = @suspects().map(part => part.name)
  @partings[@owner] = Parting {
    moves_before: @moves,
    measured: @measurements.size,
    outdated: @measurements.map(it => it.is_outdated),
    suspects,
  }

  for edit measurement in @measurements { measurement.has_traveled = true }
  @owner = team
  @moves += 1
  @wants_order = false
}

fn Model.close(edit self, lab: Lab, person: Person, cause: Part?) {
  if attempt(@may_close(person, cause), () => lab.close(client(lab, person), cause?.name)) {
    @closed_with = @path
    @wants_order = false
  }
}

fn Model.repair(edit self, lab: Lab, person: Person, part: Part) {
  if not attempt(@may_repair(person, part), () => lab.repair(client(lab, person), part.name)) {
    return
  }

  for i in 0..@measurements.size {
    if @counts(@measurements[i]) and not @measurements[i].is_good {
      @measurements[i].is_outdated = true
    }

    @measurements[i].follows_latest_repair = false
  }

  @repaired.push(part.name)
  @on_trial = part.name
}

fn Model.reopen(edit self, lab: Lab, person: Person) {
  if not attempt(not @is_open(), () => lab.reopen(client(lab, person))) { return }
  has_lost_one = @measurements.any(it => @counts(it) and @path.all(part => part.name != it.after))
  if @is_fixed or has_lost_one {
    for i in 0..@measurements.size {
      if @counts(@measurements[i]) { @measurements[i].is_outdated = true }
    }

    @on_trial = none
  }

  @closed_with = none
  @is_fixed = false
  if not @remains(@owner) { @pass_to(@became[@owner]) }
}

fn Model.merge(edit self, lab: Lab, team: TeamIndex, into: TeamIndex) {
  is_allowed = team != into and @remains(team) and @remains(into)
  if not attempt(is_allowed, () => lab.merge(team_names[team], team_names[into])) { return }
  if @is_open() and @owner == team { @pass_to(into) }
  @became = @became.map(it => if it == team { into } else { it })
  for edit part in @path { part.team = @became[part.team] }

  // They're one team, which last let the fault go when either of them did.
  partings = [team, into].filter_map(it => @partings.get(it))
  if partings.max_by(it => it.moves_before) is some(latest) { @partings[into] = latest }
}

fn Model.move_part(edit self, lab: Lab, from: Int, to: Int) {
  part = @path.remove(from)
  lab.move(part.name, before: @path.get(to)?.name)
  @path.insert(to, part)
}

fn Model.give_part(edit self, lab: Lab, place: Int, team: TeamIndex) {
  name = @path[place].name
  if attempt(@remains(team), () => lab.give(name, team_names[team])) { @path[place].team = team }
}

fn Model.add_part(edit self, edit lab: Lab, team: TeamIndex) {
  @parts_added += 1
  name = "Filter {@parts_added}"
  if attempt(@remains(team), () => lab.add(name, team_names[team])) {
    @path.push(Part { name, team })
  }
}

fn Model.remove_part(edit self, lab: Lab, place: Int) {
  name = @path[place].name
  is_measured = @is_open() and @measurements.any(it => it.after == name and @counts(it))
  if attempt(@path.size > 1 and not is_measured, () => lab.remove(name)) { _ = @path.remove(place) }
}

fn Model.expect_same(self, lab: Lab) {
  expect lab.suspects() == @suspects().map(part => part.name)

  for person in [architect, measurer] {
    shown = client(lab, person).send(Server.findings.of_fault(1))
    expect shown.findings.map(
      it => (it.set_aside is none, it.outdated_by is not none, it.may_set_aside)
    )
      == @measurements.map(
        it => (
          @counts(it) or it.is_outdated,
          it.is_outdated,
          @counts(it) and @may_strike(person, it),
        )
      )
    expect shown.repairable.map(it => it.name)
      == @parts().filter(part => @may_repair(person, part)).map(part => part.name)
    expect shown.components.map(it => it.team_name) == @parts().map(it => team_names[it.team])
    expect shown.repairs.map(it => it.component_name) == @repaired
    expect (shown.retest == :waiting) == @is_waiting()
    expect (shown.retest == :failed) == (@verdicts() is some(verdicts) and verdicts.has(false))
    expect (shown.retest is some(:waiting | :passed | :failed)) == (@verdicts() is not none)
    expect (shown.stage is :awaiting_retest)
      == (@is_open() and @is_waiting() and not @is_disputed())
    expect (shown.stage is :fixed) == @is_fixed
  }

  for person in [architect, Int(@owner)] {
    heading = client(lab, person).send(Server.faults.heading(1))
    causes = @parts().filter(part => @may_close(person, part)).map(part => part.name)
    expect heading.may_close == (@may_close(person, none) or not causes.is_empty())
    expect heading.may_close_as_fixed == @may_close_as_fixed(person)
    if @is_open() {
      expect heading.may_name_no_cause == @may_close(person, none)
      expect heading.causes.map(it => it.name) == causes
    }
  }

  custody = lab.ada.send(Server.handoffs.custody(1))
  expect custody.owner_name == team_names[@owner] and custody.turns.size == @moves + 1
  in_signal_order =
    [0, 1, 2].sorted_by(team => @suspects().find_where(it => it.team == team) else 0)
  expect custody.offers.filter(it => it.refusal is none).map(it => it.team_name)
    == in_signal_order.filter(team => @points_to(team)).map(team => team_names[team])

  // The queues are Open, My team, Architect's desk and Closed, and Bo is on the first team.
  queues = [
    @is_open(),
    @is_open() and @is_on(0, @owner),
    @is_open() and (@is_disputed() or @wants_order),
    not @is_open(),
  ]
  expect lab.bo.send(Server.board.sizes()).map(it => it.size)
    == queues.map(is_there => if is_there { 1 } else { 0 })
}

// `choose` is given the model as it stands, and how many steps have been taken.
fn compare(step_count: Size, choose: fn(Model, Int) -> Step) {
  play(() => {
    var lab = Lab(), model = Model {}
    lab.open(lab.bo)
    for taken in 0..step_count {
      step = choose(model, taken)
      (earlier, lines) = (copy model, lab.line_count())
      model.take_step(edit lab, step)
      model.expect_same(lab)
      if model.gains_line(earlier, step) is some(gains) {
        expect lab.line_count() == lines + (if gains { 1 } else { 0 })
      }
    }
  })
}

// ## The tests

test "the server agrees with a plain model" (steps: Steps) with scenarios {
  set_time_limit(5m)
  compare(steps.size, (_, taken) => steps[taken])
}

// Arbitrary findings soon contradict each other, and then every handoff is refused. These are true.
test "the plain model agrees on a long search, with many tries at a handoff" with scenarios {
  set_time_limit(5m)
  var rng = random.new(each(0..12))
  broken = rng.below(5)
  compare(24, (_, _) => {
    (place, team) = (rng.below(5), rng.below(3))
    match rng.below(10) {
      0 => :order(team)
      1 | 2 => :strike(architect, 0)
      3 | 4 => if place < broken { :good(place) } else { :bad(place) }
      else => :hand_off(team)
    }
  })
}

test "the plain model agrees while an engineer keeps trying to take findings back" with scenarios {
  set_time_limit(5m)
  var rng = random.new(each(0..12))
  broken = rng.below(5)
  compare(24, (_, _) => {
    (place, team) = (rng.below(5), rng.below(3))
    match rng.below(10) {
      0 => :order(team)
      1 | 2 => :hand_off(team)
      3..=6 => if place < broken { :good(place) } else { :bad(place) }
      else => :strike(measurer, place)
    }
  })
}

// These findings are true too, and sometimes nothing is broken.
test "the plain model agrees while the teams keep trying to be rid of the fault" with scenarios {
  set_time_limit(5m)
  seed = each(0..12)
  var rng = random.new(seed)
  broken = seed % 6
  compare(24, (model, _) => {
    (place, team, person) = (rng.below(5), rng.below(3), rng.below(4))
    if not model.is_open() { return :reopen(person) }
    match rng.below(10) {
      0 => :order(team)
      1 => :hand_off(team)
      2..=4 => if place < broken { :good(place) } else { :bad(place) }
      5 => :close(model.owner, place)
      6 => :close(person, none)
      else => :close(model.owner, none)
    }
  })
}

// Each finding fits those before it, so any contradiction here comes from a change to the path.
test "the plain model agrees while the path keeps changing, and the fault is closed and reopened"
    with scenarios {
  set_time_limit(5m)
  var rng = random.new(each(0..12))
  compare(50, (model, _) => {
    (place, team, person) = (rng.below(7), rng.below(3), rng.below(4))
    broken = model.path.find_last_where(part => model.suspects().has(part)) else model.path.size
    match rng.below(24) {
      0..=2 => :move(place, rng.below(7))
      3 | 4 => :give(place, team)
      5 => :add(team)
      6 => :remove(place)
      7..=13 if not model.is_open() => :reopen(person)
      7 => :close(person, place)
      8 => :close(if person < 2 { model.owner } else { architect }, none)
      9 => :ask(person)
      10 => :decline
      11..=14 => if place % model.path.size < broken { :good(place) } else { :bad(place) }
      15 | 16 => :strike(person, 0)
      17 => :order(team)
      else => :hand_off(team)
    }
  })
}

// Several parts are broken, a repair of one may not work, and a fixed fault comes back.
test "the plain model agrees while parts are repaired and retested" with scenarios {
  set_time_limit(5m)
  var rng = random.new(each(0..16))
  var broken = List.filled_by(2, _ => rng.below(5))
  compare(60, (model, _) => {
    (place, team, person) = (rng.below(model.path.size), rng.below(3), rng.below(4))
    if model.is_fixed { broken.push(rng.below(4)) }
    if not model.is_open() { return :reopen(person) }
    suspect = model.path.find_last_where(part => model.suspects().has(part)) else place
    match rng.below(24) {
      0..=8 => if broken.all(it => place < it) { :good(place) } else { :bad(place) }
      9..=12 => {
        mender = if person < 2 { model.owner } else { person }
        if model.may_repair(mender, model.path[suspect]) and rng.below(4) > 0 {
          broken.retain(it => it != suspect)
        }

        :repair(mender, suspect)
      }
      13 | 14 => :close_as_fixed(if person < 2 { model.owner } else { person })
      15 => :close(person, if team == 0 { none } else { some(suspect) })
      16 => :strike(person, team)
      17 => :order(team)
      18 => if person == 0 { :remove(place) } else { :move(place, rng.below(5)) }
      else => :hand_off(team)
    }
  })
}

// The merges come once the fault has been around, and some of them while it's closed.
test "the plain model agrees while teams are merged" with scenarios {
  set_time_limit(5m)
  var rng = random.new(each(0..16))
  broken = rng.below(5)
  compare(40, (model, taken) => {
    (place, team, person) = (rng.below(5), rng.below(3), rng.below(4))
    if taken % 8 == 7 { return :merge(team, rng.below(3)) }
    if not model.is_open() { return :reopen(person) }
    if taken % 8 == 6 and person < 2 { return :close(architect, none) }
    match rng.below(12) {
      0 | 1 => :order(team)
      2 | 3 => if place < broken { :good(place) } else { :bad(place) }
      4 => :strike(person, 0)
      5 => :give(place, team)
      6 => :ask(person)
      7 => :close(person, place)
      else => :hand_off(team)
    }
  })
}

// Random steps seldom remove a measured part in the short time that the fault is closed.
test "the plain model agrees when a part is removed while the fault is closed" with scenarios {
  set_time_limit(5m)
  steps: List<Step> = [
    :good(0),
    :hand_off(1),
    :bad(3),
    :close(architect, none),
    :remove(each(0..5)),
    :reopen(2),
    :hand_off(0),
  ]
  compare(steps.size, (_, taken) => steps[taken])
}

test "the plain model agrees on reopening a fault that awaited a retest, after its team's merge"
    with scenarios {
  set_time_limit(5m)
  steps: List<Step> = [
    :good(0),
    :bad(3),
    :hand_off(1),
    :repair(1, 2),
    :bad(4),
    :close(architect, none),
    :remove(each(0..5)),
    :merge(1, into: 2),
    :reopen(0),
    :hand_off(0),
    :repair(architect, 1),
  ]
  compare(steps.size, (_, taken) => steps[taken])
}
