// Plays generated steps against the real server and against a plain model of the brief, which
// shares no code with it. They have to agree on every refusal, owner and suspect.
import random
import server/scenarios
import ./handoffs
import ./lab { Lab }
import ./main { play }

type Place = Int where 0 <= it <= 4
type TeamIndex = Int where 0 <= it <= 2
type Step = good(Place) | bad(Place) | hand_off(TeamIndex) | order(TeamIndex) | strike_newest
type Steps = List<Step> where it.size <= 16

const component_names: List<Text> = ["Scheduler", "Encoder", "Fronthaul", "Mixer", "Amplifier"]
const team_names: List<Text> = ["Baseband", "Transport", "Radio"]
const team_at: List<Int> = [0, 0, 1, 2, 2]

type Measurement { place: Int, is_good: Bool, stands: Bool = true }

// What was known when a team last let the fault go.
type Parting { measured: Size, suspects: List<Int> }

type Model {
  owner: TeamIndex = 0,
  measurements: List<Measurement> = [],
  partings: Map<Int, Parting> = Map(),
}

// Whether it would have come out this way if the component at `broken` were the broken one.
fn Measurement.fits(self, broken: Int) -> Bool { @is_good == (@place < broken) }

fn Model.suspects(self) -> List<Int> {
  [0, 1, 2, 3, 4].filter(place => @measurements.all(it => not it.stands or it.fits(place)))
}

fn Model.allows(self, team: Int) -> Bool {
  if team == @owner or not @suspects().any(place => team_at[place] == team) { return false }
  parting = @partings.get(team) else return true
  known = @measurements[..parting.measured]
  @measurements[parting.measured..].any(it => {
    it.stands
      and not known.any(earlier => (earlier.place, earlier.is_good) == (it.place, it.is_good))
      and (parting.suspects.is_empty() or parting.suspects.any(place => not it.fits(place)))
  })
}

fn Model.measure(edit self, lab: Lab, place: Int, is_good: Bool) {
  lab.record(lab.tia, if is_good { :good } else { :bad }, component_names[place])
  @measurements.push(Measurement { place, is_good })
}

fn Model.move_to(edit self, team: TeamIndex) {
  @partings[@owner] = Parting { measured: @measurements.size, suspects: @suspects() }
  @owner = team
}

fn Model.take_step(edit self, lab: Lab, step: Step) {
  match step {
    :good(place) => @measure(lab, place, true)
    :bad(place) => @measure(lab, place, false)
    :hand_off(team) => {
      engineer = [copy lab.bo, copy lab.tia, copy lab.ray][@owner]
      expect (lab.hand_off(engineer, team_names[team]) fails _) != @allows(team)
      if @allows(team) { @move_to(team) }
    }
    :order(team) => {
      if team == @owner { return }
      lab.order(lab.ada, team_names[team])
      @move_to(team)
    }
    :strike_newest => {
      index = @measurements.find_last_where(it => it.stands) else return
      lab.set_aside(lab.ada, index)
      @measurements[index].stands = false
    }
  }
}

test "the server agrees with a plain model" (steps: Steps) with scenarios {
  set_time_limit(5m)
  compare(steps)
}

// Arbitrary findings soon contradict each other, and then every handoff is refused. These are true.
test "they also agree on a long search, with many tries at a handoff" with scenarios {
  set_time_limit(5m)
  var rng = random.new(each(0..12)), steps = List<Step>()
  broken = rng.below(5)
  for _ in 0..24 {
    (place, team) = (rng.below(5), rng.below(3))
    steps.push(match rng.below(10) {
      0 => :order(team)
      1 | 2 => :strike_newest
      3 | 4 => if place < broken { :good(place) } else { :bad(place) }
      else => :hand_off(team)
    })
  }

  compare(steps)
}

fn compare(steps: [Step]) {
  play(() => {
    lab = Lab()
    lab.open(lab.bo)
    var model = Model {}
    for step in steps {
      model.take_step(lab, step)
      expect lab.owner() == team_names[model.owner]
      expect lab.suspects() == model.suspects().map(place => component_names[place])

      offers = lab.ada.send(Server.handoffs.custody(1)).offers.filter(it => it.refusal is none)
      expect offers.map(it => it.team_name)
        == [0, 1, 2].filter(team => model.allows(team)).map(team => team_names[team])
    }
  })
}
