// The drawing of a signal path. Each component is followed by a probe, which shows what was found
// there, and records a finding when it's pressed.
import icons { Icon }
import ../../share/diagnosis { Reading }
import ../../src/findings { Evidence }
import ../../src/paths { ListedComponent }
import ./stages { is_closed }

table Look | words: Str {
  unknown  | "not measured"
  good     | "good"
  bad      | "bad"
  disputed | "both good and bad"
}

table look_of(is_good: Bool, is_bad: Bool) -> Look {
  true  | true  => :disputed
  true  | false => :good
  false | true  => :bad
  false | false => :unknown
}

// What has been measured at just this point.
fn measured(readings: [Reading], position: Size) -> Look {
  look_of(
    readings.has(Reading { position, signal: :good }),
    readings.has(Reading { position, signal: :bad }),
  )
}

// What the signal must be like at this point, going by every reading.
fn inferred(readings: [Reading], position: Size) -> Look {
  look_of(
    readings.any(it => it.signal is :good and it.position >= position),
    readings.any(it => it.signal is :bad and it.position <= position),
  )
}

pub fn suggested_position(evidence: Evidence) -> Int? {
  if evidence.retest_at is some(position) { position } else { evidence.suspects.midpoint() }
}

pub view SignalChain(evidence: Evidence, on.probe: Text) {
  live is_open = not is_closed(evidence.stage)

  <ol class="chain" aria-label="Signal path">
    for position, component in evidence.components {
      is_suspect = @is_open and evidence.suspects.has(position)
      is_cause = evidence.cause?.id == component.id
      is_repaired = evidence.repairs.any(repair => repair.component == component.id)
      <li class.suspect={is_suspect} class.cause={is_cause} class.repaired={is_repaired}>
        <div class="block">
          if is_suspect { <span class="tag">"Suspect"</span> }
          if is_cause { <span class="tag">"Cause"</span> }
          <strong>{component.details.name}</strong>
          <small>{component.team_name}</small>
          if is_repaired { <span class="tag repair-tag">"Repaired"</span> }
        </div>
        <div class="wire wire-{inferred(evidence.readings, position).name}">
          <Probe
            component={component}
            look={measured(evidence.readings, position)}
            disabled={not @is_open}
            is_suggested={@is_open and suggested_position(evidence) == position}
            on.click={on.probe(component.id)}
          />
        </div>
      </li>
    }
  </ol>
}

view Probe(component: ListedComponent, look: Look, is_suggested: Bool, ...button) {
  live label = "After {component.details.name}: {look.words}"

  <button
    class="plain probe probe-{look.name}"
    class.suggested={is_suggested}
    aria-label={@label}
    data-tip={@label}
    ...
  >
    match look {
      :unknown => <Icon name={icons.plus}/>
      :good => <Icon name={icons.check}/>
      :bad => <Icon name={icons.x}/>
      :disputed => <Icon name={icons.zap}/>
    }
  </button>
}
