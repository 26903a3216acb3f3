// What the findings say: the drawing, a sentence about it, and what to do next.
import calls { Seen }
import icons { Icon }
import ../../src/faults { Snapshot }
import ../../src/findings { Evidence }
import ../../src/paths { ListedComponent }
import ./badges { StageBadge }
import ./finding_dialog { FindingDialog }
import ./repair_panel { RepairDialog }
import ./signal_chain { SignalChain, suggested_position }
import ./stages { is_closed }
import ./suspects { describe_suspects }

pub view EvidencePanel(number: Int, evidence: Evidence, seen: Seen<Snapshot>) {
  var probed: Text? = none  // the component that a finding is being written for
  var is_repairing = false

  <section class="card stack" aria-label="Suspects">
    <header class="row">
      <div class="verdict">
        <h2>{verdict(evidence)}</h2>
        <p class="muted">
          <StageBadge stage={evidence.stage}/> " " <span class="advice">{advice(evidence)}</span>
        </p>
      </div>
      if not evidence.repairable.is_empty() {
        <button on.click={@is_repairing = true}>
          <Icon name={icons.wrench}/>"Record a repair"
        </button>
      }
      if not is_closed(evidence.stage) {
        <button
          class="primary end"
          on.click={@probed = suggestion(evidence)?.id else evidence.components.first()?.id}
        >
          <Icon name={icons.activity}/>"Record a finding"
        </button>
      }
    </header>
    <SignalChain evidence={evidence} on.probe={@probed = value}/>
  </section>
  if @probed is some(component) {
    <FindingDialog
      number={number}
      evidence={evidence}
      first_choice={component}
      on.close={@probed = none}
    />
  }
  if @is_repairing {
    <RepairDialog evidence={evidence} seen={seen} on.close={@is_repairing = false}/>
  }
}

fn suggestion(evidence: Evidence) -> ListedComponent? {
  evidence.components.get(try suggested_position(evidence))
}

fn verdict(evidence: Evidence) -> Text {
  match evidence.stage {
    :unmeasured => "Every component is still suspect"
    :narrowing | :pinpointed =>
      "Down to {describe_suspects(evidence.suspects, evidence.components)}"
    :awaiting_retest => "The latest repair has to be retested"
    :all_clear => "The signal is good at the end of the path"
    :contradictory => "The findings contradict each other"
    :fixed => "It was fixed"
    :closed => if evidence.cause is some(cause) {
      "The cause was {cause.name}"
    } else {
      "No cause was found"
    }
  }
}

fn advice(evidence: Evidence) -> Text {
  if is_closed(evidence.stage) { return "This is the path as it was then." }
  if evidence.shows_fixed {
    return "Nothing is suspect, so its team can close it as fixed."
  }

  if evidence.stage is :contradictory {
    dispute = "A bad signal can't turn good again. It's on the architect's desk."
    return if measuring(evidence) is some(next) { "{dispute} {next}" } else { dispute }
  }

  measuring(evidence) else match evidence.stage {
    :all_clear => "Nothing is suspect. Close the fault, or set aside a finding that's wrong."
    else => "It's for that component's team to fix."
  }
}

fn measuring(evidence: Evidence) -> Text? {
  component = try suggestion(evidence)
  aim = if evidence.retest == :waiting {
    "retest the repair"
  } else if evidence.retest_at is not none {
    "see whether the fault is fixed"
  } else {
    "halve the suspects"
  }

  "Measure after {component.details.name} next, to {aim}."
}
