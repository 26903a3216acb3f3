// A fault's repairs, and the form for another.
import calls { Seen }
import widgets/relative_time { RelativeTime }
import ../../src/faults { Snapshot }
import ../../src/findings { Evidence }
import ../../src/model/retest { Retest }
import ../../src/repairs
import ./forms { ReasonDialog }
import ./stages

pub view RepairPanel(evidence: Evidence) {
  outcome = evidence.retest else return

  <section class="card stack" aria-label="Repairs">
    <h2>"Repairs"</h2>
    <p class="alert retest" class.success={outcome is :passed} class.danger={outcome is :failed}>
      {in_words(outcome, is_closed: stages.is_closed(evidence.stage))}
    </p>
    <ul class="list repairs">
      for i, repair in reverse evidence.repairs key i {
        <li>
          <div>
            <strong>{repair.component_name}</strong>
            <p class="typed">{repair.description}</p>
            <small>"{repair.author}, " <RelativeTime at={repair.at} is_past={true}/></small>
          </div>
        </li>
      }
    </ul>
  </section>
}

table in_words(outcome: Retest, is_closed: Bool) -> Str {
  :waiting | false => "The latest repair is waiting for its retest."
  :waiting | true  => "The latest repair was still waiting for its retest when the fault was closed."
  :passed  | _     => "The latest repair passed its retest."
  :failed  | _     => "The latest repair failed its retest."
  :removed | _     => "No retest is awaited, since the latest repair's component has been removed."
  :waived  | _     => "No retest is awaited, since the search started over when the fault was reopened."
}

pub view RepairDialog(evidence: Evidence, seen: Seen<Snapshot>, on.close) {
  // With several to choose from, none is picked by default.
  var component = if evidence.repairable is [only] { only.id } else { "" }
  live bad_count = evidence.readings.count(it => it.signal is :bad)

  <ReasonDialog
    title="New repair"
    label="What was done?"
    action="Record the repair"
    on.decide={await Server.repairs.record(seen, @component, value)}
    on.close={on.close()}
  >
    <label>
      "Repaired component"
      <select value={edit @component} required>
        <option value="">"Choose a component"</option>
        for choice in evidence.repairable { <option value={choice.id}>{choice.name}</option> }
      </select>
    </label>
    <p class="alert forecast" role="status">
      "This will outdate {@bad_count.with_noun("bad finding", "bad findings")}. Good findings stay."
    </p>
    <p class="muted">
      "A repair can't be withdrawn. The fault's team can't hand it off until there's a retest, and can then close it only as fixed."
    </p>
  </ReasonDialog>
}
