// Tells a team that can't close its fault in any way why, and what to do.
import ../../src/faults { FaultHeading }
import ../../src/findings { Evidence }
import ../../src/model/evidence { Stage }

pub view ClosingNotice(heading: FaultHeading, evidence: Evidence, is_ours: Bool) {
  live can_close = heading.may_close or heading.may_close_as_fixed

  if heading.is_open and is_ours and not @can_close {
    <p class="alert no-closing">
      {why_not(evidence.stage, has_repair: not evidence.repairs.is_empty())}
    </p>
  }
}

table why_not(stage: Stage, has_repair: Bool) -> Str {
  :contradictory   | _     => "You can't close this fault while its findings conflict. Ask the architect, or hand it on once they've ruled."
  :awaiting_retest | _     => "You can't close this fault or hand it on until its repair has been retested. If you're stuck, ask the architect."
  _                | true  => "You can close this fault only as fixed, once no bad finding stands and the signal has been good after the last component since the latest repair. If you're stuck, ask the architect."
  _                | false => "You can't close this fault, since your team owns no suspect. Hand it on, or ask the architect."
}
