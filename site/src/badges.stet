// The small labels that the board and a fault's own screen both show.
import ../../src/model/evidence { Stage }
import ../../src/model/fault { Severity }

pub view SeverityBadge(severity: Severity) {
  <span class="badge" class.danger={severity is :critical} class.warning={severity is :major}>
    {severity.title}
  </span>
}

pub view StageBadge(stage: Stage) { <span class="badge {tone_of(stage)}">{stage.title}</span> }

table tone_of(stage: Stage) -> Literal {
  :contradictory   => "disputed"
  :narrowing       => "primary"
  :pinpointed      => "warning"
  :all_clear       => "success"
  :awaiting_retest => "primary"
  :fixed           => "success"
  else             => ""
}
