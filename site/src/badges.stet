// The small labels that the board and a fault's own screen both show.
import ../../src/model/fault { Severity }

pub view SeverityBadge(severity: Severity) {
  <span class="badge" class.danger={severity is :critical} class.warning={severity is :major}>
    {severity.title}
  </span>
}
