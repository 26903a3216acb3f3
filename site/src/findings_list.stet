// Each finding on a fault, newest first.
import widgets/relative_time { RelativeTime }
import ../../src/findings { Evidence, ListedFinding }

pub view FindingsList(evidence: Evidence) {
  <section class="card stack" aria-label="Findings">
    <h2>"Findings"</h2>
    if evidence.findings.is_empty() {
      <p class="muted">
        "Nothing has been measured yet. Press a probe on the path to record a finding."
      </p>
    } else {
      <ul class="list findings">
        for finding in evidence.findings.reversed() { <FindingRow finding={finding}/> }
      </ul>
    }
  </section>
}

view FindingRow(finding: ListedFinding) {
  live is_good = finding.signal is :good

  <li>
    <div>
      <p class="finding">
        <span class="badge" class.success={@is_good} class.danger={not @is_good}>
          if @is_good { "Good" } else { "Bad" }
        </span>
        <strong>" after {finding.component_name}"</strong>
      </p>
      if not finding.note.is_blank() { <p class="typed">{finding.note}</p> }
      <small>"{finding.author}, " <RelativeTime at={finding.at} is_past={true}/></small>
    </div>
  </li>
}
