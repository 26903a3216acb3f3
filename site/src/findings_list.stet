// Each finding on a fault, newest first.
import calls { Seen }
import widgets/relative_time { RelativeTime }
import ../../src/faults { Snapshot }
import ../../src/findings { Evidence, ListedFinding }
import ./forms { ReasonDialog }

pub view FindingsList(evidence: Evidence, seen: Seen<Snapshot>) {
  var doubted: ListedFinding? = none

  <section class="card stack" aria-label="Findings">
    <h2>"Findings"</h2>
    if evidence.findings.is_empty() {
      <p class="muted">"Nothing has been measured."</p>
    } else {
      <ul class="list findings">
        for finding in evidence.findings.reversed() {
          <FindingRow finding={finding} on.doubt={@doubted = finding}/>
        }
      </ul>
    }
  </section>
  if @doubted is some(finding) {
    <ReasonDialog
      title="Set aside {in_words(finding)}?"
      action="Set it aside"
      on.decide={await Server.findings.set_aside(seen, finding.index, value)}
      on.close={@doubted = none}
    >
      <p class="muted">"It stays on the record, but no longer counts toward the suspects."</p>
    </ReasonDialog>
  }
}

fn in_words(finding: ListedFinding) -> Text {
  "{finding.author}'s “{finding.signal.name} after {finding.component_name}”"
}

view FindingRow(finding: ListedFinding, on.doubt) {
  live is_good = finding.signal is :good

  <li
    class.set-aside={finding.set_aside is not none}
    class.outdated={finding.outdated_by is not none}
    class.in-conflict={finding.is_contradicted}
  >
    <div>
      <p class="finding">
        <span class="badge" class.success={@is_good} class.danger={not @is_good}>
          if @is_good { "Good" } else { "Bad" }
        </span>
        <strong>" after {finding.component_name}"</strong>
      </p>
      if not finding.note.is_blank() { <p class="typed">{finding.note}</p> }
      <small>"{finding.author}, " <RelativeTime at={finding.at} is_past={true}/></small>
      if finding.set_aside is some(reason) { <small class="typed">"Set aside: {reason}"</small> }
      if finding.outdated_by is some(cause) {
        <small class="outdater">"Outdated by {cause}."</small>
      }
    </div>
    if finding.outdated_by is not none { <span class="badge">"Outdated"</span> }
    if finding.is_contradicted { <span class="badge disputed">"In conflict"</span> }
    if finding.may_set_aside {
      <button
        class="small"
        class.ghost={not finding.is_contradicted}
        aria-label="Set aside {in_words(finding)}"
        on.click={on.doubt()}
      >
        "Set aside"
      </button>
    }
  </li>
}
