// One fault: its evidence, who owns it, and all that has happened to it.
import calls
import icons { Icon }
import widgets/relative_time { RelativeTime }
import ../../src/faults { FaultHeading }
import ../../src/findings
import ../../src/handoffs
import ../../src/history
import ./badges { SeverityBadge }
import ./evidence_panel { EvidencePanel }
import ./findings_list { FindingsList }
import ./layout { Shell }
import ./ownership_panel { OwnershipPanel }
import ./report_forms { ReportDialog }
import ./timeline { Timeline }

view FaultScreen(number: Int) at "/faults/{number}" in Shell {
  live heading = await Server.faults.heading(number)
  live evidence = await Server.findings.of_fault(number)
  live custody = await Server.handoffs.custody(number)
  live entries = await Server.history.list(number)
  live decision = calls.deciding_on(@heading.standing)

  <title>"F-{number} {@heading.report.title}"</title>
  <Heading heading={@heading}/>
  <EvidencePanel number={number} evidence={@evidence}/>
  <div class="cards roomy">
    <div class="stack">
      <OwnershipPanel custody={@custody} seen={@decision.seen}/>
      <FindingsList evidence={@evidence} seen={@decision.seen}/>
    </div>
    <Timeline number={number} entries={@entries}/>
  </div>
}

view Heading(heading: FaultHeading) {
  live report = heading.report
  var is_editing = false

  <header>
    <hgroup>
      <h1>{@report.title}</h1>
      <p>
        <SeverityBadge severity={@report.severity}/>
        " F-{heading.number} · {@report.site} · {heading.path_name} · opened by {heading.opened_by} "
        <RelativeTime at={heading.opened_at} is_past={true}/>
      </p>
    </hgroup>
    if heading.may_edit {
      <button class="ghost" on.click={@is_editing = true}>
        <Icon name={icons.pencil}/>"Edit the report"
      </button>
    }
  </header>
  if not @report.description.is_blank() { <p class="typed">{@report.description}</p> }
  if @is_editing {
    <ReportDialog heading={heading} on.close={@is_editing = false}/>
  }
}
