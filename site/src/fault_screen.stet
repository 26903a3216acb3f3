// One fault: its evidence, who owns it, and all that has happened to it.
import calls { Seen }
import icons { Icon }
import widgets/relative_time { RelativeTime }
import ../../src/faults { FaultHeading, Snapshot }
import ../../src/findings
import ../../src/handoffs
import ../../src/history
import ./badges { SeverityBadge }
import ./closing_dialogs { CloseDialog, FixedDialog, ReopenDialog }
import ./closing_notice { ClosingNotice }
import ./evidence_panel { EvidencePanel }
import ./findings_list { FindingsList }
import ./layout { Shell }
import ./ownership_panel { OwnershipPanel }
import ./repair_panel { RepairPanel }
import ./report_forms { ReportDialog }
import ./timeline { Timeline }

view FaultScreen(number: Int) at "/faults/{number}" in Shell {
  live heading = await Server.faults.heading(number)
  live evidence = await Server.findings.of_fault(number)
  live custody = await Server.handoffs.custody(number)
  live entries = await Server.history.list(number)
  live decision = calls.deciding_on(@heading.standing)

  <title>"F-{number} {@heading.report.title}"</title>
  <Heading heading={@heading} seen={@decision.seen}/>
  <ClosingNotice heading={@heading} evidence={@evidence} is_ours={@custody.may_hand_off}/>
  <EvidencePanel number={number} evidence={@evidence} seen={@decision.seen}/>
  <div class="cards roomy">
    // While the findings conflict, they matter more than the handoffs.
    <div class="stack" class.last-first={@evidence.stage is :contradictory}>
      <OwnershipPanel custody={@custody} seen={@decision.seen}/>
      <RepairPanel evidence={@evidence}/>
      <FindingsList evidence={@evidence} seen={@decision.seen}/>
    </div>
    <Timeline number={number} entries={@entries}/>
  </div>
}

type Form = report | close | close_as_fixed | reopen

view Heading(heading: FaultHeading, seen: Seen<Snapshot>) {
  live report = heading.report
  var open_form: Form? = none

  <header>
    <hgroup>
      <h1>{@report.title}</h1>
      <p>
        <SeverityBadge severity={@report.severity}/>
        " F-{heading.number} · {@report.site} · {heading.path_name} · opened by {heading.opened_by} "
        <RelativeTime at={heading.opened_at} is_past={true}/>
      </p>
    </hgroup>
    <div class="row">
      if heading.may_edit {
        <button class="ghost" on.click={@open_form = :report}>
          <Icon name={icons.pencil}/>"Edit the report"
        </button>
      }
      if heading.may_close {
        <button on.click={@open_form = :close}>
          <Icon name={icons.check_check}/>"Close the fault"
        </button>
      }
      if heading.may_close_as_fixed {
        <button on.click={@open_form = :close_as_fixed}>
          <Icon name={icons.badge_check}/>"Close as fixed"
        </button>
      }
      if not heading.is_open {
        <button on.click={@open_form = :reopen}><Icon name={icons.rotate_ccw}/>"Reopen"</button>
      }
    </div>
  </header>
  if not @report.description.is_blank() { <p class="typed">{@report.description}</p> }
  if @open_form is some(shown) {
    match shown {
      :report => <ReportDialog heading={heading} on.close={@open_form = none}/>
      :close => <CloseDialog heading={heading} seen={seen} on.close={@open_form = none}/>
      :close_as_fixed => <FixedDialog seen={seen} on.close={@open_form = none}/>
      :reopen => <ReopenDialog heading={heading} seen={seen} on.close={@open_form = none}/>
    }
  }
}
