// Opening a fault, and correcting its report.
import editing { Draft }
import router
import ../../src/account
import ../../src/faults { FaultHeading }
import ../../src/model/fault { Report, Severity }
import ../../src/paths { ListedPath }
import ../../src/teams { Team }
import ./forms { Field, FormButtons, FormDialog, TextField }
import ./layout { Shell }

view NewFaultScreen() at "/new-fault" in Shell {
  live me = await Server.account.me()
  live all_paths = await Server.paths.list()
  live all_teams = await Server.teams.list()
  live usable_paths = @all_paths.filter(path => not path.components.is_empty())

  <title>"Open a fault"</title>
  <div class="stack form-page">
    <hgroup>
      <h1>"Open a fault"</h1>
      if not @me.is_architect {
        <p>"It starts with your team. You can hand it on from there."</p>
      }
    </hgroup>
    if @usable_paths.is_empty() {
      <p class="empty">"An architect has to list the components of a signal path first."</p>
    } else {
      <NewFaultForm choices={@usable_paths} all_teams={@all_teams} picks_team={@me.is_architect}/>
    }
  </div>
}

view NewFaultForm(choices: [ListedPath], all_teams: [Team], picks_team: Bool) {
  var draft = Draft<Report>.blank().preset((edit new) => new.severity.set(:major))

  <form
    class="card"
    edits={edit @draft}
    key={1}
    on.submit={
      number = await Server.faults.open(form)
      router.push("/faults/{number}")
    }
  >
    <ReportFields report={edit @draft}/>
    <label>
      "Signal path"
      <select name="path">
        for path in choices { <option value={path.id}>{path.name}</option> }
      </select>
    </label>
    <fieldset name="team" class="unboxed">
      if picks_team {
        <label>
          "First owner"
          <select name="team">
            for team in all_teams { <option value={team.id}>{team.name}</option> }
          </select>
        </label>
      }
    </fieldset>
    <FormButtons action="Open the fault" on.cancel={router.push("/")}/>
  </form>
}

pub view ReportDialog(heading: FaultHeading, on.close) {
  var draft = Draft.of(heading.report)

  <FormDialog title="The report on F-{heading.number}" on.close={on.close()}>
    <form
      edits={edit @draft}
      key={heading.number}
      on.submit={
        await Server.faults.edit_report(heading.number, form)
        on.close()
      }
    >
      <ReportFields report={edit @draft}/>
      <FormButtons action="Save" on.cancel={on.close()}/>
    </form>
  </FormDialog>
}

view ReportFields(edit report: Draft<Report>) {
  <Field label="What's wrong?" value={edit @report.title} required autofocus/>
  <div class="pair">
    <Field label="Site or rig" value={edit @report.site} required/>
    <label>
      "Severity"
      <select value={edit @report.severity}>
        for severity in Severity.all { <option value={severity.name}>{severity.title}</option> }
      </select>
    </label>
  </div>
  <TextField
    label="Details"
    placeholder="When it began, and how to reproduce it"
    value={edit @report.description}
  />
}
