// Closing a fault, and reopening it.
import calls { Seen }
import ../../src/closing
import ../../src/faults { FaultHeading, Snapshot }
import ./forms { FormButtons, FormDialog, ReasonDialog, TextField }

pub view CloseDialog(heading: FaultHeading, seen: Seen<Snapshot>, on.close) {
  // With several to choose from, none is blamed by default. This is a var so that it doesn't follow
  // the findings that arrive while the form is open.
  var first_choice = if heading.causes is [only] { only.id } else { "" }

  <FormDialog title="Close this fault" on.close={on.close()}>
    <form
      on.submit={
        await Server.closing.close(seen, form)
        await on.close()
      }
    >
      <label>
        "Cause"
        <select name="cause" value={@first_choice} required={not heading.may_name_no_cause}>
          if heading.may_name_no_cause {
            <option value="">"No cause found"</option>
          } else if @first_choice == "" {
            // Without a blank option, the browser would pick the first cause.
            <option value="">"Choose a cause"</option>
          }
          for cause in heading.causes { <option value={cause.id}>{cause.name}</option> }
        </select>
      </label>
      <small class="muted">
        "Only a suspect can be the cause, and a team can name only its own."
      </small>
      <TextField label="What was done?" name="reason" required/>
      <FormButtons action="Close it" on.cancel={on.close()}/>
    </form>
  </FormDialog>
}

pub view FixedDialog(seen: Seen<Snapshot>, on.close) {
  <ReasonDialog
    title="Close this fault as fixed"
    action="Close it"
    on.decide={await Server.closing.close_as_fixed(seen, value)}
    on.close={on.close()}
  >
    <p class="muted">"Its repairs stay on the record, and no cause is named."</p>
  </ReasonDialog>
}

pub view ReopenDialog(heading: FaultHeading, seen: Seen<Snapshot>, on.close) {
  <ReasonDialog
    title="Reopen this fault"
    action="Reopen it"
    on.decide={await Server.closing.reopen(seen, value)}
    on.close={on.close()}
  >
    <p class="muted">
      if heading.reopens_with is some(team) {
        "It goes to {team}, which has taken in the team that last had it. "
      } else {
        "It stays with the team that last had it. "
      }
      if heading.is_fixed {
        "It was closed as fixed, so every finding that stands will be outdated, and the search starts over."
      } else {
        "Its findings still count, unless one that stood is after a component that has since been removed. Then they'll all be outdated, and the search starts over."
      }
    </p>
  </ReasonDialog>
}
