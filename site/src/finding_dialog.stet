// The form for a finding, which says what it would mean before it's recorded.
import calls
import ../../share/diagnosis
import ../../share/diagnosis { Reading, Signal, Stretch }
import ../../src/findings { Evidence }
import ../../src/paths { ListedComponent }
import ./forms { FormButtons, FormDialog, TextField }

pub view FindingDialog(number: Int, evidence: Evidence, first_choice: Str, on.close) {
  var component = Text(first_choice)
  var signal: Signal? = none

  <FormDialog title="New finding" on.close={on.close()}>
    <form
      on.submit={
        chosen = @signal else fail calls.invalid("Say whether the signal looked good or bad.")
        await Server.findings.record(number, @component, chosen, form)
        on.close()
      }
    >
      <label>
        "Measured after"
        <select value={edit @component}>
          for choice in evidence.components {
            <option value={choice.id}>{choice.details.name}</option>
          }
        </select>
      </label>
      <div class="segmented" role="group" aria-label="How the signal looked">
        for choice in Signal.all {
          <button type="button" aria-pressed={@signal == choice} on.click={@signal = choice}>
            "Looked {choice.name}"
          </button>
        }
      </div>
      <p class="alert forecast" role="status">{forecast(evidence, @component, @signal)}</p>
      <TextField
        label="What did you measure?"
        name="note"
        placeholder="The instrument, the reading and the limit"
      />
      <FormButtons action="Record" on.cancel={on.close()}/>
    </form>
  </FormDialog>
}

fn forecast(evidence: Evidence, component: Str, chosen: Signal?) -> Text {
  signal = chosen else return "How did the signal look there?"
  position = evidence.components.find_where(it => it.id == component)
    else return "That component is no longer on this path."
  readings = evidence.readings + [Reading { position, signal }]
  if diagnosis.is_contradictory(readings) {
    return "With this, the findings contradict each other, so the fault goes to the architect. If something has been mended, record that repair first."
  }

  left = diagnosis.suspects(evidence.components.size, readings)
  if left == evidence.suspects {
    return "This agrees with what's known, and clears no suspect."
  }

  "This leaves {describe(left, evidence.components)}."
}

// As in "3 suspects, from Encoder to Mixer".
pub fn describe(suspects: Stretch, components: [ListedComponent]) -> Text {
  if suspects.size() == 0 { return "no suspects" }
  (first, last) =
    (components[suspects.start].details.name, components[suspects.end - 1].details.name)
  match suspects.size() {
    1 => "one suspect, {first}"
    2 => "2 suspects, {first} and {last}"
    else => "{suspects.size()} suspects, from {first} to {last}"
  }
}
