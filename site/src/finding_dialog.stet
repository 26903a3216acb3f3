// The form for a finding, which says what it would mean before it's recorded.
import calls { Seen }
import locale
import ../../share/diagnosis
import ../../share/diagnosis { Reading, Signal }
import ../../src/findings { Evidence }
import ../../src/model/fault { Era }
import ../../src/model/texts { Note }
import ./forms { FormButtons, FormDialog, TextField }
import ./suspects { describe_suspects }

pub view FindingDialog(number: Int, evidence: Evidence, first_choice: Str, on.close) {
  var component = Text(first_choice)
  var signal: Signal? = none

  // This doesn't follow the screen, which the form hides. It moves on only as the form tells why.
  var known = evidence.era
  var since = "you opened this form"

  fn record(note: Note) {
    chosen = @signal else fail calls.invalid("Say whether the signal looked good or bad.")

    // allow(unchecked-edit): no refresh changes `known`.
    await Server.findings.record(number, Seen.of(@known), @component, chosen, note) catch error {
      if error.code != "changed_elsewhere" { fail error }
      latest = await Server.findings.of_fault(number)
      news = "Since {@since}, {news_since(@known, latest)}."
      @known = latest.era
      @since = "your last press"
      fail calls.invalid(
        "Nothing was saved. {news} Press Record again only if you measured after that."
      )
    }

    await on.close()
  }

  <FormDialog title="New finding" on.close={on.close()}>
    <form on.submit={await record(form)}>
      <label>
        "Measured after"
        <select value={edit @component}>
          for choice in evidence.components {
            <option value={choice.id}>{choice.details.name}</option>
          }
        </select>
      </label>
      <div class="segmented" role="group" aria-label="How the signal looked">
        for choice in Signal.all {
          <button type="button" aria-pressed={@signal == choice} on.click={@signal = choice}>
            "Looked {choice.name}"
          </button>
        }
      </div>
      <p class="alert forecast" role="status">{forecast(evidence, @component, @signal)}</p>
      <TextField
        label="What did you measure?"
        name="note"
        placeholder="The instrument, the reading and the limit"
      />
      <FormButtons action="Record" on.cancel={on.close()}/>
    </form>
  </FormDialog>
}

// As in "Mixer has been repaired, and the fault has been reopened".
fn news_since(known: Era, latest: Evidence) -> Text {
  repaired = Set.of(latest.repairs[known.repairs..].map(it => it.component_name)).into_list()
  var news = List<Text>()
  if not repaired.is_empty() {
    has = if repaired.size == 1 { "has" } else { "have" }
    news.push("{locale.list(repaired)} {has} been repaired")
  }

  if latest.era.reopenings != known.reopenings { news.push("the fault has been reopened") }
  news.join(", and ")
}

fn forecast(evidence: Evidence, component: Str, chosen: Signal?) -> Text {
  signal = chosen else return "How did the signal look there?"
  position = evidence.components.find_where(it => it.id == component)
    else return "That component is no longer on this path."
  readings = evidence.readings + [Reading { position, signal }]
  if diagnosis.is_contradictory(readings) {
    return "With this, the findings contradict each other, so the fault goes to the architect. If something has been mended, record that repair first."
  }

  left = diagnosis.suspects(evidence.components.size, readings)
  if left == evidence.suspects {
    return "This agrees with what's known, and clears no suspect."
  }

  "This leaves {describe_suspects(left, evidence.components)}."
}
