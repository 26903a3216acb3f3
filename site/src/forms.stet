// The parts that the forms share.
import icons { Icon }
import widgets/dialog
import ../../src/model/texts { Reason }

// An input and its label. If what's typed is refused, Stet puts the reason after the label, inside
// the div.
pub view Field(label: Str, ...input) {<div><label>{label} <input .../></label></div>}

pub view TextField(label: Str, ...textarea) {
  <div><label>{label} <textarea ...></textarea></label></div>
}

// A plain Dialog would close at a click outside it, and lose what was typed.
pub view FormDialog(title: Str, on.close, children: view()) {
  <dialog.AlertDialog class="form-dialog" aria-label={title} on.close={on.close()}>
    <h2>{title}</h2>
    children()
  </dialog.AlertDialog>
}

pub view FormButtons(action: Str, on.cancel) {
  <footer>
    <button type="button" on.click={on.cancel()}>"Cancel"</button>
    <button class="primary">{action}</button>
  </footer>
}

// Asks first, and sends `on.confirm` only if the person agrees.
pub view RemoveButton(name: Str, on.confirm) {
  <button
    class="ghost icon small"
    aria-label="Remove {name}"
    on.click={
      if await dialog.confirm("Remove {name}?", accept: "Remove", is_destructive: true) {
        await on.confirm()
      }
    }
  >
    <Icon name={icons.trash}/>
  </button>
}

// Asks why, and closes once `on.decide` has succeeded.
pub view ReasonDialog(
  title: Str,
  action: Str,
  label: Str = "Why?",
  on.decide: Reason,
  on.close,
  children: view(),
) {
  fn decide(reason: Reason) {
    await on.decide(reason)
    await on.close()
  }

  <FormDialog title={title} on.close={on.close()}>
    <form on.submit={await decide(form)}>
      children()
      <TextField label={label} name="reason" required/>
      <FormButtons action={action} on.cancel={on.close()}/>
    </form>
  </FormDialog>
}
