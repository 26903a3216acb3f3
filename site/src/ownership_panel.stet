// Who owns a fault, who has had it, and where it can go next.
import calls { Seen }
import icons { Icon }
import ../../src/faults { Snapshot }
import ../../src/handoffs { Custody, Offer }
import ./forms { FormButtons, FormDialog, TextField }
import ./orders { Orders }
import ./turns { Turns }

pub view OwnershipPanel(custody: Custody, seen: Seen<Snapshot>) {
  <section class="card stack" aria-label="Ownership">
    <h2>
      if custody.is_open {
        "Owned by {custody.owner_name}"
      } else {
        "Last owned by {custody.owner_name}"
      }
    </h2>
    <Turns turns={custody.turns}/>
    if custody.request is some(reason) {
      <p class="alert warning typed request">
        <span><strong>"Waiting for the architect: "</strong> {reason}</span>
      </p>
    }
    if custody.is_open {
      <Offers custody={custody} seen={seen}/>
      <Orders custody={custody} seen={seen}/>
    }
  </section>
}

view Offers(custody: Custody, seen: Seen<Snapshot>) {
  var chosen: Offer? = none

  <h3 class="eyebrow">"Where the evidence points"</h3>
  if custody.offers.is_empty() {
    <p class="muted">"No other team owns a suspect."</p>
  } else {
    <ul class="list offers">
      for offer in custody.offers {
        <OfferRow offer={offer} is_ours={custody.may_hand_off} on.choose={@chosen = offer}/>
      }
    </ul>
  }
  if @chosen is some(offer) {
    <HandoffDialog offer={offer} seen={seen} on.close={@chosen = none}/>
  }
}

view OfferRow(offer: Offer, is_ours: Bool, on.choose) {
  <li>
    <div>
      <span class="offer">
        <strong>{offer.team_name}</strong> " owns {offer.suspects.join(", ")}"
      </span>
      if offer.refusal is some(refusal) { <small>{refusal}</small> }
    </div>
    if offer.refusal is not none {
      <Icon name={icons.lock} class="muted"/>
    } else if is_ours {
      <button on.click={on.choose()}>
        "Hand to {offer.team_name}"<Icon name={icons.arrow_right}/>
      </button>
    }
  </li>
}

view HandoffDialog(offer: Offer, seen: Seen<Snapshot>, on.close) {
  <FormDialog title="Hand this fault to {offer.team_name}?" on.close={on.close()}>
    <form
      on.submit={
        await Server.handoffs.hand_off(seen, offer.team, form)
        on.close()
      }
    >
      <p class="muted">
        "It can't come back to you without new evidence or the architect's order."
      </p>
      <TextField label="A note for them (optional)" name="note"/>
      <FormButtons action="Hand it over" on.cancel={on.close()}/>
    </form>
  </FormDialog>
}
