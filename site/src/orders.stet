// Asking the architect for an order, and giving one.
import calls { Seen }
import icons { Icon }
import ../../src/faults { Snapshot }
import ../../src/handoffs { Custody }
import ../../src/requests
import ../../src/teams
import ./forms { ReasonDialog }

view OrderButton(custody: Custody, seen: Seen<Snapshot>) {
  live all_teams = Server.teams.list()
  var is_ordering = false
  var team = ""

  <button
    on.click={
      @team = ""
      @is_ordering = true
    }
  >
    <Icon name={icons.gavel}/>"Order a move"
  </button>
  if @is_ordering {
    <ReasonDialog
      title="Order this fault to another team"
      action="Give the order"
      on.decide={await Server.handoffs.order(seen, @team, value)}
      on.close={@is_ordering = false}
    >
      <label>
        "Send it to"
        <select value={edit @team} required>
          <option value="">"Choose a team"</option>
          for choice in (@all_teams else []) if choice.id != custody.owner {
            <option value={choice.id}>{choice.name}</option>
          }
        </select>
      </label>
    </ReasonDialog>
  }
}

type Form = ask | decline

// A request for an order, if there's one, and what the viewer can do about orders.
pub view Orders(custody: Custody, seen: Seen<Snapshot>) {
  var open_form: Form? = none

  <div class="row buttons">
    if custody.may_hand_off and custody.request is none {
      <button on.click={@open_form = :ask}><Icon name={icons.hand}/>"Ask the architect"</button>
    }
    if custody.may_order {
      <OrderButton custody={custody} seen={seen}/>
      if custody.request is not none {
        <button on.click={@open_form = :decline}>"Decline the request"</button>
      }
    }
  </div>
  if @open_form is some(:ask) {
    <ReasonDialog
      title="Ask the architect for an order"
      label="Where should it go, and why?"
      action="Ask"
      on.decide={await Server.requests.ask(seen, value)}
      on.close={@open_form = none}
    />
  }
  if @open_form is some(:decline) {
    <ReasonDialog
      title="Leave it with {custody.owner_name}?"
      action="Decline"
      on.decide={await Server.requests.decline(seen, value)}
      on.close={@open_form = none}
    />
  }
}
