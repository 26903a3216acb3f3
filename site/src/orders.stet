// The architect's orders.
import calls { Seen }
import icons { Icon }
import ../../src/faults { Standing }
import ../../src/handoffs { Custody }
import ../../src/teams
import ./forms { ReasonDialog }

pub view OrderButton(custody: Custody, seen: Seen<Standing>) {
  live all_teams = Server.teams.list()
  var is_ordering = false
  var team = ""

  <button
    on.click={
      @team = ""
      @is_ordering = true
    }
  >
    <Icon name={icons.gavel}/>"Order a move"
  </button>
  if @is_ordering {
    <ReasonDialog
      title="Order this fault to another team"
      action="Give the order"
      on.decide={await Server.handoffs.order(seen, @team, value)}
      on.close={@is_ordering = false}
    >
      <label>
        "Send it to"
        <select value={edit @team} required>
          <option value="">"Choose a team"</option>
          for choice in (@all_teams else []) if choice.id != custody.owner {
            <option value={choice.id}>{choice.name}</option>
          }
        </select>
      </label>
    </ReasonDialog>
  }
}
