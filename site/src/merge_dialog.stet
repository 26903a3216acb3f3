// Merging a team into another.
import calls
import ../../src/merging { Holdings }
import ../../src/teams { Team }
import ./forms { ReasonDialog }

pub view MergeDialog(team: Team, all_teams: [Team], on.close) {
  live moving = Server.merging.preview(team.id)

  if @moving is some(moving) {
    <MergeForm team={team} all_teams={all_teams} moving={moving} on.close={on.close()}/>
  }
}

view MergeForm(team: Team, all_teams: [Team], moving: Holdings, on.close) {
  live decision = calls.deciding_on(moving)
  var into = ""

  <ReasonDialog
    title="Merge {team.name} into another team"
    action="Merge them"
    on.decide={await Server.merging.merge(@decision.seen, @into, value)}
    on.close={on.close()}
  >
    <label>
      "Merge it into"
      <select value={edit @into} required>
        <option value="">"Choose a team"</option>
        for choice in all_teams if choice.id != team.id {
          <option value={choice.id}>{choice.name}</option>
        }
      </select>
    </label>
    <p class="alert warning moving">"{in_words(moving)} This can't be undone."</p>
  </ReasonDialog>
}

fn in_words(moving: Holdings) -> Text {
  if moving.people + moving.components + moving.open_faults == 0 { return "Nothing will move." }
  people = moving.people.with_noun("person", "people")
  components = moving.components.with_noun("component", "components")
  open_faults = moving.open_faults.with_noun("open fault", "open faults")
  "{people}, {components} and {open_faults} will move."
}
