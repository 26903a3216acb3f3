// The architects' list of accounts. For anyone else the query is refused.
import avatar { Avatar }
import icons { Icon }
import extra/data_table
import widgets/menus
import widgets/toasts
import ../../src/account
import ../../src/people { Person }
import ../../src/roles { Role }
import ../../src/teams { Team }
import ./forms { Field, FormButtons, FormDialog }
import ./layout { Shell }

view PeopleScreen() at "/people" in Shell {
  live everyone = await Server.people.list()
  live all_teams = await Server.teams.list()
  live me = await Server.account.me()
  live columns = [
    data_table.column("name", "Name", also_shows: ["email"]),
    data_table.column("role", "Role"),
    data_table.column("team", "Team", sortable: false, searchable: false),
    data_table.actions_column("Actions"),
  ]
  live table = data_table.table(@everyone, person => person.id, @columns, default_sort: "name")
  var is_inviting = false

  <title>"People"</title>
  <header>
    <hgroup>
      <h1>"People"</h1><p>"An engineer sees nothing until you put them on a team."</p>
    </hgroup>
    <button class="primary" on.click={@is_inviting = true}>
      <Icon name={icons.plus}/>"Invite someone"
    </button>
  </header>
  <data_table.DataTable table={@table} label="People">
    view cell(person, field) {
      match field {
        "name" => <NameCell person={person}/>
        "role" => "{person.role.title}"
        "team" => <TeamMenu person={person} all_teams={@all_teams}/>
        else => if person.may_change { <AccountMenu person={person} is_admin={@me.is_admin}/> }
      }
    }
  </data_table.DataTable>
  if @is_inviting {
    <InviteDialog all_teams={@all_teams} is_admin={@me.is_admin} on.close={@is_inviting = false}/>
  }
}

view NameCell(person: Person) {
  <div class="row">
    <Avatar name={person.name}/>
    <div class="two-lines">
      <strong>{person.name}</strong><small class="muted">{person.email}</small>
    </div>
    if person.is_invited { <span class="badge">"Invited"</span> }
    if person.is_disabled { <span class="badge danger">"Disabled"</span> }
  </div>
}

view TeamMenu(person: Person, all_teams: [Team]) {
  <menus.Menu aria-label="Team of {person.email}" class="small">
    view label() {
      if all_teams.first_where(team => person.team == team.id) is some(team) {
        {team.name}
      } else {
        <span class.warning={person.role is :engineer}>"No team"</span>
      }
      <Icon name={icons.chevron_down}/>
    }
    if person.is_disabled {
      <menus.MenuItem disabled>"Enable their account to pick a team"</menus.MenuItem>
    }
    for team in all_teams if not person.is_disabled {
      <menus.RadioItem
        checked={person.team == team.id}
        on.click={await Server.people.set_team(person.id, team.id)}
      >
        {team.name}
      </menus.RadioItem>
    }
    <menus.RadioItem
      checked={person.team is none}
      on.click={await Server.people.set_team(person.id, none)}
    >
      "No team"
    </menus.RadioItem>
  </menus.Menu>
}

view AccountMenu(person: Person, is_admin: Bool) {
  <menus.Menu aria-label="Account of {person.email}" class="ghost icon small">
    view label() { <Icon name={icons.ellipsis}/> }
    for role in Role.all.filter(it => is_admin and it != person.role) key role {
      <menus.MenuItem on.click={await Server.people.set_role(person.id, role)}>
        "Make {role.name}"
      </menus.MenuItem>
    }
    <menus.MenuItem on.click={await Server.people.set_disabled(person.id, not person.is_disabled)}>
      if person.is_disabled { "Enable" } else { "Disable" }
    </menus.MenuItem>
    if person.is_invited {
      <menus.MenuItem
        on.click={
          await Server.people.resend(person.id)
          toasts.show("A new link is on its way to {person.email}.", kind: :success)
        }
      >
        "Send the invitation again"
      </menus.MenuItem>
      <menus.MenuItem on.click={await Server.people.withdraw(person.id)}>
        "Withdraw the invitation"
      </menus.MenuItem>
    }
  </menus.Menu>
}

view InviteDialog(all_teams: [Team], is_admin: Bool, on.close) {
  <FormDialog title="New invitation" on.close={on.close()}>
    <form
      on.submit={
        await Server.people.invite(form)
        on.close()
      }
    >
      <Field label="Their name" name="name" required autocomplete="off" autofocus/>
      <Field label="Their email" name="email" type="email" required autocomplete="off"/>
      <label>
        "Their team"
        <select name="team">
          <option value="">"No team yet"</option>
          for team in all_teams { <option value={team.id}>{team.name}</option> }
        </select>
      </label>
      <label>
        "Their role"
        <select name="role">
          for role in Role.all.filter(it => is_admin or it is :engineer) key role {
            <option value={role}>{role.title}</option>
          }
        </select>
      </label>
      if is_admin {
        <p class="muted">"An admin can demote or disable any other admin, including you."</p>
      }
      <FormButtons action="Invite" on.cancel={on.close()}/>
    </form>
  </FormDialog>
}
