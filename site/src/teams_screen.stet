// The engineering teams, and who is on each.
import avatar { Avatar }
import icons { Icon }
import ../../src/account
import ../../src/teams { Team, TeamProfile }
import ./forms { RemoveButton }
import ./layout { Shell }
import ./merge_dialog { MergeDialog }
import ./name_dialogs { AddDialog, RenameDialog }

view TeamsScreen() at "/teams" in Shell {
  live me = await Server.account.me()
  live profiles = await Server.teams.profiles()
  live all_teams = @profiles.map(profile => profile.team)
  var is_adding = false

  <title>"Teams"</title>
  <header>
    <hgroup><h1>"Teams"</h1><p>"Who owns what, and where the faults are now."</p></hgroup>
    if @me.is_architect {
      <button class="primary" on.click={@is_adding = true}>
        <Icon name={icons.plus}/>"Add a team"
      </button>
    }
  </header>
  if @profiles.is_empty() { <p class="empty">"There are no teams yet."</p> }
  <div class="cards">
    for profile in @profiles key profile.team.id {
      <TeamCard profile={profile} all_teams={@all_teams} may_edit={@me.is_architect}/>
    }
  </div>
  if @is_adding {
    <AddDialog
      title="New team"
      placeholder="Baseband"
      on.add={_ = await Server.teams.add(value)}
      on.close={@is_adding = false}
    />
  }
}

view TeamCard(profile: TeamProfile, all_teams: [Team], may_edit: Bool) {
  <article class="card stack team">
    <header class="row">
      <h2>{profile.team.name}</h2>
      if may_edit { <TeamButtons team={profile.team} all_teams={all_teams}/> }
    </header>
    <dl class="figures">
      <div><dt>"Owns now"</dt><dd>"{profile.owned}"</dd></div>
      <div><dt>"Suspect in"</dt><dd>"{profile.suspected}"</dd></div>
      <div><dt>"Cause of"</dt><dd>"{profile.caused}"</dd></div>
    </dl>
    <h3 class="eyebrow">"People"</h3>
    if profile.members.is_empty() { <p class="muted">"Nobody is on this team yet."</p> }
    <ul class="chips members">
      for i, name in profile.members key i {
        <li><Avatar name={name}/><span class="name">{name}</span></li>
      }
    </ul>
    <h3 class="eyebrow">"Components"</h3>
    <p class="owned">
      if profile.components.is_empty() {
        <span class="muted">"None yet."</span>
      } else {
        {profile.components.join(" · ")}
      }
    </p>
    if not profile.taken_in.is_empty() {
      <h3 class="eyebrow">"Has taken in"</h3>
      <p class="taken-in">{profile.taken_in.join(" · ")}</p>
    }
  </article>
}

view TeamButtons(team: Team, all_teams: [Team]) {
  var is_renaming = false
  var is_merging = false

  <div class="end">
    <button class="ghost icon small" aria-label="Rename {team.name}" on.click={@is_renaming = true}>
      <Icon name={icons.pencil}/>
    </button>
    if all_teams.size > 1 {
      <button
        class="ghost icon small"
        aria-label="Merge {team.name}"
        data-tip="Merge into another team"
        on.click={@is_merging = true}
      >
        <Icon name={icons.merge}/>
      </button>
    }
    <RemoveButton name={team.name} on.confirm={await Server.teams.remove(team.id)}/>
  </div>
  if @is_renaming {
    <RenameDialog
      title="Rename the team"
      id={team.id}
      name={team.name}
      on.rename={await Server.teams.rename(team.id, value)}
      on.close={@is_renaming = false}
    />
  }
  if @is_merging {
    <MergeDialog team={team} all_teams={all_teams} on.close={@is_merging = false}/>
  }
}
