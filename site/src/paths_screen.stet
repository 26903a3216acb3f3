// The signal paths. Everyone can read them, and an architect can change them.
import icons { Icon }
import ../../src/account
import ../../src/paths { ListedPath }
import ../../src/teams { Team }
import ./component_list { ComponentEditor, ComponentList }
import ./forms { RemoveButton }
import ./layout { Shell }
import ./name_dialogs { AddDialog, RenameDialog }

view PathsScreen() at "/paths" in Shell {
  live me = await Server.account.me()
  live all_paths = await Server.paths.list()
  live all_teams = await Server.teams.list()
  var is_adding = false

  <title>"Signal paths"</title>
  <header>
    <hgroup>
      <h1>"Signal paths"</h1>
      <p>
        "The components in the order that the signal passes through them. Open faults follow any change at once."
      </p>
    </hgroup>
    if @me.is_architect {
      <button class="primary" on.click={@is_adding = true}>
        <Icon name={icons.plus}/>"Add a path"
      </button>
    }
  </header>
  if @all_paths.is_empty() { <p class="empty">"No signal path has been listed yet."</p> }
  <div class="cards roomy">
    for path in @all_paths {
      <PathCard path={path} all_teams={@all_teams} may_edit={@me.is_architect}/>
    }
  </div>
  if @is_adding {
    <AddDialog
      title="New signal path"
      placeholder="Downlink"
      on.add={_ = await Server.paths.add(value)}
      on.close={@is_adding = false}
    />
  }
}

view PathCard(path: ListedPath, all_teams: [Team], may_edit: Bool) {
  <article class="card stack path">
    <header class="row">
      <h2>{path.name}</h2>
      if may_edit { <PathButtons path={path}/> }
    </header>
    if path.components.is_empty() { <p class="muted">"This path has no components yet."</p> }
    if may_edit {
      <ComponentEditor path={path} all_teams={all_teams}/>
    } else {
      <ComponentList path={path}/>
    }
  </article>
}

view PathButtons(path: ListedPath) {
  var is_renaming = false

  <div class="end">
    <button class="ghost icon small" aria-label="Rename {path.name}" on.click={@is_renaming = true}>
      <Icon name={icons.pencil}/>
    </button>
    <RemoveButton name={path.name} on.confirm={await Server.paths.remove(path.id)}/>
  </div>
  if @is_renaming {
    <RenameDialog
      title="Rename the path"
      id={path.id}
      name={path.name}
      on.rename={await Server.paths.rename(path.id, value)}
      on.close={@is_renaming = false}
    />
  }
}
