// The signal paths. Everyone can read them, and an architect can change them.
import editing { Draft }
import icons { Icon }
import ../../src/account
import ../../src/paths { ListedPath }
import ../../src/teams { Team }
import ./component_list { ComponentEditor, ComponentList }
import ./forms { Field, FormButtons, FormDialog, RemoveButton }
import ./layout { Shell }

view PathsScreen() at "/paths" in Shell {
  live me = await Server.account.me()
  live all_paths = await Server.paths.list()
  live all_teams = await Server.teams.list()
  var is_adding = false

  <title>"Signal paths"</title>
  <header>
    <hgroup>
      <h1>"Signal paths"</h1>
      <p>
        "The components in the order that the signal passes through them. Open faults follow any change at once."
      </p>
    </hgroup>
    if @me.is_architect {
      <button class="primary" on.click={@is_adding = true}>
        <Icon name={icons.plus}/>"Add a path"
      </button>
    }
  </header>
  if @all_paths.is_empty() { <p class="empty">"No signal path has been listed yet."</p> }
  <div class="cards roomy">
    for path in @all_paths {
      <PathCard path={path} all_teams={@all_teams} may_edit={@me.is_architect}/>
    }
  </div>
  if @is_adding { <NewPathDialog on.close={@is_adding = false}/> }
}

view PathCard(path: ListedPath, all_teams: [Team], may_edit: Bool) {
  <article class="card stack path">
    <header class="row">
      <h2>{path.name}</h2>
      if may_edit { <PathButtons path={path}/> }
    </header>
    if path.components.is_empty() { <p class="muted">"This path has no components yet."</p> }
    if may_edit {
      <ComponentEditor path={path} all_teams={all_teams}/>
    } else {
      <ComponentList path={path}/>
    }
  </article>
}

view PathButtons(path: ListedPath) {
  var is_renaming = false

  <div class="end">
    <button class="ghost icon small" aria-label="Rename {path.name}" on.click={@is_renaming = true}>
      <Icon name={icons.pencil}/>
    </button>
    <RemoveButton name={path.name} on.confirm={await Server.paths.remove(path.id)}/>
  </div>
  if @is_renaming {
    <RenameDialog path={path} on.close={@is_renaming = false}/>
  }
}

view NewPathDialog(on.close) {
  <FormDialog title="New signal path" on.close={on.close()}>
    <form
      on.submit={
        _ = await Server.paths.add(form)
        on.close()
      }
    >
      <Field label="Name" name="name" placeholder="Downlink" required autofocus/>
      <FormButtons action="Add" on.cancel={on.close()}/>
    </form>
  </FormDialog>
}

view RenameDialog(path: ListedPath, on.close) {
  var draft = Draft.of(path.name)

  <FormDialog title="Rename the path" on.close={on.close()}>
    <form
      edits={edit @draft}
      key={path.id}
      on.submit={
        await Server.paths.rename(path.id, form)
        on.close()
      }
    >
      <Field label="Name" value={edit @draft} required autofocus/>
      <FormButtons action="Save" on.cancel={on.close()}/>
    </form>
  </FormDialog>
}
