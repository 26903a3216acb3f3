// A path's components, to read or to edit.
import editing { Draft }
import icons { Icon }
import extra/sortable { Sortable }
import ../../src/paths { ComponentDetails, ListedComponent, ListedPath }
import ../../src/teams { Team }
import ./forms { Field, FormButtons, FormDialog, RemoveButton }

pub view ComponentList(path: ListedPath) {
  <ol class="list components">
    for component in path.components { <li><ComponentText component={component}/></li> }
  </ol>
}

view ComponentText(component: ListedComponent) {
  <div class="component">
    <strong>{component.details.name}</strong>
    <span class="muted">{component.team_name}</span>
  </div>
}

pub view ComponentEditor(path: ListedPath, all_teams: [Team]) {
  // A row stays where it was dropped while the move is being saved.
  live shown = if Server.paths.move_component.pending_for(path.id) is some(move) {
    moved(path.components, move.id, move.before)
  } else {
    copy path.components
  }

  <Sortable
    class="components"
    items={@shown}
    id={component => component.id}
    name={component => component.details.name}
    label="Components of {path.name}"
    by_handle_only={true}
    on.move={Server.paths.move_component(path.id, value.id, value.before)}
  >
    view row(component) {
      <EditableRow path_id={path.id} component={component} all_teams={all_teams}/>
    }
  </Sortable>
  if all_teams.is_empty() {
    <p>"Every component has an owner, so " <a href="/teams">"add the teams"</a> " first."</p>
  } else {
    <NewComponentForm path={path} all_teams={all_teams}/>
  }
}

fn moved(components: [ListedComponent], id: Str, before: Text?) -> List<ListedComponent> {
  others = components.filter(it => it.id != id)
  at = others.find_where(it => before == it.id) else others.size
  others[..at] + components.filter(it => it.id == id) + others[at..]
}

view EditableRow(path_id: Str, component: ListedComponent, all_teams: [Team]) {
  live name = component.details.name
  var is_editing = false

  <ComponentText component={component}/>
  <button class="ghost icon small" aria-label="Edit {@name}" on.click={@is_editing = true}>
    <Icon name={icons.pencil}/>
  </button>
  <RemoveButton
    name={@name}
    on.confirm={await Server.paths.remove_component(path_id, component.id)}
  />
  if @is_editing {
    <ComponentDialog
      path_id={path_id}
      component={component}
      all_teams={all_teams}
      on.close={@is_editing = false}
    />
  }
}

view NewComponentForm(path: ListedPath, all_teams: [Team]) {
  <form
    class="row new-component"
    on.submit={
      _ = await Server.paths.add_component(path.id, form)
      form.reset()
    }
  >
    <div>
      <input
        name="name"
        aria-label="Next component of {path.name}"
        placeholder="Next component"
        required
      />
    </div>
    <div>
      <select name="team" aria-label="Owner of the next component of {path.name}" required>
        <option value="">"Owned by…"</option>
        for team in all_teams { <option value={team.id}>{team.name}</option> }
      </select>
    </div>
    <button aria-label="Add to {path.name}">"Add"</button>
  </form>
}

view ComponentDialog(path_id: Str, component: ListedComponent, all_teams: [Team], on.close) {
  var draft = Draft.of(component.details)

  <FormDialog title="Edit the component" on.close={on.close()}>
    <form
      edits={edit @draft}
      key={component.id}
      on.submit={
        await Server.paths.change_component(path_id, component.id, form)
        on.close()
      }
    >
      <Field label="Name" value={edit @draft.name} required autofocus/>
      <label>
        "Owned by"
        <select value={edit @draft.team}>
          for team in all_teams { <option value={team.id}>{team.name}</option> }
        </select>
      </label>
      <FormButtons action="Save" on.cancel={on.close()}/>
    </form>
  </FormDialog>
}
