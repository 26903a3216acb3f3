// Adding and renaming something that's known just by its name, as a team or a signal path is.
import calls { Edit }
import editing { Draft }
import ../../src/model/texts { Name }
import ./forms { Field, FormButtons, FormDialog }

pub view AddDialog(title: Str, placeholder: Str, on.add: Name, on.close) {
  fn add(name: Name) {
    await on.add(name)
    on.close()
  }

  <FormDialog title={title} on.close={on.close()}>
    <form on.submit={await add(form)}>
      <Field label="Name" name="name" placeholder={placeholder} required autofocus/>
      <FormButtons action="Add" on.cancel={on.close()}/>
    </form>
  </FormDialog>
}

pub view RenameDialog(title: Str, id: Str, name: Name, on.rename: Edit<Name>, on.close) {
  var draft = Draft.of(name)

  <FormDialog title={title} on.close={on.close()}>
    <form
      edits={edit @draft}
      key={id}
      on.submit={
        await on.rename(form)
        on.close()
      }
    >
      <Field label="Name" value={edit @draft} required autofocus/>
      <FormButtons action="Save" on.cancel={on.close()}/>
    </form>
  </FormDialog>
}
