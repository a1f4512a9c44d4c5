import ../rules/book { has_hauler }
import ../rules/records { Hauler }
import ../store
import ./editor
import ./form_parts { Buttons, FormDialog, Name }

pub view HaulerForm(hauler: Hauler) {
  live is_new = not has_hauler(store.book.records, hauler.id)

  fn save(name: Name) {
    editor.commit(:put_hauler(Hauler { id: hauler.id, name: name.trim() }))
  }

  <FormDialog title={if @is_new { "Add a hauler" } else { "Edit the hauler" }}>
    <form on.submit={save(form)}>
      <label>"Company" <input name="name" value={hauler.name} autofocus/></label>
      <Buttons is_new={@is_new} removal={:remove_hauler(hauler.id)} name={hauler.name}/>
    </form>
  </FormDialog>
}
