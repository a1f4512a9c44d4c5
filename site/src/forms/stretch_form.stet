import ../rules/road { Stretch, StretchId }
import ../store
import ./editor
import ./form_parts { Buttons, FormDialog, Name }

pub view StretchForm(stretch: Stretch) {
  live is_new = store.road.find(stretch.id) is none
  live own_branches = store.road.beyond(stretch.id)

  fn save(name: Name, parent: StretchId?, site: Text) {
    site_name = if site.is_blank() { none } else { some(site.trim()) }
    editor.commit(:put_stretch(Stretch {
      id: stretch.id,
      name: name.trim(),
      parent,
      site: site_name,
    }, none))

    store.select(stretch.id)
  }

  <FormDialog title={if @is_new { "Add a stretch" } else { "Edit the stretch" }}>
    <form on.submit={save(form)}>
      <label>"Name" <input name="name" value={stretch.name} autofocus/></label>
      <label>
        "Branches from"
        <select name="parent" value={stretch.parent}>
          <option value="">{store.details.mill}</option>
          for other in store.road.stretches if not @own_branches.has(other.id) {
            <option value="{other.id}">{other.name}</option>
          }
        </select>
      </label>
      <label>"Cutting site" <input name="site" value={stretch.site else ""}/></label>
      <p class="hint">
        "If timber is loaded at its far end, name the place. Otherwise leave this blank."
      </p>
      <Buttons is_new={@is_new} removal={:remove_stretch(stretch.id)} name={stretch.name}/>
    </form>
  </FormDialog>
}
