import time { Date }
import ../rules/road { Stretch, StretchId }
import ../state/showing
import ../store
import ./editor
import ./form_parts { Buttons, FormDialog, Name }
import ./move_form { MoveQuestion, Reason, shown_since, since_for }

pub view StretchForm(stretch: Stretch) {
  live is_new = showing.road.find(stretch.id) is none
  live own_branches = showing.road.beyond(stretch.id)
  var parent = stretch.parent
  var shown = shown_since(stretch.id)

  // Even a stretch that no load has crossed is asked about, since tickets can come weeks later.
  live is_asking = @parent != stretch.parent and not @is_new

  fn save(name: Name, site: Text, reason: Reason?, from: Date?) {
    since = if @is_asking { since_for(reason, from, @shown) } else { @shown }
    site_name = if site.is_blank() { none } else { some(site.trim()) }
    entered = Stretch { id: stretch.id, name: name.trim(), parent: @parent, site: site_name }
    editor.commit(:put_stretch(entered, since))
    if from is some(date) { showing.show_day(date) }
    showing.select(stretch.id)
  }

  <FormDialog title={if @is_new { "Add a stretch" } else { "Edit the stretch" }}>
    <form on.submit={save(form)}>
      <label>"Name" <input name="name" value={stretch.name} autofocus/></label>
      <label>
        "Branches from"
        <select value={edit @parent}>
          <option value="">{store.details.mill}</option>
          for other in showing.road.stretches if not @own_branches.has(other.id) {
            <option value="{other.id}">{other.name}</option>
          }
        </select>
      </label>
      if @is_asking { <MoveQuestion shown={@shown}/> }
      <label>"Cutting site" <input name="site" value={stretch.site else ""}/></label>
      <p class="hint">
        "If timber is loaded at its far end, name the place. Otherwise leave this blank."
      </p>
      <Buttons is_new={@is_new} removal={:remove_stretch(stretch.id)} name={stretch.name}/>
    </form>
  </FormDialog>
}
