import time { Date }
import widgets/toasts
import ../rules/records { HaulerId, Load, LoadId, Weight }
import ../rules/road { StretchId }
import ../state/names { hauler_name }
import ../state/showing
import ../store
import ../words { tonnes }
import ./editor
import ./form_parts { BilledNotice, Buttons, FormDialog }
import ./questions { confirmed }

// `model` is the load that's being edited, or for a new one, the load that was entered before it.
// A new load takes only that one's date, hauler and site.
pub view LoadForm(id: LoadId, model: Load?) {
  live saved = if model?.id == id { model } else { none }

  fn save(
    hauler: HaulerId,
    start: StretchId,
    date: Date,
    ticket: Text,
    timber: Weight,
    gross: Weight,
    again: Bool = false,
  ) {
    load = Load { id, date, hauler, start, timber, gross, ticket: ticket.trim() }
    editor.commit(await confirmed(:put_loads([load])) else return)
    showing.show_day(date)
    if again {
      toasts.show("Added {tonnes(timber)} for {hauler_name(hauler)}.", kind: :success)
      editor.add_load(after: load)
    }
  }

  <FormDialog title={if @saved is none { "Add a load" } else { "Edit the load" }}>
    <form on.submit={await save(form)}>
      if @saved is some(it) {
        <BilledNotice
          number={it.billed_in(store.details.cycle)}
          is_late={it.late_after is not none}
        />
      }
      <div class="pair">
        <label>
          "Hauler"
          <select name="hauler" value={model?.hauler else store.haulers.first()?.id}>
            for hauler in store.haulers { <option value="{hauler.id}">{hauler.name}</option> }
          </select>
        </label>
        <label>
          "From"
          <select name="start" value={model?.start else showing.sites.first()?.id}>
            for site in showing.sites { <option value="{site.id}">{site.site else ""}</option> }
          </select>
        </label>
        <label>
          "Date" <input name="date" type="date" value={model?.date else showing.usual_date}/>
        </label>
        <label>
          "Ticket (optional)" <input name="ticket" value={@saved?.ticket else ""} autofocus/>
        </label>
        <label>
          "Timber (t)" <input name="timber" inputmode="decimal" value={@saved?.timber}/>
        </label>
        <label>
          "Loaded truck (t)" <input name="gross" inputmode="decimal" value={@saved?.gross}/>
        </label>
      </div>
      <p class="hint">
        "Wear goes by the timber. The loaded truck's weight says whether it needs a bridge upgrade."
      </p>
      <Buttons is_new={@saved is none} removal={:remove_loads([id])} name="the load">
        if @saved is none {
          <button name="again" value="true">"Save and add another"</button>
        }
      </Buttons>
    </form>
  </FormDialog>
}
