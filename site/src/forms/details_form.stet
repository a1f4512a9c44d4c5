// The road's names, its billing cycle and its days to pay. The same form starts a new road.
import ../rules/book { Book }
import ../rules/period { Cycle }
import ../rules/records { DaysToPay, Details, Records, usual_days_to_pay }
import ../store
import ./editor
import ./form_parts { FormDialog, Name }

// `details` is none for a new road.
pub view DetailsForm(details: Details?) {
  fn save(title: Name, mill: Name, owner: Name, cycle: Cycle, days_to_pay: DaysToPay) {
    entered = Details {
      title: title.trim(),
      mill: mill.trim(),
      owner: owner.trim(),
      cycle,
      days_to_pay,
    }

    if details is not none { return editor.commit(:set_details(entered)) }
    empty = Book.of(Records { details: entered }) catch _ { panic("an empty book can't disagree") }
    editor.close()
    store.start_over(empty, "Started {entered.title}.")
  }

  <FormDialog title={if details is none { "Start a new road" } else { "Road details" }}>
    <form on.submit={save(form)}>
      if details is none {
        <p class="alert warning">
          "This replaces {store.details.title}. To keep that, first save a copy from the menu."
        </p>
      }
      <label>
        "Name of the road" <input name="title" value={details?.title else ""} autofocus/>
      </label>
      <div class="pair">
        <label>"Mill" <input name="mill" value={details?.mill else ""}/></label>
        <label>"Owner" <input name="owner" value={details?.owner else ""}/></label>
      </div>
      <label>
        "Statements go out"
        <select name="cycle" value={details?.cycle else Cycle.quarterly}>
          for cycle in Cycle.all { <option value={cycle.name}>{cycle.label}</option> }
        </select>
      </label>
      if details is not none and store.book.records.closed_through is not none {
        <p class="hint">"This can't change while any period is closed."</p>
      } else if details is not none {
        <p class="hint">
          "Changing this works out past periods again, so they won't match statements that you've already sent."
        </p>
      }
      <label>
        "Days to pay"
        <input
          name="days_to_pay"
          inputmode="numeric"
          value={details?.days_to_pay else usual_days_to_pay}
        />
      </label>
      <p class="hint">
        "A statement is due this long after you close its period. Those that are already closed keep their dates."
      </p>
      <footer>
        <button type="button" on.click={editor.close()}>"Cancel"</button>
        <button class="primary">"Save"</button>
      </footer>
    </form>
  </FormDialog>
}
