// Asks whether a move corrects a mistake or is a new route, after a drag or in the stretch's form.
import calls
import locale
import time { Date }
import ../rules/road { StretchId }
import ../state/names { junction_name, stretch_name }
import ../state/showing
import ../store
import ./editor
import ./form_parts { FormDialog }

pub type Reason = correction | new_route

// The date of the move that gave a stretch the route that's showing, which is what a correction
// changes. It's none if that's the stretch's first route.
pub fn shown_since(id: StretchId) -> Date? {
  store.book.records.road.move_in_force(id, showing.period.last_day())?.date
}

// The `since` of the change that an answer calls for.
pub fn since_for(reason: Reason?, from: Date?, shown: Date?) -> Date? {
  match reason else fail calls.invalid("Choose one of these.", field: "reason") {
    :correction => shown
    :new_route => from else fail calls.invalid("Enter the date.", field: "from")
  }
}

// Its fields are `reason` and `from`.
pub view MoveQuestion(shown: Date?) {
  var reason: Reason? = none

  <fieldset name="reason">
    <legend>"Why is it moving?"</legend>
    <label>
      <input type="radio" name="reason" value="correction" on.change={@reason = :correction}/>
      "It corrects a mistake"
    </label>
    <label>
      <input type="radio" name="reason" value="new_route" on.change={@reason = :new_route}/>
      "It's a new route"
    </label>
  </fieldset>
  if @reason == :new_route {
    <label>"First day of the new route" <input name="from" type="date"/></label>
    <p class="hint">"Loads that are dated before that day keep the old route."</p>
  } else if @reason == :correction {
    <p class="hint">
      if shown is some(date) {
        "This corrects its move of {locale.date(date)}, and reroutes the loads that took that route."
      } else {
        "Past loads are rerouted too, and their periods are worked out again."
      }
    </p>
  }
}

// The stretch has been dropped on `parent`, ahead of its branch `before`.
pub view MoveForm(id: StretchId, parent: StretchId?, before: StretchId?) {
  var shown = shown_since(id)

  fn save(reason: Reason?, from: Date?) {
    news = "Moved {stretch_name(id)}."
    editor.commit(:move_stretch(id, parent, before, since_for(reason, from, @shown)), news: news)
    if from is some(date) { showing.show_day(date) }
  }

  <FormDialog title="Move {stretch_name(id)}">
    <form on.submit={save(form)}>
      <p>"It will branch from {junction_name(parent)}."</p>
      <MoveQuestion shown={@shown}/>
      <footer>
        <button type="button" on.click={editor.close()}>"Cancel"</button>
        <button class="primary">"Move"</button>
      </footer>
    </form>
  </FormDialog>
}
