// Undo and Redo, and the notices that offer Undo.
import extra/undo
import widgets/toasts
import ../rules/book { Book }
import ./saving

const most_steps = 50

var steps = undo.History<Book>.new(max_steps: most_steps)

pub live can_undo = @steps.can_undo()
pub live can_redo = @steps.can_redo()

// Adds a step for the change that was just made to `before`, unless it changed nothing or another
// tab has overtaken this one. Any `news` is shown in a notice, which offers to undo just that step.
pub fn add_step(take before: Book, news: Str?) {
  offer_undo.stop()
  is_step = before != saving.book and not saving.is_overtaken
  if is_step { @steps.record(before) }

  text = news else return
  if is_step { offer_undo(text) } else { toasts.show(text) }
}

pub fn undo_change() {
  saving.catch_up()
  var restored = copy saving.book
  if @steps.undo(edit restored) { restore(restored) }
}

pub fn redo_change() {
  saving.catch_up()
  var restored = copy saving.book
  if @steps.redo(edit restored) { restore(restored) }
}

fn restore(restored: Book) {
  offer_undo.stop()
  _ = saving.save(_ => restored)
}

pub fn forget() {
  offer_undo.stop()
  @steps.clear()
}

// Reports the change that was just made. Any later change stops this, so its button can't undo
// something else.
action offer_undo(news: Text) {
  restart if running

  if await toasts.show_with_button(news, "Undo") { undo_change() }
}
