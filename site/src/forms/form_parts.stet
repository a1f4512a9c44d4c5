// What the forms have in common.
import widgets/dialog
import ../rules/changes { Change }
import ../rules/period { Period }
import ../store
import ./editor

pub type Name = Text where not it.is_blank(), "This can't be blank."

pub const one_file_only = "Drop one file at a time."

// A click outside doesn't close it, so a slip of the mouse can't lose what was typed.
pub view FormDialog(title: Str, children: view()) {
  <dialog.AlertDialog
    class="form-dialog"
    role="dialog"
    aria-label={title}
    on.close={editor.close()}
  >
    <h2>{title}</h2>
    children()
  </dialog.AlertDialog>
}

// Says whether a saved entry can still be changed. `number` is that of the period that bills it.
pub view BilledNotice(number: Int, is_late: Bool) {
  period = Period { cycle: store.details.cycle, number }.title()

  if number < store.book.records.first_open() {
    <p class="alert warning billed">
      "This can't be changed or deleted, since {period} has billed it and been closed. You can reopen that under Statements."
    </p>
  } else if is_late {
    <p class="alert billed">"This is late, and can be changed until {period} is closed."</p>
  }
}

// `removal` is what Delete does. A record that `is_new` has no such button.
pub view Buttons(is_new: Bool, removal: Change, name: Str, children: view()) {
  var problem: Text? = none

  fn delete(change: Change) {
    editor.commit(change, news: "Deleted {name}.") catch refusal { @problem = refusal.message }
  }

  if @problem is some(message) { <p class="alert danger" role="alert">{message}</p> }
  <footer>
    if not is_new {
      <button type="button" class="ghost delete" on.click={delete(removal)}>"Delete"</button>
    }
    <button type="button" on.click={editor.close()}>"Cancel"</button>
    <button class="primary">"Save"</button>
    children()
  </footer>
}
