// Which form is open. There's one at a time, in a dialog, and any screen can open one.
import calls
import ../rules/changes { Change }
import ../rules/road { Stretch, StretchId }
import ../store
import ./refusals { explain }
import ./stretch_form { StretchForm }

// A form for a new record is given a blank one, which already has its id.
pub type Subject = stretch(Stretch)

var subject: Subject? = none

pub fn open(it: Subject) { @subject = it }

pub fn close() { @subject = none }

pub fn add_stretch(parent: StretchId?) {
  open(:stretch(Stretch { id: StretchId(store.fresh_id()), name: "", parent }))
}

// Makes a form's change and closes it. If the book refuses, the form stays open and says why.
pub fn commit(change: Change) {
  store.make(change) catch problem { fail calls.invalid(explain(problem, change)) }
  close()
}

pub view Editor() {
  match @subject {
    some(:stretch(stretch)) => <StretchForm stretch={stretch}/>
    none => {}
  }
}
