// Which form is open. There's one at a time, in a dialog, and any screen can open one.
import calls
import widgets/toasts
import ../rules/book { Book }
import ../rules/changes { Change }
import ../rules/meanwhile { changed_since }
import ../rules/records { Cost, Details, Hauler, HaulerId, Load, LoadId, Payment }
import ../rules/road { Stretch, StretchId }
import ../state/calendar
import ../state/showing
import ../store
import ./cost_form { CostForm }
import ./details_form { DetailsForm }
import ./hauler_form { HaulerForm }
import ./import_form { ImportForm }
import ./load_form { LoadForm }
import ./move_form { MoveForm }
import ./open_copy { OpenCopy }
import ./payment_form { PaymentForm }
import ./refusals { explain }
import ./stretch_form { StretchForm }

pub type Subject =
  | stretch(Stretch)
  | move(id: StretchId, parent: StretchId?, before: StretchId?)
  | hauler(Hauler)
  | details(Details?)
  | cost(saved: Cost?, place: StretchId)
  | load(id: LoadId, model: Load?)
  | payment(saved: Payment?, payer: HaulerId)
  | tickets
  | saved_copy

var subject: Subject? = none

// The book as it was when the form opened.
var seen = store.book

pub fn open(it: Subject) {
  calendar.update_today()
  (@subject, @seen) = (it, store.book)
}

pub fn close() { @subject = none }

pub fn add_stretch(parent: StretchId?) {
  open(:stretch(Stretch { id: StretchId(store.fresh_id()), name: "", parent }))
}

pub fn add_hauler() {
  open(:hauler(Hauler { id: HaulerId(store.fresh_id()), name: "" }))
}

pub fn add_cost(place: StretchId? = none) {
  first = showing.road.stretches.first()
    else return toasts.show("A cost belongs to a stretch, so first add one under Road.")
  open(:cost(none, place else first.id))
}

pub fn edit_cost(cost: Cost) { open(:cost(cost, cost.stretch)) }

pub fn add_load(after: Load? = none) {
  if store.haulers.is_empty() or showing.sites.is_empty() {
    return toasts.show("A load needs a hauler and a cutting site, so first add those under Road.")
  }

  open(:load(LoadId(store.fresh_id()), after))
}

pub fn edit_load(id: LoadId) {
  open(:load(id, store.book.records.loads.first_where(it => it.id == id) else return))
}

// Makes a form's change and closes it. If the book refuses, the form stays open and says why.
pub fn commit(change: Change, news: Str? = none) {
  store.make(change, @seen, news: news) catch refusal {
    fail calls.invalid(explain(refusal, change))
  }

  close()
}

// Makes a change that has no form, and either reports it or says why it was refused. Returns
// whether it was made.
pub fn make_at_once(change: Change, before: Book, news: Str) -> ignorable Bool {
  store.make(change, before, news: news) catch refusal {
    toasts.show(explain(refusal, change), kind: :error)
    return false
  }

  true
}

// Fails as `commit` would, but changes nothing.
pub fn check(change: Change) {
  _ = changed_since(@seen, store.book, change) catch refusal {
    fail calls.invalid(explain(refusal, change))
  }
}

pub view Editor() {
  match @subject {
    some(:stretch(stretch)) => <StretchForm key={stretch.id} stretch={stretch}/>
    some(:move(id, parent, before)) => <MoveForm key={id} id={id} parent={parent} before={before}/>
    some(:hauler(hauler)) => <HaulerForm hauler={hauler}/>
    some(:details(details)) => <DetailsForm details={details}/>
    some(:cost(saved, place)) => <CostForm key={saved?.id} saved={saved} place={place}/>
    some(:load(id, model)) => <LoadForm key={id} id={id} model={model}/>
    some(:payment(saved, payer)) => <PaymentForm key={saved?.id} saved={saved} payer={payer}/>
    some(:tickets) => <ImportForm/>
    some(:saved_copy) => <OpenCopy/>
    none => {}
  }
}
