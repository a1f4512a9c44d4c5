// What's asked before an entry is saved: whether it's a repeat, and whether it's meant to be late.
import locale
import widgets/dialog
import ../rules/changes { Change }
import ../rules/late { late_arrivals, marked }
import ../rules/period { Period }
import ../rules/records { Cost, Payment }
import ../rules/repeats { bills_to_query, payments_to_query }
import ../state/names { hauler_name, stretch_name }
import ../state/saving
import ../store
import ../words { dollars, load_count }
import ./editor

data Question { title: Text, detail: Text, accept: Text }

// Returns the change with its late entries marked, or none if the person goes back. It asks again
// if another tab changes the facts meanwhile. A change that would be refused fails instead.
pub fn confirmed(entered: Change) -> Change? {
  var answered = List<Question>()
  loop {
    saving.catch_up()
    change = marked(store.book.records, entered)
    questions = [about_repeats(change), about_lateness(change)].filter_map(it => it)
    question = questions.first_where(it => not answered.has(it)) else return change
    editor.check(change)
    is_wanted = await dialog.confirm(
      question.title,
      detail: question.detail,
      accept: question.accept,
      decline: "Go back",
    )

    if not is_wanted { return none }
    answered.push(question)
  }
}

fn about_repeats(change: Change) -> Question? {
  records = store.book.records
  (noun, others) = match change {
    :put_cost(cost) => ("bill", bills_to_query(records.costs, cost).map(it => describe_bill(it)))
    :put_payment(payment, _) => (
      payment.direction.name,
      payments_to_query(records.payments, payment).map(it => describe_payment(it)),
    )
    else => return none
  }

  if others.is_empty() { return none }
  Question {
    title: "Is this {noun} already entered?",
    detail: others.join(" "),
    accept: "Save anyway",
  }
}

fn describe_payment(other: Payment) -> Text {
  way = if other.direction is :refund { "to" } else { "from" }
  reference = if other.reference.is_empty() {
    "no reference"
  } else {
    "reference {other.reference}"
  }

  "A {other.direction.name} of {dollars(other.amount)} {way} {hauler_name(other.hauler)} is already entered on {locale.date(other.date)}, with {reference}."
}

fn describe_bill(other: Cost) -> Text {
  payer = other.paid_by.map(id => hauler_name(id)) else store.details.owner
  number = if other.invoice.is_blank() { "no invoice number" } else { "invoice {other.invoice}" }
  "“{other.work}” on {stretch_name(other.stretch)} is already entered for {dollars(other.amount)} on {locale.date(other.date)}, paid by {payer}, with {number}."
}

fn about_lateness(change: Change) -> Question? {
  records = store.book.records
  arrivals = late_arrivals(records, change)
  if arrivals.is_empty() { return none }
  periods = Set.of(arrivals.sorted_by(it => it.number).map(it => it.title())).keys()
  carrier = Period { cycle: records.details.cycle, number: records.first_open() }.title()
  (subject, outcome) = match change {
    :put_cost(_) => ("this bill", "adjust for it")
    :put_payment(it, _) => ("this {it.direction.name}", "list it")
    else => (
      load_count(arrivals.size),
      if arrivals.size == 1 { "adjust for it" } else { "adjust for them" },
    )
  }

  closed = if periods.size == 1 { "is closed, and keeps its" } else { "are closed, and keep their" }
  Question {
    title: "Save {subject} as late?",
    detail: "{locale.list(periods)} {closed} figures. The statements for {carrier} will {outcome}.",
    accept: "Save as late",
  }
}
