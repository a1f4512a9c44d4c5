// What has been billed to each payer by any period, as late entries change the bills' splits. A
// period is given by its number, and a payer by their place in the book, or none for the owner.
import ./book { Book }
import ./period { Period }
import ./records { Cost, Load, Money, Payment }
import ./sharing { Split, counted_loads, split_among }

// A payer's share of a bill and their credit for paying it, or a change in those.
pub data Part { cost: Cost, share: Money, credit: Money }

pub fn Part.net(self) -> Money { @share - @credit }

// A bill's split from one period on, until a late load changes it.
data Version { since: Int, split: Split }

data History { cost: Cost, versions: List<Version> }

pub type Ledger { pub readonly book: Book, histories: List<History> }

pub fn Ledger.of(book: Book) -> Ledger {
  Ledger { book, histories: book.records.costs.map(cost => history_of(book, cost)) }
}

fn history_of(book: Book, cost: Cost) -> History {
  cycle = book.records.details.cycle
  haulers = book.records.haulers.map(it => it.id)
  counted = counted_loads(book, Period.around(cost.date, cycle), cost)
  var changes: List<Int> = [cost.billed_in(cycle)]
  for load in counted {
    number = load.billed_in(cycle)
    if number > changes[0] and not changes.has(number) { changes.push(number) }
  }

  versions = changes.map(since => Version {
    since,
    split: split_among(haulers, cost, counted.filter(it => it.billed_in(cycle) <= since)),
  })

  History { cost, versions }
}

// What the statements up to a period have billed to a payer, adjustments included.
fn Ledger.part_by(self, history: History, number: Int, payer: Size?) -> Part {
  cost = history.cost
  version = history.versions.filter(it => it.since <= number).max_by(it => it.since)
    else return Part { cost, share: 0, credit: 0 }
  share = if payer is some(at) {
    version.split.shares[at].amount
  } else {
    version.split.left_to_owner
  }

  has_paid = cost.paid_by == payer.map(at => @book.records.haulers[at].id)
  Part { cost, share, credit: if has_paid { cost.amount } else { 0 } }
}

// A hauler's balance at the end of a period.
pub fn Ledger.balance_by(self, number: Int, position: Size) -> Money {
  (hauler, cycle) = (@book.records.haulers[position].id, @book.records.details.cycle)
  payments =
    @book.records.payments.filter(it => it.hauler == hauler and it.billed_in(cycle) <= number)
  @histories.sum(it => @part_by(it, number, position).net()) + payments.sum(it => it.effect())
}

// The changes that a period makes to a payer's part of earlier periods' bills.
pub fn Ledger.adjustments(self, number: Int, payer: Size?) -> List<Part> {
  @histories
    .filter(it => Period.around(it.cost.date, @book.records.details.cycle).number < number)
    .map(it => @change_in(it, number, payer))
    .filter(it => it.share != 0 or it.credit != 0)
}

fn Ledger.change_in(self, history: History, number: Int, payer: Size?) -> Part {
  (was, now) = (@part_by(history, number - 1, payer), @part_by(history, number, payer))
  Part { cost: history.cost, share: now.share - was.share, credit: now.credit - was.credit }
}

// The payments and refunds that a period's statement lists.
pub fn Ledger.payments(self, number: Int, position: Size) -> List<Payment> {
  (hauler, cycle) = (@book.records.haulers[position].id, @book.records.details.cycle)
  @book.records.payments.filter(it => it.hauler == hauler and it.billed_in(cycle) == number)
}

pub fn Ledger.late_loads(self, number: Int, position: Size) -> List<Load> {
  (hauler, cycle) = (@book.records.haulers[position].id, @book.records.details.cycle)
  @book.records.loads.filter(
    it => it.late_after is not none and it.hauler == hauler and it.billed_in(cycle) == number
  )
}
