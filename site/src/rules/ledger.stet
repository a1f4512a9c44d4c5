// What has been billed to each payer by any period, as late entries change how installments are
// split. A period is given by its number, and a payer by their place in the book, or none for the
// owner.
import time { Date }
import ./billed { credit_by, net_by, owed_by, payments_in, share_by, split_by, weights_by }
import ./book { Book }
import ./records { Installment, Load, Money, Payment }
import ./sharing { Split, counted_loads, split_among }

// A payer's share of an installment and their credit for paying it, or a change in those. Their
// whole share is now for `weight` out of `total_weight`.
pub data Part {
  installment: Installment,
  share: Money,
  credit: Money,
  weight: Int,
  total_weight: Int,
}

pub fn Part.net(self) -> Money { @share - @credit }

// An installment's split from one period on, until a late load changes it.
data Version { since: Int, split: Split }

data History { installment: Installment, versions: List<Version> }

pub type Ledger { pub readonly book: Book, histories: List<History> }
  claim @histories.map(it => it.installment) == @book.records.every_installment()
  claim every it in @histories { is_whole(@book, it) }

// A history begins when its installment is first billed, and has a version for each later change.
spec fn is_whole(book: Book, history: History) -> Bool {
  (installment, cycle) = (history.installment, book.records.details.cycle)
  (any it in history.versions { it.since == installment.billed_in() })
    and (every it in history.versions {
      it.since >= installment.billed_in() and it.split == split_by(book, installment, it.since)
    })
    and every load in counted_loads(book, installment) {
      load.billed_in(cycle) <= installment.billed_in()
        or any it in history.versions { it.since == load.billed_in(cycle) }
    }
}

pub fn Ledger.of(book: Book) -> Ledger {
  claim result.book == book

  last_load = book.records.loads.map(it => it.date).max()
  Ledger { book, histories: book.records.installments().map(it => history_of(book, it, last_load)) }
}

// Most installments of a long spread are still to come, and have no loads to look through.
fn counted_for(book: Book, installment: Installment, last_load: Date?) -> List<Load> {
  proved require is_after_loads(book, last_load)
  claim result == counted_loads(book, installment)

  day = last_load else return []
  if day < installment.period.first_day() { return [] }
  counted_loads(book, installment)
}

spec fn is_after_loads(book: Book, last_load: Date?) -> Bool {
  every load in book.records.loads { last_load is some(day) and load.date <= day }
}

fn history_of(book: Book, installment: Installment, last_load: Date?) -> History {
  proved require is_after_loads(book, last_load)
  claim result.installment == installment and is_whole(book, result)

  cycle = book.records.details.cycle
  haulers = book.records.haulers.map(it => it.id)
  counted = counted_for(book, installment, last_load)
  var changes: List<Int> = [installment.billed_in()]
  for at, load in counted {
    invariant changes.size > 0 and changes[0] == installment.billed_in()
    invariant every it in changes { it >= changes[0] }
    invariant every it in counted[..at] {
      it.billed_in(cycle) <= changes[0] or changes.has(it.billed_in(cycle))
    }

    number = load.billed_in(cycle)
    if number > changes[0] and not changes.has(number) { changes.push(number) }
  }

  versions = changes.map(since => Version {
    since,
    split: split_among(haulers, installment, counted.filter(it => it.billed_in(cycle) <= since)),
  })

  History { installment, versions }
}

// What the statements up to a period have billed to a payer, adjustments included.
fn Ledger.part_by(self, history: History, number: Int, payer: Size?) -> Part {
  proved require is_whole(@book, history)
  claim result.installment == history.installment
  claim result.share.units == share_by(@book, history.installment, number, payer)
  claim result.credit.units == credit_by(@book, history.installment, number, payer)
  claim (result.weight, result.total_weight)
    == weights_by(@book, history.installment, number, payer)

  installment = history.installment
  version = history.versions.filter(it => it.since <= number).max_by(it => it.since)
    else return Part { installment, share: 0, credit: 0, weight: 0, total_weight: 0 }

  // No load has been billed since that version.
  proof filter_same(
    counted_loads(@book, installment),
    it => it.billed_in(@book.records.details.cycle) <= version.since,
    it => it.billed_in(@book.records.details.cycle) <= number,
  )

  (share, weight) = if payer is some(at) {
    (version.split.shares[at].amount, version.split.shares[at].weight)
  } else {
    (version.split.left_to_owner, 0)
  }

  credit: Money = if payer is some(at) {
    if installment.credited_to() == @book.records.haulers[at].id {
      installment.cost.amount
    } else {
      0
    }
  } else {
    installment.owners_outlay()
  }

  Part { installment, share, credit, weight, total_weight: version.split.total_weight() }
}

// A hauler's balance at the end of a period.
pub fn Ledger.balance_by(self, number: Int, position: Size) -> Money {
  require position < @book.records.haulers.size
  claim result.units == owed_by(@book, number, position)

  (hauler, cycle) = (@book.records.haulers[position].id, @book.records.details.cycle)
  payments =
    @book.records.payments.filter(it => it.hauler == hauler and it.billed_in(cycle) <= number)

  var billed: Money = 0
  for at, history in @histories {
    invariant billed.units
      == @book.records.every_installment()[..at].sum(it => net_by(@book, it, number, position))

    billed += @part_by(history, number, position).net()
  }

  billed + payments.sum(it => it.effect())
}

pub spec fn is_adjusted(book: Book, installment: Installment, number: Int, payer: Size?) -> Bool {
  installment.period.number < number
    and (share_by(book, installment, number, payer)
        != share_by(book, installment, number - 1, payer)
      or credit_by(book, installment, number, payer)
        != credit_by(book, installment, number - 1, payer))
}

// Whether a part is what should have been billed by now, less what already has been, and has the
// weights that are known by now.
pub spec fn is_change(book: Book, it: Part, number: Int, payer: Size?) -> Bool {
  it.share.units
      == share_by(book, it.installment, number, payer)
        - share_by(book, it.installment, number - 1, payer)
    and it.credit.units
      == credit_by(book, it.installment, number, payer)
        - credit_by(book, it.installment, number - 1, payer)
    and (it.weight, it.total_weight) == weights_by(book, it.installment, number, payer)
}

pub spec fn adjustment(book: Book, installment: Installment, number: Int, payer: Size?) -> Int {
  if installment.period.number >= number { return 0 }
  net_by(book, installment, number, payer) - net_by(book, installment, number - 1, payer)
}

// The changes that a period makes to a payer's part of earlier periods' installments.
pub fn Ledger.adjustments(self, number: Int, payer: Size?) -> List<Part> {
  // There's a line for each earlier installment whose share or credit changes, and for no other.
  claim result.map(it => it.installment)
    == @book.records.every_installment().filter(it => is_adjusted(@book, it, number, payer))
  claim every it in result { is_change(@book, it, number, payer) }
  claim result.sum(it => it.share.units - it.credit.units)
    == @book.records.every_installment().sum(it => adjustment(@book, it, number, payer))

  var parts = List<Part>()
  for at, history in @histories {
    spec done = @book.records.every_installment()[..at]

    invariant parts.map(it => it.installment)
      == done.filter(it => is_adjusted(@book, it, number, payer))
    invariant every it in parts { is_change(@book, it, number, payer) }
    invariant parts.sum(it => it.share.units - it.credit.units)
      == done.sum(it => adjustment(@book, it, number, payer))

    prove history.installment == @book.records.every_installment()[at]
    if history.installment.period.number >= number { continue }
    part = @change_in(history, number, payer)
    if part.share != 0 or part.credit != 0 { parts.push(part) }
  }

  parts
}

fn Ledger.change_in(self, history: History, number: Int, payer: Size?) -> Part {
  proved require is_whole(@book, history)
  claim result.installment == history.installment and is_change(@book, result, number, payer)

  (was, now) = (@part_by(history, number - 1, payer), @part_by(history, number, payer))
  Part { ..now, share: now.share - was.share, credit: now.credit - was.credit }
}

// The payments and refunds that a period's statement lists.
pub fn Ledger.payments(self, number: Int, position: Size) -> List<Payment> {
  require position < @book.records.haulers.size
  claim every it: Payment {
    result.has(it)
      == (@book.records.payments.has(it)
        and it.hauler == @book.records.haulers[position].id
        and it.billed_in(@book.records.details.cycle) == number)
  }

  claim result.sum(it => it.effect().units) == payments_in(@book, number, position)

  (hauler, cycle) = (@book.records.haulers[position].id, @book.records.details.cycle)
  @book.records.payments.filter(it => it.hauler == hauler and it.billed_in(cycle) == number)
}

pub fn Ledger.late_loads(self, number: Int, position: Size) -> List<Load> {
  (hauler, cycle) = (@book.records.haulers[position].id, @book.records.details.cycle)
  @book.records.loads.filter(
    it => it.late_after is not none and it.hauler == hauler and it.billed_in(cycle) == number
  )
}
