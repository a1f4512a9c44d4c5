// What should have been billed by any period, in the plainest terms, for the claims about accounts.
// A period is given by its number, and a payer by their place in the book, or none for the owner.
import ./book { Book }
import ./filters { filter_twice }
import ./records { Installment }
import ./settlement { share_cents }
import ./sharing { Split, counted_loads, counts_toward, split_among }

// An installment's split by the usual rules, among the loads that a period's statements know of.
pub fn split_by(book: Book, installment: Installment, number: Int) -> Split {
  counted = counted_loads(book, installment)
  known = counted.filter(it => it.billed_in(book.records.details.cycle) <= number)
  split_among(book.records.haulers.map(it => it.id), installment, known)
}

// A payer's charge for an installment with all its adjustments up to a period, in cents.
pub spec fn share_by(book: Book, installment: Installment, number: Int, payer: Size?) -> Int {
  if number < installment.billed_in() { return 0 }
  share_cents(split_by(book, installment, number), payer)
}

// The weight that a payer's share then rests on, and everyone's together.
pub spec fn weights_by(
  book: Book,
  installment: Installment,
  number: Int,
  payer: Size?,
) -> (Int, Int) {
  if number < installment.billed_in() { return (0, 0) }
  shares = split_by(book, installment, number).shares
  own = if payer is some(at) and at < shares.size { shares[at].weight } else { 0 }
  (own, shares.sum(share => share.weight))
}

// A hauler who paid is credited the whole bill with its first installment. Any other installment is
// the owner's outlay.
pub spec fn credit_by(book: Book, installment: Installment, number: Int, payer: Size?) -> Int {
  if number < installment.billed_in() { return 0 }
  credited = if installment.period.has(installment.cost.date) {
    installment.cost.paid_by
  } else {
    none
  }

  at = payer else return if credited is none { installment.amount().units } else { 0 }
  if at < book.records.haulers.size and credited == book.records.haulers[at].id {
    installment.cost.amount.units
  } else {
    0
  }
}

pub spec fn net_by(book: Book, installment: Installment, number: Int, payer: Size?) -> Int {
  share_by(book, installment, number, payer) - credit_by(book, installment, number, payer)
}

// What a hauler's payments and refunds add to their balance up to a period, and in just that one.
pub spec fn payments_by(book: Book, number: Int, position: Size) -> Int {
  require position < book.records.haulers.size

  (hauler, cycle) = (book.records.haulers[position].id, book.records.details.cycle)
  book.records.payments.sum(it => if it.hauler == hauler and it.billed_in(cycle) <= number {
    it.effect().units
  } else {
    0
  })
}

pub spec fn payments_in(book: Book, number: Int, position: Size) -> Int {
  require position < book.records.haulers.size

  (hauler, cycle) = (book.records.haulers[position].id, book.records.details.cycle)
  book.records.payments.sum(it => if it.hauler == hauler and it.billed_in(cycle) == number {
    it.effect().units
  } else {
    0
  })
}

// A hauler's balance at the end of a period, with each installment and payment so far once.
pub spec fn owed_by(book: Book, number: Int, position: Size) -> Int {
  require position < book.records.haulers.size

  book.records.every_installment().sum(it => net_by(book, it, number, position))
    + payments_by(book, number, position)
}

// Of a period's own entries, its statements know just those that they bill.
pub proof fn known_entries(book: Book, installment: Installment) {
  spec period = installment.period
  spec known = book.known_in(period)
  spec cycle = period.cycle
  claim known.records.costs.filter(it => it.falls_in(period))
    == book.records.costs.filter(it => it.falls_in(period) and it.billed_in(cycle) <= period.number)
  claim known.records.loads.filter(it => period.has(it.date))
    == book.records.loads.filter(it => period.has(it.date) and it.billed_in(cycle) <= period.number)
  claim known.records.loads.filter(it => counts_toward(known, installment, it))
    == book.records.loads.filter(
      it => counts_toward(book, installment, it) and it.billed_in(cycle) <= period.number
    )

  filter_twice(
    book.records.costs,
    it => it.late_after is none or it.billed_in(cycle) <= period.number,
    it => it.falls_in(period),
    it => it.falls_in(period) and it.billed_in(cycle) <= period.number,
  )
  filter_twice(
    book.records.loads,
    it => it.late_after is none or it.billed_in(cycle) <= period.number,
    it => period.has(it.date),
    it => period.has(it.date) and it.billed_in(cycle) <= period.number,
  )
  filter_twice(
    book.records.loads,
    it => it.late_after is none or it.billed_in(cycle) <= period.number,
    it => counts_toward(known, installment, it),
    it => counts_toward(book, installment, it) and it.billed_in(cycle) <= period.number,
  )
}
