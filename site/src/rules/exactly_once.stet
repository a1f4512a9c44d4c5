// Proves that every share, credit and payment enters a hauler's account exactly once.
import ./account { accounts }
import ./billed {
  credit_by, known_entries, net_by, owed_by, payments_by, payments_in, share_by, split_by,
}
import ./book { Book }
import ./filters { filter_twice }
import ./ledger { Ledger, adjustment }
import ./period { Period }
import ./records { Cost, Installment }
import ./settlement { settle, share_cents }
import ./sharing { counted_loads, counts_toward, split }
import ./spreading {
  installments_add_up, installments_are_the_books, one_in_a_period, sum_by_bills,
}
import ./statement { credit_cents, statement_for }

// A statement's lines take the balance from the last period's to this one's, which is what the next
// statement brings forward.
pub proof fn a_statement_carries_the_account_on(ledger: Ledger, period: Period, position: Size) {
  spec book = ledger.book

  require period.cycle == book.records.details.cycle and position < book.records.haulers.size

  claim if settle(book.known_in(period), period) returns settlement
      and statement_for(settlement, position) returns _
      and accounts(ledger, settlement) returns all
      and all[position].scope is :running(brought_forward) {
    brought_forward.units == owed_by(book, period.number - 1, position)
      and all[position].due().units == owed_by(book, period.number, position)
  }

  own_bills_add_up(book, period, position)
  a_period_adds(book, period.number, position)
}

// An account starts from nothing.
pub proof fn nothing_is_owed_at_first(book: Book, position: Size) {
  require position < book.records.haulers.size
  claim owed_by(book, -1, position) == 0
}

// `split` knows nothing of what was late, so this is the balance had all been entered on time.
pub proof fn the_latest_balance_is_as_if_on_time(book: Book, number: Int, position: Size) {
  spec records = book.records
  spec cycle = records.details.cycle

  require position < records.haulers.size
  require every it in records.costs { it.billed_in(cycle) <= number }
  require every it in records.loads { it.billed_in(cycle) <= number }
  require every it in records.payments { it.billed_in(cycle) <= number }

  spec hauler = records.haulers[position].id
  claim owed_by(book, number, position)
    == records.every_installment().sum(it => if it.period.number <= number {
      share_cents(split(book, it), position)
    } else {
      0
    })
      - records.costs.sum(cost => if cost.paid_by == hauler { cost.amount.units } else { 0 })
      + records.payments.sum(it => if it.hauler == hauler { it.effect().units } else { 0 })

  prove every installment in records.every_installment() {
    split_by(book, installment, number) == split(book, installment)
  } by {
    filter_all(counted_loads(book, installment), it => it.billed_in(cycle) <= number)
  }

  installments_are_the_books(book)
  installments = records.every_installment()
  prove installments.sum(it => share_by(book, it, number, position))
      == installments.sum(it => if it.period.number <= number {
        share_cents(split(book, it), position)
      } else {
        0
      }) by {
    prove every it in installments {
      share_by(book, it, number, position)
        == if it.period.number <= number { share_cents(split(book, it), position) } else { 0 }
    }
  }

  prove installments.sum(it => net_by(book, it, number, position))
    == installments.sum(it => share_by(book, it, number, position))
      - installments.sum(it => credit_by(book, it, number, position))

  // Of each bill's installments, just the first has its credit.
  sum_by_bills(records.costs, cycle, it => credit_by(book, it, number, position))
  prove every cost in records.costs {
    cost.installments(cycle).sum(it => credit_by(book, it, number, position))
      == if cost.paid_by == hauler { cost.amount.units } else { 0 }
  } by {
    one_in_a_period(
      cost,
      Period.around(cost.date, cycle),
      it => credit_by(book, it, number, position),
    )
  }

  prove installments.sum(it => credit_by(book, it, number, position))
    == records.costs.sum(cost => if cost.paid_by == hauler { cost.amount.units } else { 0 })
}

// What the haulers and the owner have been charged for an installment, with its adjustments.
spec fn borne_by(book: Book, installment: Installment, number: Int) -> Int {
  range_list(0, book.records.haulers.size).sum(at => share_by(book, installment, number, at))
    + share_by(book, installment, number, none)
}

// From the period that first bills it, an installment's charges and adjustments come to all of it.
pub proof fn an_installment_adds_up(book: Book, installment: Installment, number: Int) {
  claim borne_by(book, installment, number)
    == if installment.billed_in() <= number { installment.amount().units } else { 0 }
}

// Once its last installment has been billed, a bill's charges and adjustments come to its cost.
pub proof fn a_bill_adds_up(book: Book, cost: Cost, number: Int) {
  spec installments = cost.installments(book.records.details.cycle)

  require book.records.costs.has(cost)
    and every installment in installments { installment.billed_in() <= number }

  claim installments.sum(it => borne_by(book, it, number)) == cost.amount.units

  prove every installment in installments {
    borne_by(book, installment, number) == installment.amount().units
  } by {
    an_installment_adds_up(book, installment, number)
  }

  installments_add_up(book, cost, book.records.details.cycle)
}

// A period's own statements charge its bills as `share_by` says, but for those that came late.
pub proof fn a_period_splits_its_own_bills(book: Book, installment: Installment) {
  spec period = installment.period

  require period.cycle == book.records.details.cycle

  claim split(book.known_in(period), installment) == split_by(book, installment, period.number)

  known_entries(book, installment)
  filter_twice(
    book.records.loads,
    it => counts_toward(book, installment, it),
    it => it.billed_in(period.cycle) <= period.number,
    it => counts_toward(book, installment, it) and it.billed_in(period.cycle) <= period.number,
  )
}

// What an installment adds to the statement for its own period.
spec fn own_part(book: Book, installment: Installment, number: Int, position: Size) -> Int {
  if installment.period.number == number { net_by(book, installment, number, position) } else { 0 }
}

proof fn own_bills_add_up(book: Book, period: Period, position: Size) {
  require period.cycle == book.records.details.cycle and position < book.records.haulers.size
  claim statement_for(settle(book.known_in(period), period), position).balance.units
    == book.records.every_installment().sum(it => own_part(book, it, period.number, position))

  (known, costs) = (book.known_in(period), book.records.costs)
  hauler = book.records.haulers[position].id
  own = costs.filter(it => it.falls_in(period) and it.billed_in(period.cycle) <= period.number)
  splits = settle(known, period).splits
  filter_twice(
    costs,
    it => it.late_after is none or it.billed_in(period.cycle) <= period.number,
    it => it.falls_in(period),
    it => it.falls_in(period) and it.billed_in(period.cycle) <= period.number,
  )
  prove splits == own.map(cost => split(known, Installment { cost, period }))
  prove every cost in own {
    split(known, Installment { cost, period })
      == split_by(book, Installment { cost, period }, period.number)
  } by {
    a_period_splits_its_own_bills(book, Installment { cost, period })
  }

  prove every at, it in splits {
    it.installment == Installment { cost: own[at], period }
      and it.shares[position].amount.units
        == share_by(book, Installment { cost: own[at], period }, period.number, position)
  }

  prove every at, it in splits {
    credit_cents(it, hauler)
      == credit_by(book, Installment { cost: own[at], period }, period.number, position)
  }

  prove statement_for(settle(known, period), position).charged.units
    == own.sum(cost => share_by(book, Installment { cost, period }, period.number, position))
  prove statement_for(settle(known, period), position).credited.units
    == own.sum(cost => credit_by(book, Installment { cost, period }, period.number, position))
  prove own.sum(cost => net_by(book, Installment { cost, period }, period.number, position))
    == own.sum(cost => share_by(book, Installment { cost, period }, period.number, position))
      - own.sum(cost => credit_by(book, Installment { cost, period }, period.number, position))

  // Those bills have just the installments that are the period's own.
  sum_by_bills(costs, period.cycle, it => own_part(book, it, period.number, position))
  prove every cost in costs {
    cost.installments(period.cycle).sum(it => own_part(book, it, period.number, position))
      == if cost.falls_in(period) and cost.billed_in(period.cycle) <= period.number {
        net_by(book, Installment { cost, period }, period.number, position)
      } else {
        0
      }
  } by {
    one_in_a_period(cost, period, it => net_by(book, it, period.number, position))
  }

  filter_sum(
    costs,
    it => it.falls_in(period) and it.billed_in(period.cycle) <= period.number,
    cost => net_by(book, Installment { cost, period }, period.number, position),
  )
  prove own.sum(cost => net_by(book, Installment { cost, period }, period.number, position))
    == costs.sum(
      cost => cost.installments(period.cycle).sum(it => own_part(book, it, period.number, position))
    )
  prove own.sum(cost => net_by(book, Installment { cost, period }, period.number, position))
    == book.records.every_installment().sum(it => own_part(book, it, period.number, position))
}

proof fn a_period_adds(book: Book, number: Size, position: Size) {
  require position < book.records.haulers.size

  spec installments = book.records.every_installment()
  claim owed_by(book, number, position)
    == owed_by(book, number - 1, position)
      + installments.sum(it => own_part(book, it, number, position))
      + installments.sum(it => adjustment(book, it, number, position))
      + payments_in(book, number, position)

  prove every installment in installments {
    net_by(book, installment, number, position)
      == net_by(book, installment, number - 1, position)
        + own_part(book, installment, number, position)
        + adjustment(book, installment, number, position)
  }

  prove payments_by(book, number, position)
    == payments_by(book, number - 1, position) + payments_in(book, number, position)
}
