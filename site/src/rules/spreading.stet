// Proves what must hold of a spread upgrade, and relates installments to their bills.
import ./billed { share_by, split_by }
import ./book { Book }
import ./sharing { counted_loads }
import ./period { Cycle, Period }
import ./records { Cost, Installment, Weight }

pub proof fn installments_add_up(book: Book, cost: Cost, cycle: Cycle) {
  require book.records.costs.has(cost)
  claim cost.installments(cycle).sum(it => it.amount().units) == cost.amount.units

  first_installments_add_up(cost, cycle, cost.spread_over)
}

proof fn first_installments_add_up(cost: Cost, cycle: Cycle, count: Int) {
  require 0 <= count <= cost.installments(cycle).size

  spec cents = cost.amount.units
  claim cost.installments(cycle)[..count].sum(it => it.amount().units)
    == count * (cents / cost.spread_over) + min(count, cents % cost.spread_over)

  if count > 0 { first_installments_add_up(cost, cycle, count - 1) }
}

// A bill has an installment for the period of its date, and then one for each that follows. They're
// equal but for the odd cents, which the earliest have, and none is less than a cent.
pub proof fn installments_are_even(book: Book, cost: Cost, cycle: Cycle) {
  require book.records.costs.has(cost)

  spec all = cost.installments(cycle)
  claim all.size == cost.spread_over and all[0].period.has(cost.date)
  claim cost.kind is :bridge(_) or all.size == 1
  claim every at, it in all {
    it.cost == cost and it.period == all[0].period.shifted(at) and it.amount().units >= 1
  }

  claim every later, it in all {
    every earlier in 0..later { 0 <= all[earlier].amount().units - it.amount().units <= 1 }
  }
}

// However late entries have shared it anew, a hauler only bears part of an installment for a load
// of theirs that crossed the bridge, over its old limit, in that installment's period.
pub proof fn only_heavy_loads_bear_an_installment(
  book: Book,
  installment: Installment,
  old_limit: Weight,
  number: Int,
  position: Size,
) {
  require installment.cost.kind == :bridge(old_limit) and position < book.records.haulers.size
  claim share_by(book, installment, number, position) == 0 or any load in book.records.loads {
    load.hauler == book.records.haulers[position].id
      and book.records.road.is_crossed(installment.cost.stretch, load)
      and load.gross > old_limit
      and installment.period.has(load.date)
  }

  // A share needs a weight, and a weight needs a load that counts.
  if share_by(book, installment, number, position) != 0 {
    prove split_by(book, installment, number).shares[position].weight > 0
    prove any load in counted_loads(book, installment) {
      load.hauler == book.records.haulers[position].id
    }
  }
}

// A sum over all the installments can be taken a bill at a time.
pub proof fn sum_by_bills(costs: [Cost], cycle: Cycle, term: fn(Installment) -> Int) {
  claim costs.flat_map(cost => cost.installments(cycle)).sum(term)
    == costs.sum(cost => cost.installments(cycle).sum(term))
}

// A bill has one installment in each period that it falls in, and none in any other.
pub proof fn one_in_a_period(cost: Cost, period: Period, term: fn(Installment) -> Int) {
  claim cost.installments(period.cycle).sum(it => if it.period == period { term(it) } else { 0 })
    == if cost.falls_in(period) { term(Installment { cost, period }) } else { 0 }

  installments = cost.installments(period.cycle)
  prove every at, it in installments { (it.period == period) == (at + 1 == cost.place_of(period)) }
  prove every n in 0..=installments.size {
    installments[..n].sum(it => if it.period == period { term(it) } else { 0 })
      == if 1 <= cost.place_of(period) <= n { term(Installment { cost, period }) } else { 0 }
  }
}

// The installments of the bills that have been billed by a period rest on just those bills.
pub proof fn installments_of_billed(costs: [Cost], cycle: Cycle, number: Int) {
  claim costs
      .flat_map(cost => cost.installments(cycle))
      .filter(it => it.cost.billed_in(cycle) <= number)
    == costs.filter(it => it.billed_in(cycle) <= number).flat_map(cost => cost.installments(cycle))

  if costs.size > 0 {
    (rest, last) = (costs[..costs.size - 1], costs[costs.size - 1])
    installments_of_billed(rest, cycle, number)
    if last.billed_in(cycle) <= number {
      filter_all(last.installments(cycle), it => it.cost.billed_in(cycle) <= number)
    } else {
      prove last.installments(cycle).filter(it => it.cost.billed_in(cycle) <= number).is_empty()
    }
  }
}

// Each of a book's installments is of one of its bills, and in its billing cycle.
pub proof fn installments_are_the_books(book: Book) {
  claim every it in book.records.every_installment() {
    book.records.costs.has(it.cost) and it.period.cycle == book.records.details.cycle
  }
}
