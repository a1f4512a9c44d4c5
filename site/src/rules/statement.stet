// What each hauler owes for a period, or is owed.
import ./records { Cost, Hauler, HaulerId, Installment, Money }
import ./settlement { Settlement }
import ./sharing { Split, counts_toward, has_part_in }

// A hauler's part of one installment, which is `weight` out of `total_weight`.
pub data Charge { installment: Installment, weight: Int, total_weight: Int, amount: Money }

// `credits` has the bills that the hauler paid for themselves. The balance is negative if the road
// owes them money.
pub type Statement {
  pub readonly hauler: HaulerId,
  pub readonly charges: List<Charge>,
  pub readonly credits: List<Cost>,
  pub readonly charged: Money,
  pub readonly credited: Money,
  pub readonly balance: Money,
}
  claim every charge in @charges { charge.amount >= 0 }
  claim @charged.units == @charges.sum(charge => charge.amount.units)
  claim @credited.units == @credits.sum(cost => cost.amount.units)
  claim @balance.units == @charged.units - @credited.units

// Whether a line of a statement gives the share that's at `position` in a split.
pub spec fn is_line_for(charge: Charge, it: Split, position: Size) -> Bool {
  position < it.shares.size
    and charge.installment == it.installment
    and charge.amount == it.shares[position].amount
    and charge.weight == it.shares[position].weight
    and charge.total_weight == it.shares.sum(share => share.weight)
}

// `position` is the hauler's place in the book's list.
pub fn statement_for(settlement: Settlement, position: Size) -> Statement {
  require position < settlement.book.records.haulers.size

  spec book = settlement.book
  spec period = settlement.period
  spec costs = book.records.costs

  claim result.hauler == book.records.haulers[position].id
  claim result.charged.units == settlement.splits.sum(it => it.shares[position].amount.units)
  claim result.credited.units == settlement.splits.sum(it => credit_cents(it, result.hauler))

  // No line of a statement is for a road that the hauler's loads never crossed in the period.
  claim every charge in result.charges {
    charge.installment.period == period and any load in book.records.loads {
      load.hauler == result.hauler and counts_toward(book, charge.installment, load)
    }
  }

  // Each of the period's bills that the hauler has a part in has one line, and no other bill has.
  claim result.charges.map(charge => charge.installment.cost) == costs.filter(
    cost => cost.falls_in(period) and has_part_in(book, Installment { cost, period }, result.hauler)
  )

  // A line gives this hauler's share of that bill, and the weights that it came from.
  claim every charge in result.charges {
    any it in settlement.splits { is_line_for(charge, it, position) }
  }

  // A bill is credited once on the statement of the hauler who paid it, for the period of its date,
  // and isn't on any other, even if it's spread. Nothing else is credited.
  claim every cost in costs {
    result.credits.count(credit => credit.id == cost.id)
      == if cost.paid_by == result.hauler and period.has(cost.date) { 1 } else { 0 }
  }

  claim every credit in result.credits { costs.has(credit) }

  hauler = settlement.book.records.haulers[position].id
  charges = charges_at(settlement.splits, position)

  // The splits are the period's bills, and the hauler has a weight in those that they have a part
  // in.
  prove charges.map(charge => charge.installment.cost)
      == costs
        .filter(cost => cost.falls_in(period))
        .filter(cost => has_part_in(book, Installment { cost, period }, hauler)) by {
    prove every it in settlement.splits {
      (it.shares[position].weight != 0) == has_part_in(book, it.installment, hauler)
    }

    prove settlement.splits.map(it => it.installment.cost)
      == costs.filter(cost => cost.falls_in(period))
  }

  // Filtering twice is the same as filtering by both.
  prove every n in 0..=costs.size {
    costs[..n]
        .filter(cost => cost.falls_in(period))
        .filter(cost => has_part_in(book, Installment { cost, period }, hauler))
      == costs[..n].filter(
        cost => cost.falls_in(period) and has_part_in(book, Installment { cost, period }, hauler)
      )
  }

  // Together, those two give the claim about which bills have lines.
  prove charges.map(charge => charge.installment.cost) == costs.filter(
    cost => cost.falls_in(period) and has_part_in(book, Installment { cost, period }, hauler)
  )

  // A bill is credited in the period of its first installment, so it's among the splits.
  prove settlement.splits.sum(it => credit_cents(it, hauler))
    == costs.sum(cost => if cost.paid_by == hauler and period.has(cost.date) {
      cost.amount.units
    } else {
      0
    })

  credits = credits_for(settlement, hauler)
  charged = charges.sum(charge => charge.amount)
  credited = Money.units(credits.sum(cost => cost.amount.units))
  Statement { hauler, charges, credits, charged, credited, balance: charged - credited }
}

// A hauler's card on the Road screen has the figure that their statement charges.
pub proof fn a_card_agrees_with_its_statement(settlement: Settlement, position: Size) {
  require position < settlement.book.records.haulers.size

  claim settlement.whole_tally().charges[position] == statement_for(settlement, position).charged
}

fn charges_at(splits: [Split], position: Size) -> List<Charge> {
  claim result.sum(charge => charge.amount.units)
    == splits.sum(it => it.shares[position].amount.units)
  claim every charge in result {
    charge.weight != 0 and any it in splits { is_line_for(charge, it, position) }
  }

  claim result.map(charge => charge.installment.cost)
    == splits.filter(it => it.shares[position].weight != 0).map(it => it.installment.cost)

  var charges = List<Charge>()
  for it in splits {
    share = it.shares[position]
    if share.weight == 0 { continue }
    charges.push(Charge {
      installment: it.installment,
      weight: share.weight,
      total_weight: it.total_weight(),
      amount: share.amount,
    })
  }

  charges
}

fn credits_for(settlement: Settlement, hauler: HaulerId) -> List<Cost> {
  spec costs = settlement.book.records.costs
  claim result == costs.filter(cost => cost.paid_by == hauler and settlement.period.has(cost.date))
  claim every cost in costs {
    result.count(credit => credit.id == cost.id)
      == if cost.paid_by == hauler and settlement.period.has(cost.date) { 1 } else { 0 }
  }

  period = settlement.period
  settlement.book.records.costs.filter(cost => Installment { cost, period }.credited_to() == hauler)
}

// What an installment adds to a hauler's credits.
pub spec fn credit_cents(it: Split, hauler: HaulerId) -> Int {
  if it.installment.credited_to() == hauler { it.installment.cost.amount.units } else { 0 }
}

// The period's installments that none of its statements credits.
pub fn paid_by_owner(settlement: Settlement) -> Money {
  claim result.units
    == settlement.book.records.costs.sum(
      cost => if cost.paid_by is none or not settlement.period.has(cost.date) {
        cost.amount_in(settlement.period).units
      } else {
        0
      }
    )

  settlement.splits.sum(it => it.installment.owners_outlay())
}

pub fn statements(settlement: Settlement) -> List<Statement> {
  spec haulers = settlement.book.records.haulers
  spec splits = settlement.splits

  claim result.size == haulers.size and every at, it in result { it.hauler == haulers[at].id }
  claim every at, it in result { it == statement_for(settlement, at) }

  // Once every statement is settled, the owner is out of pocket by just what was left to them,
  // and by what they've credited for later installments.
  claim result.sum(it => it.balance.units) + splits.sum(it => it.left_to_owner.units)
    == splits.sum(it => owners_cents(it))

  var all = List<Statement>()
  for position in 0..settlement.book.records.haulers.size {
    invariant all.size == position and every at, it in all { it.hauler == haulers[at].id }
    invariant all.sum(it => it.balance.units) == splits.sum(it => net_cents(it, haulers, position))

    statement = statement_for(settlement, position)

    // No two haulers share an id, so each bill's net moves by this hauler's share less their
    // credit.
    prove every at in 0..haulers.size { haulers.map(it => it.id)[at] == haulers[at].id }
    prove every it in splits {
      net_cents(it, haulers, position + 1)
        == net_cents(it, haulers, position)
          + it.shares[position].amount.units
          - credit_cents(it, statement.hauler)
    }

    // Those moves add up to this hauler's balance.
    prove every n in 0..=splits.size {
      splits[..n].sum(it => net_cents(it, haulers, position + 1))
        == splits[..n].sum(it => net_cents(it, haulers, position))
          + splits[..n].sum(it => it.shares[position].amount.units)
          - splits[..n].sum(it => credit_cents(it, statement.hauler))
    }

    prove splits.sum(it => net_cents(it, haulers, position + 1))
      == splits.sum(it => net_cents(it, haulers, position)) + statement.balance.units

    all.push(statement)
  }

  prove every it in splits {
    net_cents(it, haulers, haulers.size) + it.left_to_owner.units == owners_cents(it)
  }

  all
}

spec fn owners_cents(it: Split) -> Int {
  it.installment.owners_outlay().units - it.installment.credited_ahead().units
}

// What a bill adds to the balances of the first `count` haulers.
spec fn net_cents(it: Split, haulers: [Hauler], count: Int) -> Int {
  require 0 <= count <= haulers.size and count <= it.shares.size

  is_credited_yet = any at in 0..count { it.installment.credited_to() == haulers[at].id }
  it.shares[..count].sum(share => share.amount.units)
    - if is_credited_yet { it.installment.cost.amount.units } else { 0 }
}
