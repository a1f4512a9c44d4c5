// All of a period's bills, split, and what they come to on each stretch.
import ./book { Book }
import ./period { Period }
import ./records { HaulerId, Load, Money, Tonnes }
import ./road { StretchId }
import ./sharing { Split, has_part_in, split }

pub type Settlement {
  pub readonly book: Book,
  pub readonly period: Period,
  pub readonly splits: List<Split>,
}
  // Each bill that's dated in the period is split once, and no other is.
  claim @splits == @book.records.costs
    .filter(cost => @period.has(cost.date))
    .map(cost => split(@book, @period, cost))

pub fn settle(book: Book, period: Period) -> Settlement {
  claim result.book == book and result.period == period

  costs = book.records.costs.filter(cost => period.has(cost.date))
  Settlement { book, period, splits: costs.map(cost => split(book, period, cost)) }
}

// What some bills come to, and who bears that. `charges` has an amount for each of the book's
// haulers, in the book's order.
pub data Tally { cost: Money, charges: List<Money>, left_to_owner: Money }

fn tally(splits: [Split], hauler_count: Size) -> Tally {
  require every it in splits { it.shares.size == hauler_count }
  claim result.cost.units == splits.sum(it => it.cost.amount.units)
  claim result.left_to_owner.units == splits.sum(it => it.left_to_owner.units)
  claim result.charges.size == hauler_count
  claim every at, charge in result.charges {
    charge.units == splits.sum(it => it.shares[at].amount.units)
  }

  claim result.charges.sum(charge => charge.units) + result.left_to_owner.units == result.cost.units

  var total = Tally {
    cost: 0,
    charges: List.filled(hauler_count, Money.units(0)),
    left_to_owner: 0,
  }

  for it in splits {
    total.cost += it.cost.amount
    total.left_to_owner += it.left_to_owner
    for at, share in it.shares { total.charges[at] += share.amount }
  }

  total
}

pub fn Settlement.splits_on(self, stretch: StretchId) -> List<Split> {
  @splits.filter(it => it.cost.stretch == stretch)
}

pub fn Settlement.tally_on(self, stretch: StretchId) -> Tally {
  spec bills = @splits.filter(it => it.cost.stretch == stretch)

  // A stretch's charges add up to its cost, to the cent.
  claim result.cost.units
    == @book.records.costs.sum(cost => if @period.has(cost.date) and cost.stretch == stretch {
      cost.amount.units
    } else {
      0
    })

  claim result.charges.sum(charge => charge.units) + result.left_to_owner.units == result.cost.units

  // Each payer's figure is their own part of the stretch's bills, and nobody else's.
  claim result.charges.size == @book.records.haulers.size
  claim every at, charge in result.charges {
    charge.units == bills.sum(it => it.shares[at].amount.units)
  }

  claim result.left_to_owner.units == bills.sum(it => it.left_to_owner.units)
  claim result.left_to_owner >= 0 and every charge in result.charges { charge >= 0 }

  // Nobody pays for a stretch that their loads never crossed in the period.
  claim every at, charge in result.charges {
    charge == 0 or any load in @book.records.loads {
      load.hauler == @book.records.haulers[at].id
        and @period.has(load.date)
        and @book.records.road.leads_over(load.start, stretch)
    }
  }

  // An unused stretch is left to the owner.
  claim if @loads_over(stretch).is_empty() { result.left_to_owner == result.cost }

  tally(@splits_on(stretch), @book.records.haulers.size)
}

pub fn Settlement.whole_tally(self) -> Tally {
  // The charges add up to all of the period's bills.
  claim result.cost.units
    == @book.records.costs.sum(cost => if @period.has(cost.date) { cost.amount.units } else { 0 })
  claim result.charges.sum(charge => charge.units) + result.left_to_owner.units == result.cost.units

  // Each payer's figure is their own part of those bills, and nobody else's.
  claim result.charges.size == @book.records.haulers.size
  claim every at, charge in result.charges {
    charge.units == @splits.sum(it => it.shares[at].amount.units)
  }

  claim result.left_to_owner.units == @splits.sum(it => it.left_to_owner.units)

  // Nobody's figure is negative, or more than the bills that their own loads count toward.
  claim every at, charge in result.charges {
    0
      <= charge.units
      <= @splits.sum(it => if has_part_in(@book, @period, it.cost, @book.records.haulers[at].id) {
        it.cost.amount.units
      } else {
        0
      })
  }

  tally(@splits, @book.records.haulers.size)
}

pub fn Settlement.loads(self) -> List<Load> {
  @book.records.loads.filter(load => @period.has(load.date))
}

pub fn Settlement.loads_over(self, stretch: StretchId) -> List<Load> {
  claim result == @book.records.loads.filter(
    load => @period.has(load.date) and @book.records.road.leads_over(load.start, stretch)
  )

  starts = @book.records.road.beyond(stretch)
  @book.records.loads.filter(load => @period.has(load.date) and starts.has(load.start))
}

pub fn timber_of(loads: [Load], hauler: HaulerId? = none) -> Tonnes {
  claim if hauler is none { result.units == loads.sum(load => load.timber.units) }
  claim if hauler is some(id) {
    result.units == loads.filter(load => load.hauler == id).sum(load => load.timber.units)
  }

  Tonnes.units(loads.sum(load => if hauler is none or hauler == load.hauler {
    load.timber.units
  } else {
    0
  }))
}
