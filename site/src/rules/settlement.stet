// All of a period's bills, split, and what they come to on each stretch. A spread upgrade counts
// as just that period's installment.
import ./book { Book, has_stretch }
import ./network { Network }
import ./period { Period }
import ./records { HaulerId, Installment, Load, Money, Tonnes }
import ./road { Road, StretchId }
import ./sharing { Split, has_part_in, split }

pub type Settlement {
  pub readonly book: Book,
  pub readonly period: Period,
  pub readonly splits: List<Split>,
}
  // Each bill that has an installment in the period is split once, and no other is.
  claim @splits
    == @book.records.costs
      .filter(cost => cost.falls_in(@period))
      .map(cost => split(@book, Installment { cost, period: @period }))
  claim every it in @splits {
    it.installment.period == @period
      and it.shares.size == @book.records.haulers.size
      and has_stretch(@book.records, it.installment.cost.stretch)
  }

pub fn settle(book: Book, period: Period) -> Settlement {
  claim result.book == book and result.period == period

  costs = book.records.costs.filter(cost => cost.falls_in(period))
  Settlement { book, period, splits: costs.map(cost => split(book, Installment { cost, period })) }
}

// The road as it is on the period's last day, which is how it's drawn.
pub fn Settlement.road(self) -> Road { @book.records.road.on(@period.last_day()) }

// What some bills come to, and who bears that. `charges` has an amount for each of the book's
// haulers, in the book's order.
pub data Tally { cost: Money, charges: List<Money>, left_to_owner: Money }

// `payer` is a hauler's place in the book, or none for the owner. One who isn't in the book, such
// as a what-if's newcomer, bears nothing.
pub fn Tally.part_of(self, payer: Size?) -> Money {
  if payer is some(position) { @charges.get(position) else 0 } else { @left_to_owner }
}

// What a payer bears of one bill, of some bills and of a stretch's bills, in cents.
pub spec fn share_cents(it: Split, payer: Size?) -> Int {
  position = payer else return it.left_to_owner.units
  if position < it.shares.size { it.shares[position].amount.units } else { 0 }
}

pub spec fn cents_borne(splits: [Split], payer: Size?) -> Int {
  splits.sum(it => share_cents(it, payer))
}

pub spec fn Settlement.cents_on(self, stretch: StretchId, payer: Size?) -> Int {
  cents_borne(@splits.filter(it => it.installment.cost.stretch == stretch), payer)
}

fn tally(splits: [Split], hauler_count: Size) -> Tally {
  require every it in splits { it.shares.size == hauler_count }
  claim result.cost.units == splits.sum(it => it.amount.units)
  claim result.left_to_owner.units == splits.sum(it => it.left_to_owner.units)
  claim result.charges.size == hauler_count
  claim every at, charge in result.charges {
    charge.units == splits.sum(it => it.shares[at].amount.units)
  }

  claim result.charges.sum(charge => charge.units) + result.left_to_owner.units == result.cost.units
  claim every payer: Size? { result.part_of(payer).units == cents_borne(splits, payer) }

  var total = Tally {
    cost: 0,
    charges: List.filled(hauler_count, Money.units(0)),
    left_to_owner: 0,
  }

  for it in splits {
    total.cost += it.amount
    total.left_to_owner += it.left_to_owner
    for at, share in it.shares { total.charges[at] += share.amount }
  }

  total
}

pub fn Settlement.splits_on(self, stretch: StretchId) -> List<Split> {
  @splits.filter(it => it.installment.cost.stretch == stretch)
}

pub fn Settlement.tally_on(self, stretch: StretchId) -> Tally {
  spec own = @splits.filter(it => it.installment.cost.stretch == stretch)

  // A stretch's charges add up to its cost, to the cent.
  claim result.cost.units == @book.records.costs.sum(cost => if cost.stretch == stretch {
    cost.amount_in(@period).units
  } else {
    0
  })

  claim result.charges.sum(charge => charge.units) + result.left_to_owner.units == result.cost.units

  // Each payer's figure is their own part of the stretch's bills, and nobody else's.
  claim result.charges.size == @book.records.haulers.size
  claim every at, charge in result.charges {
    charge.units == own.sum(it => it.shares[at].amount.units)
  }

  claim result.left_to_owner.units == own.sum(it => it.left_to_owner.units)
  claim every payer: Size? { result.part_of(payer).units == @cents_on(stretch, payer) }
  claim result.left_to_owner >= 0 and every charge in result.charges { charge >= 0 }

  // Nobody pays for a stretch that their loads never crossed in the period.
  claim every at, charge in result.charges {
    charge == 0 or any load in @book.records.loads {
      load.hauler == @book.records.haulers[at].id
        and @period.has(load.date)
        and @book.records.road.is_crossed(stretch, load)
    }
  }

  // An unused stretch is left to the owner.
  claim if @loads_over(stretch).is_empty() { result.left_to_owner == result.cost }

  // The splits are the bills that fall in the period, and any other has nothing there.
  prove own.sum(it => it.amount.units)
    == @book.records.costs
      .filter(cost => cost.falls_in(@period))
      .sum(cost => if cost.stretch == stretch { cost.amount_in(@period).units } else { 0 })

  // A share of one of the stretch's bills needs a load that crossed it.
  prove every it in own {
    every at, share in it.shares {
      share.amount == 0 or any load in @book.records.loads {
        load.hauler == @book.records.haulers[at].id
          and @period.has(load.date)
          and @book.records.road.is_crossed(stretch, load)
      }
    }
  }

  tally(@splits_on(stretch), @book.records.haulers.size)
}

pub fn Settlement.whole_tally(self) -> Tally {
  // The charges add up to all of the period's installments.
  claim result.cost.units == @book.records.costs.sum(cost => cost.amount_in(@period).units)
  claim result.charges.sum(charge => charge.units) + result.left_to_owner.units == result.cost.units

  // Each payer's figure is their own part of those bills, and nobody else's.
  claim result.charges.size == @book.records.haulers.size
  claim every at, charge in result.charges {
    charge.units == @splits.sum(it => it.shares[at].amount.units)
  }

  claim result.left_to_owner.units == @splits.sum(it => it.left_to_owner.units)
  claim every payer: Size? { result.part_of(payer).units == cents_borne(@splits, payer) }

  // Nobody's figure is negative, or more than the bills that their own loads count toward.
  claim every at, charge in result.charges {
    0
      <= charge.units
      <= @splits.sum(it => if has_part_in(@book, it.installment, @book.records.haulers[at].id) {
        it.amount.units
      } else {
        0
      })
  }

  tally(@splits, @book.records.haulers.size)
}

// A hauler who has no loads in the book bears nothing.
pub proof fn no_loads_no_charge(settlement: Settlement, position: Size) {
  require position < settlement.book.records.haulers.size

  spec records = settlement.book.records
  spec has_loads = any load in records.loads { load.hauler == records.haulers[position].id }
  claim has_loads or cents_borne(settlement.splits, position) == 0
}

// Each bill is on just one stretch, so what a payer bears on each adds up to what they bear in all.
// That holds on a `road` that has more stretches too.
pub proof fn stretches_add_up(settlement: Settlement, road: Network, payer: Size?) {
  claim if road.has_all_of(settlement.book.records.road) {
    road.stretches.sum(it => settlement.cents_on(it.id, payer))
      == cents_borne(settlement.splits, payer)
  }

  first_stretches_add_up(settlement, road, payer, road.stretches.size)
  prove if road.has_all_of(settlement.book.records.road) {
    every it in settlement.splits {
      cents_so_far(it, road, road.stretches.size, payer) == share_cents(it, payer)
    }
  }
}

// What a payer bears of a bill, if it's on one of the road's first `count` stretches.
spec fn cents_so_far(it: Split, road: Network, count: Int, payer: Size?) -> Int {
  require 0 <= count <= road.stretches.size

  is_reached = any at in 0..count { road.stretches[at].id == it.installment.cost.stretch }
  if is_reached { share_cents(it, payer) } else { 0 }
}

proof fn first_stretches_add_up(settlement: Settlement, road: Network, payer: Size?, count: Int) {
  require 0 <= count <= road.stretches.size
  claim road.stretches[..count].sum(it => settlement.cents_on(it.id, payer))
    == settlement.splits.sum(it => cents_so_far(it, road, count, payer))

  if count > 0 {
    first_stretches_add_up(settlement, road, payer, count - 1)
    last = road.stretches[count - 1].id
    splits = settlement.splits
    prove every it in splits {
      cents_so_far(it, road, count, payer)
        == cents_so_far(it, road, count - 1, payer)
          + if it.installment.cost.stretch == last { share_cents(it, payer) } else { 0 }
    }
  }
}

pub fn Settlement.loads(self) -> List<Load> {
  @book.records.loads.filter(load => @period.has(load.date))
}

pub fn Settlement.loads_over(self, stretch: StretchId) -> List<Load> {
  claim result == @book.records.loads.filter(
    load => @period.has(load.date) and @book.records.road.is_crossed(stretch, load)
  )

  catchment = @book.records.road.catchment(stretch, @period)
  @book.records.loads.filter(load => catchment.has(load))
}

pub fn timber_of(loads: [Load], hauler: HaulerId? = none) -> Tonnes {
  claim if hauler is none { result.units == loads.sum(load => load.timber.units) }
  claim if hauler is some(id) {
    result.units == loads.filter(load => load.hauler == id).sum(load => load.timber.units)
  }

  Tonnes.units(loads.sum(load => if hauler is none or hauler == load.hauler {
    load.timber.units
  } else {
    0
  }))
}
