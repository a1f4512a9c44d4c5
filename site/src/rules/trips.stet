// Follows a hauler's charges down to each of their loads.
import ./book { Book }
import ./records { Cost, Installment, Load, Money }
import ./settlement { Settlement }
import ./sharing { counts_toward, is_within_a_cent, needs }
import ./statement { Charge, Statement }

// What one load cost. `parts` has an amount for each of the statement's charges, in their order.
pub data Trip { load: Load, parts: List<Money> = [], total: Money = 0 }

// What the load paid toward some of the statement's bills.
pub fn Trip.total_for(self, statement: Statement, is_wanted: fn(Cost) -> Bool) -> Money {
  claim result.units
    == range_list(0, statement.charges.size)
      .sum(at => if is_wanted(statement.charges[at].installment.cost) {
        @parts[at].units
      } else {
        0
      })

  var sum: Money = 0
  for at, charge in statement.charges {
    if is_wanted(charge.installment.cost) { sum += @parts[at] }
  }

  sum
}

// What a load's part of a charge is in proportion to: its timber for wear, and otherwise the same
// for every load that counts.
pub spec fn load_weight(book: Book, installment: Installment, load: Load) -> Int {
  if not counts_toward(book, installment, load) { return 0 }
  if installment.cost.kind is :wear { load.timber.units } else { 1 }
}

// Whether `part` is what one of a hauler's `loads` should bear of a charge: nothing unless it
// counts toward that bill, and otherwise its exact part to within a cent.
pub spec fn is_fair_part(
  book: Book,
  charge: Charge,
  loads: [Load],
  load: Load,
  part: Money,
) -> Bool {
  whole = loads.sum(other => load_weight(book, charge.installment, other))
  part >= 0
    and (part == 0 or counts_toward(book, charge.installment, load))
    and is_within_a_cent(part, charge.amount, load_weight(book, charge.installment, load), whole)
}

// Returns a trip for each of the hauler's loads in the period, in the book's order.
pub fn trips(settlement: Settlement, statement: Statement) -> List<Trip> {
  spec theirs = settlement.book.records.loads.filter(
    load => settlement.period.has(load.date) and load.hauler == statement.hauler
  )

  claim result.map(trip => trip.load) == theirs

  // A load has a part for each charge, and those add up to its total.
  claim every trip in result {
    trip.parts.size == statement.charges.size
      and trip.parts.sum(part => part.units) == trip.total.units
  }

  // The loads account for every cent of each charge, and so of them all.
  claim every at, charge in statement.charges {
    result.sum(trip => trip.parts[at].units) == charge.amount.units
  }

  claim result.sum(trip => trip.total.units) == statement.charged.units

  // A load bears nothing of a stretch that it never crossed.
  claim every trip in result {
    every at, charge in statement.charges {
      trip.parts[at] == 0
        or settlement.book.records.road.is_crossed(charge.installment.cost.stretch, trip.load)
    }
  }

  claim every trip in result {
    every at, charge in statement.charges {
      is_fair_part(settlement.book, charge, theirs, trip.load, trip.parts[at])
    }
  }

  loads = settlement.book.records.loads.filter(
    load => settlement.period.has(load.date) and load.hauler == statement.hauler
  )
  var all = loads.map(load => Trip { load })
  for at, charge in statement.charges {
    invariant all.sum(trip => trip.total.units)
      == statement.charges[..at].sum(done => done.amount.units)
    invariant every trip in all {
      trip.parts.size == at and trip.parts.sum(part => part.units) == trip.total.units
    }

    invariant every done in 0..at {
      all.sum(trip => trip.parts[done].units) == statement.charges[done].amount.units
    }

    invariant every trip in all {
      every done in 0..at {
        is_fair_part(settlement.book, statement.charges[done], loads, trip.load, trip.parts[done])
      }
    }

    spec before = all
    add_parts(edit all, divide_among_loads(settlement.book, charge, loads))

    // Adding a part leaves the earlier ones as they were.
    prove every done in 0..at {
      all.sum(trip => trip.parts[done].units) == before.sum(trip => trip.parts[done].units)
    } by {
      prove every index, trip in all { trip.parts[done] == before[index].parts[done] }
    }
  }

  all
}

fn add_parts(edit all: List<Trip>, parts: [Money]) {
  require all.size == parts.size
  claim all.map(trip => trip.load) == (old all).map(trip => trip.load)
  claim all.sum(trip => trip.total.units)
    == (old all).sum(trip => trip.total.units) + parts.sum(part => part.units)
  claim every at, trip in all {
    trip.parts == (old all)[at].parts + [parts[at]]
      and trip.total.units == (old all)[at].total.units + parts[at].units
  }

  for at, part in parts {
    all[at].parts.push(part)
    all[at].total += part
  }
}

// Divides a charge among the loads that brought it on: wear by their timber, and the rest evenly.
fn divide_among_loads(book: Book, charge: Charge, loads: [Load]) -> List<Money> {
  proved require charge.amount >= 0
  claim result.size == loads.size and result.sum(part => part.units) == charge.amount.units
  claim every at, part in result { is_fair_part(book, charge, loads, loads[at], part) }

  cost = charge.installment.cost
  catchment = book.records.road.catchment(cost.stretch, charge.installment.period)
  weights = loads.map(load => {
    is_counted = catchment.has(load) and needs(load, cost.kind)
    if not is_counted { 0 } else if cost.kind is :wear { load.timber.units } else { 1 }
  })

  prove every at, load in loads { weights[at] == load_weight(book, charge.installment, load) }
  charge.amount.split_by_weights(weights) else panic("a hauler is only charged for their loads")
}
