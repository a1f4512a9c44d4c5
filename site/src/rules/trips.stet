// Follows a hauler's charges down to each of their loads.
import ./records { Cost, Load, Money }
import ./settlement { Settlement }
import ./sharing { counts_toward, needs }
import ./statement { Charge, Statement }

// What one load cost. `parts` has an amount for each of the statement's charges, in their order.
pub data Trip { load: Load, parts: List<Money> = [], total: Money = 0 }

// What the load paid toward some of the statement's bills.
pub fn Trip.total_for(self, statement: Statement, is_wanted: fn(Cost) -> Bool) -> Money {
  var sum: Money = 0
  for at, charge in statement.charges {
    if is_wanted(charge.cost) { sum += @parts[at] }
  }

  sum
}

// Returns a trip for each of the hauler's loads in the period, in the book's order.
pub fn trips(settlement: Settlement, statement: Statement) -> List<Trip> {
  claim result.map(trip => trip.load) == settlement.book.records.loads.filter(
    load => settlement.period.has(load.date) and load.hauler == statement.hauler
  )

  // The loads account for every cent of the charges.
  claim result.sum(trip => trip.total.units) == statement.charged.units

  loads = settlement.book.records.loads.filter(
    load => settlement.period.has(load.date) and load.hauler == statement.hauler
  )
  var all = loads.map(load => Trip { load })
  for at, charge in statement.charges {
    invariant all.sum(trip => trip.total.units)
      == statement.charges[..at].sum(done => done.amount.units)

    add_parts(edit all, spread(settlement, charge, loads))
  }

  all
}

fn add_parts(edit all: List<Trip>, parts: [Money]) {
  require all.size == parts.size
  claim all.map(trip => trip.load) == (old all).map(trip => trip.load)
  claim all.sum(trip => trip.total.units)
    == (old all).sum(trip => trip.total.units) + parts.sum(part => part.units)

  for at, part in parts {
    all[at].parts.push(part)
    all[at].total += part
  }
}

// Divides a charge among the loads that brought it on: wear by their timber, and the rest evenly.
fn spread(settlement: Settlement, charge: Charge, loads: [Load]) -> List<Money> {
  claim result.size == loads.size and result.sum(part => part.units) == charge.amount.units
  claim every at, part in result {
    part == 0 or counts_toward(settlement.book, settlement.period, charge.cost, loads[at])
  }

  cost = charge.cost
  starts = settlement.book.records.road.beyond(cost.stretch)
  weights = loads.map(load => {
    is_counted =
      settlement.period.has(load.date) and starts.has(load.start) and needs(load, cost.kind)
    if not is_counted { 0 } else if cost.kind is :wear { load.timber.units } else { 1 }
  })

  charge.amount.split_by_weights(weights) else panic("a hauler is only charged for their loads")
}
