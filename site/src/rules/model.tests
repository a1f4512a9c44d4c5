// Compares the statements and the tallies with the plain model, on generated roads.
import time { Date }
import ./creek { spring }
import ./period { Cycle, Period }
import ./plain
import ./routes { runs_of }
import ./settlement { Tally, settle }
import ./statement { paid_by_owner, statements }
import ./trips { trips }
import ./world { World }

test "every charge is the plain model's, which is within a cent of its exact part" (world: World) {
  book = world.book()
  for company, statement in statements(settle(book, spring())) {
    for cost in book.records.costs {
      charges = statement.charges.filter(charge => charge.installment.cost.id == cost.id)
      usage = plain.usage(book.records, cost, statement.hauler)
      cents = plain.installment(cost, plain.spring_quarter)
      if usage == 0 or cents == 0 {
        expect charges.is_empty()
        continue
      }

      whole = book.records.haulers.sum(it => plain.usage(book.records, cost, it.id))
      expect charges.map(it => (it.amount.units, it.weight, it.total_weight))
        == [(plain.shares(book.records, cost)[company], usage, whole)]
      exact = F64(cents) * F64(usage) / F64(whole)
      expect (F64(charges[0].amount.units) - exact).abs() < 1.0
    }
  }
}

test "every load bears what the plain model gives it" (world: World) {
  book = world.book()
  settlement = settle(book, spring())
  for statement in statements(settlement) {
    loads = book.records.loads.filter(
      load => load.hauler == statement.hauler and plain.is_in_spring(load.date)
    )
    all = trips(settlement, statement)
    expect all.map(trip => trip.load) == loads
    expect all.all(trip => trip.parts.sum(part => part) == trip.total)
    for at, charge in statement.charges {
      weights = loads.map(load => plain.load_usage(book.records, charge.installment.cost, load))
      expect all.map(trip => trip.parts[at].units) == plain.divide(charge.amount.units, weights)
    }
  }
}

test "each load is in one of its statement's routes, which is the plain model's" (world: World) {
  book = world.book()
  for hauler in book.records.haulers {
    runs = runs_of(settle(book, spring()), hauler.id)
    loads = book.records.loads.filter(it => it.hauler == hauler.id and plain.is_in_spring(it.date))
    expect runs.sum(run => run.count) == loads.size
    for load in loads {
      expect runs
          .filter(run => run.start == load.start and run.first <= load.date <= run.last)
          .map(run => run.route)
        == [plain.route(book.records, load)]
    }
  }
}

fn cents(tally: Tally) -> List<Int> {
  tally.charges.map(charge => charge.units) + [tally.left_to_owner.units]
}

test "the cards and the outline have the plain model's figures" (world: World) {
  book = world.book()
  settlement = settle(book, spring())
  expect cents(settlement.whole_tally()) == plain.borne(book.records)
  for stretch in book.records.road.stretches {
    expect cents(settlement.tally_on(stretch.id)) == plain.borne(book.records, on: stretch.id)
  }
}

test "over all the statements, each hauler is credited just what they paid" (
  world: World,
  cycle: Cycle,
) {
  book = world.book()
  var credited = List.filled(book.records.haulers.size, 0), owner_paid = 0
  var charged = 0, ahead = 0
  first = Period.around(Date { year: 2026, month: 1, day: 1 }, cycle)

  // The last installment is at most three periods after the year's last.
  for step in 0..12 / cycle.months + 3 {
    period = Period { cycle, number: first.number + step }
    settlement = settle(book, period)
    owner_paid += paid_by_owner(settlement).units
    ahead += settlement.splits.sum(it => it.installment.credited_ahead().units)
    charged += settlement.whole_tally().cost.units
    for company, statement in statements(settlement) {
      credited[company] += statement.credited.units
    }
  }

  expect charged == world.bills.sum(bill => bill.amount.units)
  expect owner_paid - ahead
    == world.bills.filter(bill => bill.payer is none).sum(bill => bill.amount.units)
  for company, paid in credited {
    expect paid == world.bills.filter(bill => bill.payer == company).sum(bill => bill.amount.units)
  }
}
