// Compares the statements with a slow, plain reading of the spec, on generated roads. The model
// calls none of the code that it checks, and works in fractions of a cent.
import time { Date }
import ./book { Book }
import ./period { Cycle, Period }
import ./records { Amount, Cost, CostId, Details, Hauler, HaulerId, Kind, Load, LoadId, Records }
import ./records { Tonnes }
import ./road { Road, Stretch, StretchId }
import ./settlement { settle }
import ./statement { statements }
import ./trips { trips }

const stretch_count = 5
const hauler_count = 3

// With so few of each, loads and bills often meet.
type Place = Int where 0 <= it < stretch_count
type Company = Int where 0 <= it < hauler_count
type Month = Int where 3 <= it <= 7
type Mass = Int where 1 <= it <= 6
type Purpose = upkeep | wear | bridge(Mass)

data Bill { month: Month, place: Place, purpose: Purpose, amount: Amount, payer: Company? }
data Haul { month: Month, place: Place, company: Company, mass: Mass }

// A stretch branches from its entry in `forks` if that's an earlier one, or else from the mill.
data World { forks: [Place; stretch_count], bills: List<Bill>, hauls: List<Haul> }

fn World.crosses(self, start: Int, place: Int) -> Bool {
  start == place or (@forks[start] < start and @crosses(@forks[start], place))
}

fn is_in_spring(month: Int) -> Bool { 4 <= month <= 6 }

fn World.usage(self, bill: Bill, company: Int) -> F64 {
  theirs = @hauls.filter(
    haul => haul.company == company
      and is_in_spring(haul.month)
      and @crosses(haul.place, bill.place)
  )
  match bill.purpose {
    :upkeep => if theirs.is_empty() { 0.0 } else { 1.0 }
    :wear => F64(theirs.sum(haul => haul.mass))
    :bridge(limit) => F64(theirs.count(haul => haul.mass > limit))
  }
}

// Returns none if the company has no part in the bill.
fn World.exact_cents(self, bill: Bill, company: Int) -> F64? {
  if not is_in_spring(bill.month) or @usage(bill, company) == 0.0 { return none }
  var whole = 0.0
  for other in 0..hauler_count { whole += @usage(bill, other) }

  F64(bill.amount.units) * @usage(bill, company) / whole
}

fn in_month(month: Month) -> Date { Date { year: 2026, month, day: 1 } }

// Each truck weighs 10 t when it's empty.
fn gross(mass: Mass) -> Tonnes { Tonnes.units(100 * (mass + 10)) }

fn cost_of(at: Int, bill: Bill) -> Cost {
  kind: Kind = match bill.purpose {
    :upkeep => :upkeep
    :wear => :wear
    :bridge(limit) => :bridge(gross(limit))
  }

  Cost {
    id: CostId(at),
    date: in_month(bill.month),
    stretch: StretchId(bill.place),
    work: "Work",
    kind,
    amount: bill.amount,
    paid_by: bill.payer.map(it => HaulerId(it)),
    invoice: "{at}",
  }
}

fn load_of(at: Int, haul: Haul) -> Load {
  Load {
    id: LoadId(at),
    date: in_month(haul.month),
    hauler: HaulerId(haul.company),
    start: StretchId(haul.place),
    timber: Tonnes.units(100 * haul.mass),
    gross: gross(haul.mass),
  }
}

fn World.book(self) -> Book {
  stretches = List.filled_by(stretch_count, at => Stretch {
    id: StretchId(at),
    name: "Stretch {at}",
    parent: if @forks[at] < at { StretchId(@forks[at]) } else { none },
    site: "Site {at}",
  })

  Book.of(Records {
    details: Details { title: "Road", mill: "Mill", owner: "Owner", cycle: :quarterly },
    road: Road { stretches },
    haulers: List.filled_by(hauler_count, at => Hauler { id: HaulerId(at), name: "Hauler {at}" }),
    costs: List.filled_by(@bills.size, at => cost_of(at, @bills[at])),
    loads: List.filled_by(@hauls.size, at => load_of(at, @hauls[at])),
  })
}

test "every charge is within a cent of the plain model's" (world: World) {
  settlement = settle(world.book(), Period.around(in_month(5), :quarterly))
  for company, statement in statements(settlement) {
    for at, bill in world.bills {
      charges = statement.charges.filter(charge => charge.cost.id == CostId(at))
      match world.exact_cents(bill, company) {
        some(exact) =>
          expect charges.size == 1 and (F64(charges[0].amount.units) - exact).abs() < 1.0
        none => expect charges.is_empty()
      }
    }

    all = trips(settlement, statement)
    expect all.size
      == world.hauls.count(haul => haul.company == company and is_in_spring(haul.month))
    expect all.all(trip => trip.parts.sum(part => part) == trip.total)
  }
}

test "over a year's statements, each hauler is credited just what they paid" (
  world: World,
  cycle: Cycle,
) {
  book = world.book()
  var credited = [0; hauler_count]
  for step in 0..12 / cycle.months {
    period = Period.around(Date { year: 2026, month: 1 + step * cycle.months, day: 1 }, cycle)
    for company, statement in statements(settle(book, period)) {
      credited[company] += statement.credited.units
    }
  }

  for company, cents in credited {
    expect cents == world.bills.filter(bill => bill.payer == company).sum(bill => bill.amount.units)
  }
}
