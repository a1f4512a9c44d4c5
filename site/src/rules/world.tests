// Small generated roads, for the tests that compare the rules with the plain model.
import time { Date }
import ./book { Book }
import ./creek { checked }
import ./network { Move, Network }
import ./records { Amount, Cost, CostId, Details, Hauler, HaulerId, Kind, Load, LoadId, Records }
import ./records { Tonnes }
import ./road { Stretch, StretchId }

const stretch_count = 5
const hauler_count = 3

// With so few of each, loads and bills often meet.
pub type Place = Int where 0 <= it < stretch_count
pub type Company = Int where 0 <= it < hauler_count
pub type Month = Int where 3 <= it <= 7
pub type Mass = Int where 1 <= it <= 6
pub type Periods = Int where 1 <= it <= 4
pub type Purpose = upkeep | wear | bridge(Mass, Periods)

pub data Bill { month: Month, place: Place, purpose: Purpose, amount: Amount, payer: Company? }
pub data Haul { month: Month, place: Place, company: Company, mass: Mass, has_trailer: Bool }

// Loads are on the first of the month, so a move is on a load's day or just after it.
pub data Reroute { month: Month, is_late: Bool, place: Place, parent: Place? }

// A stretch branches from its entry in `forks` if that's an earlier one, or else from the mill.
pub data World {
  forks: [Place; stretch_count],
  bills: List<Bill>,
  hauls: List<Haul>,
  reroutes: List<Reroute>,
}

// Ids run the other way from places in the book, so that one can't pass for the other.
pub fn hauler_id(company: Int) -> HaulerId { HaulerId(hauler_count - company) }

pub fn stretch_id(place: Int) -> StretchId { StretchId(stretch_count - place) }

fn in_month(month: Month) -> Date { Date { year: 2026, month, day: 1 } }

pub fn timber(mass: Mass) -> Tonnes { Tonnes.units(101 * mass) }

// With a trailer, a truck weighs as much as one that carries two sizes more.
pub fn gross(mass: Mass, has_trailer: Bool = false) -> Tonnes {
  Tonnes.units(101 * (mass + if has_trailer { 12 } else { 10 }))
}

pub fn cost_of(at: Int, bill: Bill) -> Cost {
  kind: Kind = match bill.purpose {
    :upkeep => :upkeep
    :wear => :wear
    :bridge(limit, _) => :bridge(gross(limit))
  }

  Cost {
    id: CostId(at),
    date: in_month(bill.month),
    stretch: stretch_id(bill.place),
    work: "Work",
    kind,
    amount: bill.amount,
    paid_by: bill.payer.map(it => hauler_id(it)),
    invoice: "{at}",
    // A book refuses more installments than there are cents.
    spread_over: if bill.purpose is :bridge(_, periods) {
      min(periods, bill.amount.units)
    } else {
      1
    },
  }
}

pub fn load_of(at: Int, haul: Haul) -> Load {
  Load {
    id: LoadId(at),
    date: in_month(haul.month),
    hauler: hauler_id(haul.company),
    start: stretch_id(haul.place),
    timber: timber(haul.mass),
    gross: gross(haul.mass, has_trailer: haul.has_trailer),
  }
}

pub fn move_of(reroute: Reroute) -> Move {
  Move {
    stretch: stretch_id(reroute.place),
    date: in_month(reroute.month).with_day(if reroute.is_late { 2 } else { 1 }),
    parent: reroute.parent.map(it => stretch_id(it)),
  }
}

pub fn World.book(self) -> Book {
  stretches = List.filled_by(stretch_count, at => Stretch {
    id: stretch_id(at),
    name: "Stretch {at}",
    parent: if @forks[at] < at { stretch_id(@forks[at]) } else { none },
    site: "Site {at}",
  })

  // A move that the road can't have is left out.
  var road = Network { stretches }
  for reroute in @reroutes {
    road = Network.of(stretches, road.moves + [move_of(reroute)]) else continue
  }

  checked(Records {
    details: Details { title: "Road", mill: "Mill", owner: "Owner", cycle: :quarterly },
    road,
    haulers: List.filled_by(hauler_count, at => Hauler { id: hauler_id(at), name: "Hauler {at}" }),
    costs: List.filled_by(@bills.size, at => cost_of(at, @bills[at])),
    loads: List.filled_by(@hauls.size, at => load_of(at, @hauls[at])),
  })
}
