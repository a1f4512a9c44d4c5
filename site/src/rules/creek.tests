// A small road for the tests, with figures that can be worked out by hand.
//
//     Mill ── Main ─┬─ North (Birch Block)
//                   ├─ South (Cedar Block)
//                   └─ Old Spur
import time { Date }
import ./book { Book }
import ./network { Network }
import ./period { Period }
import ./records { Amount, Cost, CostId, Details, Hauler, HaulerId, Kind, Load, LoadId }
import ./records { Payment, PaymentId, Records, Weight }
import ./road { Stretch, StretchId }

pub const trunk = StretchId(1)
pub const north = StretchId(2)
pub const south = StretchId(3)
pub const spur = StretchId(4)

pub const ash = HaulerId(1)
pub const bell = HaulerId(2)
pub const cole = HaulerId(3)

pub fn day(text: Str) -> Date { Date.parse(text) else panic("that isn't a date") }

pub fn spring() -> Period { Period.around(day("2026-04-01"), :quarterly) }

pub fn cost(id: Int, date: Str, stretch: StretchId, work: Str, kind: Kind, amount: Amount) -> Cost {
  Cost { id: CostId(id), date: day(date), stretch, work, kind, amount }
}

pub fn load(
  id: Int,
  date: Str,
  hauler: HaulerId,
  start: StretchId,
  timber: Weight,
  gross: Weight,
) -> Load {
  Load { id: LoadId(id), date: day(date), hauler, start, timber, gross, ticket: "T{id}" }
}

pub fn payment(id: Int, date: Str, hauler: HaulerId, amount: Amount) -> Payment {
  Payment { id: PaymentId(id), date: day(date), hauler, direction: :payment, amount }
}

// In spring, Ash hauls 50 t from the north, Bell 40 t from the south, and Cole 10 t from the north.
// Only Bell's truck is over the bridge's limit, though one of Ash's is right on it.
pub fn creek_records() -> Records {
  Records {
    details: Details {
      title: "Creek Road",
      mill: "Creek Mill",
      owner: "Creek Estate",
      cycle: :quarterly,
    },
    road: Network {
      stretches: [
        Stretch { id: trunk, name: "Main" },
        Stretch { id: north, name: "North", parent: trunk, site: "Birch Block" },
        Stretch { id: south, name: "South", parent: trunk, site: "Cedar Block" },
        Stretch { id: spur, name: "Old Spur", parent: trunk },
      ],
    },
    haulers: [
      Hauler { id: ash, name: "Ash" },
      Hauler { id: bell, name: "Bell" },
      Hauler { id: cole, name: "Cole" },
    ],
    costs: [
      cost(1, "2026-04-01", trunk, "Mowing", :upkeep, 100),
      cost(2, "2026-05-10", trunk, "Grading", :wear, 1000),
      cost(3, "2026-05-20", trunk, "New deck", :bridge(45), 500),
      Cost { ..cost(4, "2026-06-30", north, "Gravel", :wear, 600), paid_by: cole, invoice: "C-7" },
      cost(5, "2026-06-01", spur, "Culvert", :upkeep, 80),
      Cost { ..cost(6, "2026-03-31", trunk, "Plowing", :upkeep, 300), paid_by: ash },
    ],
    loads: [
      load(1, "2026-04-01", ash, north, 30, 45),
      load(2, "2026-04-15", bell, south, 40, 58),
      load(3, "2026-05-02", ash, north, 20, 35),
      load(4, "2026-06-30", cole, north, 10, 22),
      load(5, "2026-03-31", bell, north, 25, 41),
    ],
  }
}

pub fn checked(take records: Records) -> Book {
  Book.of(records) catch _ { panic("the test's records disagree") }
}

pub fn creek() -> Book { checked(creek_records()) }

// The same road with more entries, which were made out of order. Cole has a heavy load from the
// south and a second repair, and the north has a bridge that no truck needed.
pub fn busy_creek() -> Book {
  var records = creek_records()
  records.costs += [
    Cost { ..cost(7, "2026-04-20", south, "Ditching", :upkeep, 90), paid_by: cole },
    cost(8, "2026-04-05", north, "Piers", :bridge(60), 200),
    cost(9, "2026-04-10", trunk, "Brushing", :upkeep, 30),
  ]
  records.loads.push(load(6, "2026-04-09", cole, south, 25, 50))
  checked(records)
}
