// The road that a first visit opens with. It has one of everything: a bridge that only some trucks
// need, a spur that nobody uses, repairs that haulers paid for, and a hauler who comes late.
import time { Date }
import ./rules/book { Book }
import ./rules/network { Network }
import ./rules/records { Amount, Cost, CostId, Details, Hauler, HaulerId, Kind, Load, LoadId }
import ./rules/records { Records, Tonnes }
import ./rules/road { Stretch, StretchId }

table Part    | label: Str      | parent: Part? | site: Str? {
  mill_road   | "Mill Road"     | none          | none
  kettle      | "Kettle Bridge" | :mill_road    | none
  north_fork  | "North Fork"    | :kettle       | "Heron Flats"
  raven_ridge | "Raven Ridge"   | :north_fork   | "Block 14"
  burnt_spur  | "Burnt Spur"    | :north_fork   | none
  lakeshore   | "Lakeshore"     | :kettle       | "Loon Lake"
  south_fork  | "South Fork"    | :mill_road    | none
  quarry_hill | "Quarry Hill"   | :south_fork   | "Block 9"
  moss_hollow | "Moss Hollow"   | :south_fork   | "Fern Gully"
}

// The weights are in tonnes: an empty truck, and its usual load.
table Company | label: Str       | tare: Int | payload: Int {
  alder       | "Alder & Sons"   | 15        | 26
  boreal      | "Boreal Freight" | 20        | 41
  cedar       | "Cedar Line"     | 17        | 29
  dunmore     | "Dunmore Timber" | 11        | 17
}

// A run of loads from one site, with one every `gap` days.
data Run { company: Company, start: Part, first: Str, count: Int, gap: Int }

const runs = [
  Run { company: :alder, start: :north_fork, first: "2026-07-06", count: 20, gap: 4 },
  Run { company: :boreal, start: :lakeshore, first: "2026-07-13", count: 15, gap: 5 },
  Run { company: :cedar, start: :quarry_hill, first: "2026-08-03", count: 18, gap: 3 },
  Run { company: :alder, start: :north_fork, first: "2026-10-02", count: 14, gap: 6 },
  Run { company: :alder, start: :quarry_hill, first: "2026-10-19", count: 9, gap: 7 },
  Run { company: :boreal, start: :raven_ridge, first: "2026-10-05", count: 26, gap: 3 },
  Run { company: :cedar, start: :lakeshore, first: "2026-10-07", count: 16, gap: 4 },
  Run { company: :cedar, start: :quarry_hill, first: "2026-11-02", count: 8, gap: 5 },
  Run { company: :dunmore, start: :moss_hollow, first: "2026-10-14", count: 15, gap: 4 },
]

type Bill = (Str, Part, Str, Kind, Amount, Company?)

const bills: List<Bill> = [
  ("2026-07-08", :mill_road, "Dust control", :upkeep, 1850, none),
  ("2026-08-12", :mill_road, "Summer grading", :wear, 3120, none),
  ("2026-08-20", :kettle, "Bridge inspection", :upkeep, 950, none),
  ("2026-09-02", :lakeshore, "Pothole patching", :wear, 780, :boreal),
  ("2026-09-15", :south_fork, "Brush cutting", :upkeep, 1100, none),
  ("2026-09-22", :moss_hollow, "Reopening the ditches", :upkeep, 1375, none),
  ("2026-10-01", :kettle, "Steel girders", :bridge(46), 14_800, none),
  ("2026-10-09", :north_fork, "Culvert replacement", :upkeep, 2450, :alder),
  ("2026-10-20", :mill_road, "Autumn grading", :wear, 6480, none),
  ("2026-10-21", :kettle, "Grading the approaches", :wear, 1730.50, none),
  ("2026-10-27", :burnt_spur, "Washout repair", :upkeep, 1260, none),
  ("2026-11-04", :raven_ridge, "Gravel on the switchbacks", :wear, 3900, :boreal),
  ("2026-11-10", :south_fork, "Grading", :wear, 2875.25, none),
  ("2026-11-13", :north_fork, "Grading", :wear, 2210, none),
  ("2026-11-18", :moss_hollow, "Slide clearing", :upkeep, 1640, :dunmore),
  ("2026-11-24", :lakeshore, "Rut repair", :wear, 1185, none),
  ("2026-12-03", :quarry_hill, "Ditch cleaning", :upkeep, 890, none),
  ("2026-12-15", :mill_road, "Snow plowing and signs", :upkeep, 3250, none),
]

fn stretch_id(part: Part) -> StretchId { StretchId(Int(part)) }

fn hauler_id(company: Company) -> HaulerId { HaulerId(Int(company)) }

fn date(text: Str) -> Date { Date.parse(text) else panic("the example has a bad date") }

fn stretch_of(part: Part) -> Stretch {
  Stretch {
    id: stretch_id(part),
    name: part.label,
    parent: part.parent.map(it => stretch_id(it)),
    site: part.site,
  }
}

fn cost_at(at: Size) -> Cost {
  (day, part, work, kind, amount, payer) = bills[at]
  Cost {
    id: CostId(at),
    date: date(day),
    stretch: stretch_id(part),
    work,
    kind,
    amount,
    paid_by: payer.map(it => hauler_id(it)),
    invoice: "{2610 + at * 7}",
  }
}

fn loads() -> List<Load> {
  var all = List<Load>()
  for run in runs {
    for step in 0..run.count {
      // No two loads weigh quite the same.
      timber = Tonnes.units(run.company.payload * 100 + (all.size * 37 % 41 - 20) * 10)
      all.push(Load {
        id: LoadId(all.size),
        date: date(run.first).plus_days(step * run.gap) else panic("that's in 2026"),
        hauler: hauler_id(run.company),
        start: stretch_id(run.start),
        timber,
        gross: timber + Tonnes.units(run.company.tare * 100),
      })
    }
  }

  all.sort_by(load => load.date.day_number())
  for at in 0..all.size { all[at].ticket = "{4001 + at}" }

  all
}

pub fn example_book() -> Book {
  records = Records {
    details: Details {
      title: "Kettle Creek Road",
      mill: "Tamarack Mill",
      owner: "Kettle Forest Trust",
      cycle: :quarterly,
    },
    road: Network { stretches: Part.all.map(part => stretch_of(part)) },
    haulers: Company.all.map(company => Hauler { id: hauler_id(company), name: company.label }),
    costs: List.filled_by(bills.size, at => cost_at(at)),
    loads: loads(),
  }

  Book.of(records) catch _ { panic("the example's records disagree") }
}
