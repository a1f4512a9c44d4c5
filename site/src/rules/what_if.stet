// Imagines a period with fewer haulers or one more site, and compares it with the real one.
import unicode
import ./book { Book }
import ./period { Period }
import ./records { Amount, Cost, CostId, Hauler, HaulerId, Load, LoadId, Money, Records, Weight }
import ./records { largest_amount }
import ./road { Road, Stretch, StretchId }
import ./settlement { Settlement, Tally, cents_borne, settle, stretches_add_up, timber_of }

// A site on a new spur from the far end of `junction`. `hauler` is none for a company that's new to
// the road.
pub data Opening {
  junction: StretchId,
  hauler: HaulerId?,
  count: Size,
  timber: Weight,
  gross: Weight,
  spur_upkeep: Amount? = none,
} where timber < gross

// If `wear_follows_traffic`, each wear bill grows or shrinks with the timber on its stretch.
pub data Scenario {
  gone: List<HaulerId> = [],
  opening: Opening? = none,
  wear_follows_traffic: Bool = false,
}

// The imagined period is settled by the same rules as a real one. Its book has the same haulers in
// the same order, and then any newcomer.
pub fn imagine(real: Settlement, scenario: Scenario) -> Settlement {
  claim every load in result.book.records.loads { not scenario.gone.has(load.hauler) }

  var records = Records {
    ..real.book.records,
    costs: real.splits.map(it => it.cost),
    loads: real.loads(),
  }

  if scenario.opening is some(opening) { open_site(edit records, opening, real.period) }
  records.loads.retain(load => not scenario.gone.has(load.hauler))
  if scenario.wear_follows_traffic {
    records.costs = records.costs.filter_map(cost => rescaled(cost, real, records))
  }

  // Fresh numbers keep an imagined entry from being taken for a repeat of a real one.
  for at in 0..records.loads.size { records.loads[at].id = LoadId(at) }
  for at in 0..records.costs.size {
    records.costs[at].id = CostId(at)
    records.costs[at].invoice = "{at}"
  }

  settle(
    Book.of(records) catch _ { panic("a scenario only names what's in its book") },
    real.period,
  )
}

fn open_site(edit records: Records, opening: Opening, period: Period) {
  stretches = copy records.road.stretches
  spur = Stretch {
    id: StretchId(unused_id(stretches.map(it => Int(it.id)))),
    name: unused_name("New spur", stretches.map(it => it.name)),
    parent: opening.junction,
    site: unused_name("New site", stretches.filter_map(it => it.site)),
  }

  records.road = Road.of(stretches + [spur]) else panic("the junction is on the road")
  hauler = opening.hauler else add_newcomer(edit records.haulers)
  date = period.first_day()
  load = Load {
    id: LoadId(0),
    date,
    hauler,
    start: spur.id,
    timber: opening.timber,
    gross: opening.gross,
  }

  records.loads.append(List.filled(opening.count, load))
  if opening.spur_upkeep is some(amount) {
    records.costs.push(Cost {
      id: CostId(0),
      date,
      stretch: spur.id,
      work: "Upkeep",
      kind: :upkeep,
      amount,
    })
  }
}

fn add_newcomer(edit haulers: List<Hauler>) -> HaulerId {
  id = HaulerId(unused_id(haulers.map(it => Int(it.id))))
  haulers.push(Hauler { id, name: unused_name("Newcomer", haulers.map(it => it.name)) })
  id
}

fn unused_id(taken: [Int]) -> Int {
  var id = 0
  while taken.has(id) { id += 1 }

  id
}

fn unused_name(wanted: Str, taken: [Text]) -> Text {
  var name = "{wanted}", number = 1
  while taken.any(it => unicode.name_key(it) == unicode.name_key(name)) {
    number += 1
    name = "{wanted} {number}"
  }

  name
}

// Returns none for a bill that shrinks to nothing. A stretch that carried no timber has no rate to
// go by, so its bills stay as they are.
fn rescaled(cost: Cost, real: Settlement, imagined: Records) -> Cost? {
  before = timber_of(real.loads_over(cost.stretch))
  if cost.kind is not :wear or before == 0 { return cost }
  starts = imagined.road.beyond(cost.stretch)
  after = timber_of(imagined.loads.filter(load => starts.has(load.start)))
  bill: Money = cost.amount
  scaled = bill.mul_div(after.units, before.units, :half_up) else largest_amount
  Cost { ..cost, amount: try Amount.of(min(scaled, largest_amount)) }
}

// How one payer's share changes. `hauler` is their place in the imagined book, or none for the
// owner, and `by_stretch` has the stretches where it changes.
pub data Shift { hauler: Size?, before: Money, after: Money, by_stretch: List<(Stretch, Money)> }

// Returns a shift for each hauler, and then the owner's.
pub fn compare(real: Settlement, imagined: Settlement) -> List<Shift> {
  spec road = imagined.book.records.road
  spec payers = imagined.book.records.haulers.size
  spec keeps_the_road = road.has_all_of(real.book.records.road)

  claim result.size == payers + 1
  claim every at, shift in result {
    shift.hauler == if at < payers { some(at) } else { none }
  }

  claim every shift in result {
    shift.after.units == cents_borne(imagined.splits, shift.hauler)
  }

  claim if keeps_the_road {
    every shift in result { shift.before.units == cents_borne(real.splits, shift.hauler) }
  }

  // Each change is that payer's on that stretch, and together they're the whole difference.
  claim every shift in result {
    every (stretch, change) in shift.by_stretch {
      change != 0
        and change.units
          == imagined.cents_on(stretch.id, shift.hauler) - real.cents_on(stretch.id, shift.hauler)
    }
  }

  claim every shift in result {
    shift.by_stretch.sum(((_, change)) => change.units) == shift.after.units - shift.before.units
  }

  stretches = imagined.book.records.road.stretches
  tallies = stretches.map(it => StretchTallies {
    stretch: it,
    before: real.tally_on(it.id),
    after: imagined.tally_on(it.id),
  })

  hauler_count = imagined.book.records.haulers.size

  prove every payer: Size? {
    every it in tallies {
      it.before.part_of(payer).units == real.cents_on(it.stretch.id, payer)
    }
  }

  prove every payer: Size? {
    every it in tallies {
      it.after.part_of(payer).units == imagined.cents_on(it.stretch.id, payer)
    }
  }

  prove every payer: Size? {
    tallies.sum(it => it.before.part_of(payer).units)
      == stretches.sum(it => real.cents_on(it.id, payer))
  }

  prove every payer: Size? {
    tallies.sum(it => it.after.part_of(payer).units)
      == stretches.sum(it => imagined.cents_on(it.id, payer))
  }

  prove every payer: Size? {
    stretches.sum(it => imagined.cents_on(it.id, payer)) == cents_borne(imagined.splits, payer)
  } by {
    stretches_add_up(imagined, road, payer)
  }

  prove every payer: Size? {
    if keeps_the_road {
      stretches.sum(it => real.cents_on(it.id, payer)) == cents_borne(real.splits, payer)
    }
  } by {
    stretches_add_up(real, road, payer)
  }

  List.filled_by(
    hauler_count + 1,
    at => shift_for(tallies, if at < hauler_count { at } else { none }),
  )
}

data StretchTallies { stretch: Stretch, before: Tally, after: Tally }

fn shift_for(tallies: [StretchTallies], payer: Size?) -> Shift {
  claim result.hauler == payer
  claim result.before.units == tallies.sum(it => it.before.part_of(payer).units)
  claim result.after.units == tallies.sum(it => it.after.part_of(payer).units)
  claim every (stretch, change) in result.by_stretch {
    change != 0 and any it in tallies {
      it.stretch == stretch
        and change.units == it.after.part_of(payer).units - it.before.part_of(payer).units
    }
  }

  claim result.by_stretch.sum(((_, change)) => change.units)
    == result.after.units - result.before.units

  changes = tallies.map(it => (it.stretch, it.after.part_of(payer) - it.before.part_of(payer)))
  Shift {
    hauler: payer,
    before: tallies.sum(it => it.before.part_of(payer)),
    after: tallies.sum(it => it.after.part_of(payer)),
    by_stretch: changes.filter(((_, change)) => change != 0),
  }
}
