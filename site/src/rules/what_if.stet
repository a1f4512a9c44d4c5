// Imagines a period with fewer haulers or one more site.
import unicode
import ./book { Book, has_stretch }
import ./network { Network }
import ./period { Period }
import ./records { Amount, Cost, CostId, Hauler, HaulerId, Load, LoadId, Money, Records, Weight }
import ./records { Tonnes, largest_amount }
import ./road { Stretch, StretchId }
import ./settlement { Settlement, settle, timber_of }

// A site on a new spur from the far end of `junction`. `hauler` is none for a company that's new to
// the road.
pub data Opening {
  junction: StretchId,
  hauler: HaulerId?,
  count: Size,
  timber: Weight,
  gross: Weight,
  spur_upkeep: Amount? = none,
} where timber < gross

// If `wear_follows_traffic`, each wear bill grows or shrinks with the timber on its stretch.
pub data Scenario {
  gone: List<HaulerId> = [],
  opening: Opening? = none,
  wear_follows_traffic: Bool = false,
}

// The imagined period is settled by the same rules as a real one. Its book has the same haulers in
// the same order, and then any newcomer.
pub fn imagine(real: Settlement, scenario: Scenario) -> Settlement {
  spec was = real.book.records
  spec now = result.book.records
  spec staying =
    was.loads.filter(load => real.period.has(load.date) and not scenario.gone.has(load.hauler))

  claim result.period == real.period and keeps_road_and_haulers(was, now)

  // The period's loads are as they were, less those of the haulers who have gone.
  claim every load in now.loads { not scenario.gone.has(load.hauler) }
  claim staying.size <= now.loads.size
    and every at, load in staying { is_same_load(now.loads[at], load) }

  // Any other loads are the new site's, and it has as many as were asked for.
  claim if scenario.opening is none { now.loads.size == staying.size }
  claim if scenario.opening is some(opening) {
    has_opened(was, now, opening) and every at in staying.size..now.loads.size {
      is_new_load(now.loads[at], now, opening, real.period)
    }
  }

  claim if scenario.opening is some(opening)
      and hauler_of(opening, now) is some(hauler)
      and not scenario.gone.has(hauler) {
    now.loads.size == staying.size + opening.count
  }

  // Unless wear follows the traffic, the bills are the period's own, and then any for the new spur.
  claim if not scenario.wear_follows_traffic {
    real.splits.size <= now.costs.size
      and (every at, it in real.splits { is_same_cost(now.costs[at], it.installment.cost) })
      and every at in real.splits.size..now.costs.size {
        not has_stretch(was, now.costs[at].stretch)
      }
  }

  var records = Records {
    ..real.book.records,
    costs: real.splits.map(it => it.installment.cost),
    loads: real.loads(),
  }

  if scenario.opening is some(opening) { open_site(edit records, opening, real.period) }

  // The loads are now the period's own and then the new site's, and each part is filtered by
  // itself.
  spec opened = records.loads
  spec count = real.loads().size
  prove opened == real.loads() + opened[count..]
  prove every n in 0..=was.loads.size {
    was.loads[..n]
        .filter(load => real.period.has(load.date))
        .filter(load => not scenario.gone.has(load.hauler))
      == was.loads[..n].filter(
        load => real.period.has(load.date) and not scenario.gone.has(load.hauler)
      )
  }

  prove real.loads().filter(load => not scenario.gone.has(load.hauler)) == staying

  records.loads.retain(load => not scenario.gone.has(load.hauler))
  proof filter_join(opened[..count], opened[count..], load => not scenario.gone.has(load.hauler))
  prove records.loads
    == staying + opened[count..].filter(load => not scenario.gone.has(load.hauler))

  // The new site's loads all have one hauler, so they all stay if that hauler does.
  prove if scenario.opening is some(opening)
      and hauler_of(opening, records) is some(hauler)
      and not scenario.gone.has(hauler) {
    records.loads.size == staying.size + opening.count
  } by {
    filter_all(opened[count..], load => not scenario.gone.has(load.hauler))
  }

  if scenario.wear_follows_traffic {
    records.costs = records.costs.filter_map(cost => rescaled(cost, real, records))
  }

  renumber(edit records)
  settle(
    Book.of(records) catch _ { panic("a scenario only names what's in its book") },
    real.period,
  )
}

// Whether two entries are the same but for their numbers.
pub spec fn is_same_load(a: Load, b: Load) -> Bool { a == Load { ..b, id: a.id } }

pub spec fn is_same_cost(a: Cost, b: Cost) -> Bool {
  a == Cost { ..b, id: a.id, invoice: a.invoice }
}

// Fresh numbers keep an imagined entry from being taken for a repeat of a real one.
fn renumber(edit records: Records) {
  claim records == Records { ..old records, loads: records.loads, costs: records.costs }
  claim records.loads.size == old records.loads.size
    and every at, load in records.loads { is_same_load(load, (old records).loads[at]) }
  claim records.costs.size == old records.costs.size
    and every at, cost in records.costs { is_same_cost(cost, (old records).costs[at]) }

  for at in 0..records.loads.size { records.loads[at].id = LoadId(at) }
  for at in 0..records.costs.size {
    records.costs[at].id = CostId(at)
    records.costs[at].invoice = "{at}"
  }
}

pub spec fn keeps_road_and_haulers(was: Records, now: Records) -> Bool {
  now.road.has_all_of(was.road)
    and was.haulers.size <= now.haulers.size
    and now.haulers[..was.haulers.size] == was.haulers
}

// Whether the road has gained a last stretch at the opening's junction, and the book a last hauler
// if that's a newcomer.
pub spec fn has_opened(was: Records, now: Records, opening: Opening) -> Bool {
  count = was.road.stretches.size
  now.road.stretches.size == count + 1
    and now.road.stretches[count].parent == opening.junction
    and now.haulers.size == was.haulers.size + if opening.hauler is none { 1 } else { 0 }
}

pub spec fn hauler_of(opening: Opening, now: Records) -> HaulerId? {
  opening.hauler else now.haulers.last()?.id
}

pub spec fn is_new_load(load: Load, now: Records, opening: Opening, period: Period) -> Bool {
  load.date == period.last_day()
    and period.has(load.date)
    and load.timber == opening.timber
    and load.gross == opening.gross
    and load.start == now.road.stretches.last()?.id
    and load.hauler == hauler_of(opening, now)
}

fn open_site(edit records: Records, opening: Opening, period: Period) {
  spec was = old records
  claim keeps_road_and_haulers(was, records) and has_opened(was, records, opening)
  claim records.loads.size == was.loads.size + opening.count
    and records.loads[..was.loads.size] == was.loads
  claim every load in records.loads[was.loads.size..] {
    is_new_load(load, records, opening, period)
  }

  claim was.costs.size <= records.costs.size and records.costs[..was.costs.size] == was.costs
  claim every cost in records.costs[was.costs.size..] { not has_stretch(was, cost.stretch) }

  stretches = copy records.road.stretches
  spur = Stretch {
    id: StretchId(unused_id(stretches.map(it => Int(it.id)))),
    name: unused_name("New spur", stretches.map(it => it.name)),
    parent: opening.junction,
    site: unused_name("New site", stretches.filter_map(it => it.site)),
  }

  records.road =
    Network.of(stretches + [spur], records.road.moves) else panic("the junction is on the road")
  hauler = opening.hauler else add_newcomer(edit records.haulers)

  // The new site's loads take the road as it is at the end of the period.
  date = period.last_day()
  load = Load {
    id: LoadId(0),
    date,
    hauler,
    start: spur.id,
    timber: opening.timber,
    gross: opening.gross,
  }

  records.loads.append(List.filled(opening.count, load))
  if opening.spur_upkeep is some(amount) {
    records.costs.push(Cost {
      id: CostId(0),
      date,
      stretch: spur.id,
      work: "Upkeep",
      kind: :upkeep,
      amount,
    })
  }
}

fn add_newcomer(edit haulers: List<Hauler>) -> HaulerId {
  id = HaulerId(unused_id(haulers.map(it => Int(it.id))))
  haulers.push(Hauler { id, name: unused_name("Newcomer", haulers.map(it => it.name)) })
  id
}

fn unused_id(taken: [Int]) -> Int {
  claim not taken.has(result)

  var id = 0
  while taken.has(id) { id += 1 }

  id
}

fn unused_name(wanted: Str, taken: [Text]) -> Text {
  var name = "{wanted}", number = 1
  while taken.any(it => unicode.name_key(it) == unicode.name_key(name)) {
    number += 1
    name = "{wanted} {number}"
  }

  name
}

// Returns none for a bill that shrinks to nothing. A stretch that carried no timber has no rate to
// go by, so its bills stay as they are.
fn rescaled(cost: Cost, real: Settlement, imagined: Records) -> Cost? {
  spec was = real.book.records.loads
    .filter(
      load => real.period.has(load.date) and real.book.records.road.is_crossed(cost.stretch, load)
    )
    .sum(load => load.timber.units)
  spec now = imagined.loads
    .filter(load => real.period.has(load.date) and imagined.road.is_crossed(cost.stretch, load))
    .sum(load => load.timber.units)

  claim if cost.kind is not :wear or was == 0 { result == cost }
  claim if result is some(bill) { bill == Cost { ..cost, amount: bill.amount } }

  claim if cost.kind is :wear and was > 0 {
    is_scaled(result?.amount.units else 0, cost.amount, now, was)
  }

  before = timber_of(real.loads_over(cost.stretch))
  if cost.kind is not :wear or before == 0 { return cost }
  catchment = imagined.road.catchment(cost.stretch, real.period)
  after = timber_of(imagined.loads.filter(load => catchment.has(load)))
  Cost { ..cost, amount: try Amount.of(scaled(cost.amount, after, before)) }
}

// Whether `cents` is `now / was` of a bill, to the nearest cent with half a cent going up, or else
// is the largest bill when that would be more.
spec fn is_scaled(cents: Int, bill: Money, now: Int, was: Int) -> Bool {
  0 <= cents <= largest_amount.units
    and (2 * cents - 1) * was <= 2 * bill.units * now
    and (2 * bill.units * now < (2 * cents + 1) * was or cents == largest_amount.units)
}

fn scaled(bill: Money, after: Tonnes, before: Tonnes) -> Money {
  claim if bill > 0 and after >= 0 and before > 0 {
    is_scaled(result.units, bill, after.units, before.units)
  }

  min(bill.mul_div(after.units, before.units, :half_up) else largest_amount, largest_amount)
}
