// Compares What if with the plain model, on generated roads and scenarios.
import ./comparison { compare }
import ./creek { day, spring }
import ./network { Network }
import ./plain
import ./records { Amount, Cost, CostId, Hauler, HaulerId, Load, LoadId, Money, Records }
import ./records { largest_amount }
import ./road { Stretch, StretchId }
import ./settlement { settle }
import ./what_if { Opening, Scenario, imagine }
import ./world { Company, Mass, Place, World, gross, hauler_id, stretch_id, timber }

// No generated road has these.
const new_spur = StretchId(99)
const newcomer = HaulerId(99)

type Count = Int where 0 <= it <= 4

data Site { place: Place, company: Company?, count: Count, mass: Mass, upkeep: Amount? }
data Plan { gone: Company?, also_gone: Company?, site: Site?, wear_follows_traffic: Bool }

fn Plan.scenario(self) -> Scenario {
  Scenario {
    gone: [@gone, @also_gone].filter_map(it => it).map(it => hauler_id(it)),
    opening: @site.map(site => Opening {
      junction: stretch_id(site.place),
      hauler: site.company.map(it => hauler_id(it)),
      count: site.count,
      timber: timber(site.mass),
      gross: gross(site.mass),
      spur_upkeep: site.upkeep,
    }),
    wear_follows_traffic: @wear_follows_traffic,
  }
}

fn timber_over(records: Records, stretch: StretchId) -> Int {
  records.loads
    .filter(load => plain.is_in_spring(load.date) and plain.crosses(records, load, stretch))
    .sum(load => load.timber.units)
}

fn add_site(edit records: Records, opening: Opening) {
  spur = Stretch { id: new_spur, name: "New spur", parent: opening.junction }
  records.road = Network { ..records.road, stretches: records.road.stretches + [spur] }
  if opening.hauler is none {
    records.haulers.push(Hauler { id: newcomer, name: "Newcomer" })
  }

  // The new spur is on the road as it is on the period's last day.
  date = day("2026-06-30")
  for _ in 0..opening.count {
    records.loads.push(Load {
      id: LoadId(0),
      date,
      hauler: opening.hauler else newcomer,
      start: new_spur,
      timber: opening.timber,
      gross: opening.gross,
    })
  }

  if opening.spur_upkeep is some(amount) {
    records.costs.push(Cost {
      id: CostId(0),
      date,
      stretch: new_spur,
      work: "Upkeep",
      kind: :upkeep,
      amount,
    })
  }
}

// The records that the manager would have, if the scenario had really happened.
fn as_if(real: Records, scenario: Scenario) -> Records {
  var records = real
  if scenario.opening is some(opening) { add_site(edit records, opening) }
  records.loads.retain(load => not scenario.gone.has(load.hauler))
  if not scenario.wear_follows_traffic { return records }

  var costs = List<Cost>()
  for cost in records.costs {
    (was, now) = (timber_over(real, cost.stretch), timber_over(records, cost.stretch))
    var cents = cost.amount.units
    if cost.kind is :wear and was > 0 {
      cents = min((2 * cents * now + was) / (2 * was), largest_amount.units)
    }

    if Amount.of(Money.units(cents)) is some(amount) { costs.push(Cost { ..cost, amount }) }
  }

  Records { ..records, costs }
}

test "a scenario's shares are the plain model's, as if it had really happened" (
  world: World,
  plan: Plan,
) {
  book = world.book()
  real = settle(book, spring())
  shifts = compare(real, imagine(real, plan.scenario()))

  // A newcomer is in both sets of records, so that their figures line up.
  after = as_if(book.records, plan.scenario())
  before = Records { ..book.records, haulers: after.haulers }
  expect shifts.map(it => it.before.units) == plain.borne(before)
  expect shifts.map(it => it.after.units) == plain.borne(after)

  var changes = List.filled(shifts.size, List<(Text, Int)>())
  for stretch in after.road.stretches {
    (was, now) = (plain.borne(before, on: stretch.id), plain.borne(after, on: stretch.id))
    for payer in 0..shifts.size {
      if now[payer] != was[payer] { changes[payer].push((stretch.name, now[payer] - was[payer])) }
    }
  }

  expect shifts.map(it => it.by_stretch.map(((stretch, change)) => (stretch.name, change.units)))
    == changes
}

test "losing a hauler never lowers another's share by more than the odd cents" (
  world: World,
  gone: Company,
) {
  real = settle(world.book(), spring())
  for payer, shift in compare(real, imagine(real, Scenario { gone: [hauler_id(gone)] })) {
    if payer == gone {
      expect shift.after == 0
    } else {
      expect shift.after.units >= shift.before.units - real.splits.size
    }
  }
}
