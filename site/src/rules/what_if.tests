import ./changes { changed }
import ./comparison { Shift, compare }
import ./creek { ash, bell, checked, cole, cost, creek, creek_records, north, spring, spur, trunk }

fn shifts(scenario: Scenario, book: Book = creek()) -> List<Shift> {
  real = settle(book, spring())
  compare(real, imagine(real, scenario))
}

// Returns what each hauler and then the owner would pay.
fn shares(scenario: Scenario) -> List<Money> { shifts(scenario).map(it => it.after) }

// Two heavy loads of 50 t, from beyond the unused spur.
fn opening() -> Opening {
  Opening { junction: spur, hauler: none, count: 2, timber: 50, gross: 70, spur_upkeep: 40 }
}

test "an empty scenario changes nothing" {
  for it in shifts(Scenario { wear_follows_traffic: true }) {
    expect it.before == it.after and it.by_stretch.is_empty()
  }
}

test "when the only heavy hauler leaves, the others share the road and the owner has the bridge" {
  expect shares(Scenario { gone: [bell] }) == [1383.33, 0, 316.67, 580]
  expect shares(Scenario { gone: [ash, bell, cole] }) == [0, 0, 0, 2280]
}

test "a newcomer shares the stretches on their route, and no others" {
  all = shifts(Scenario { opening: opening() })
  expect all.map(it => it.after) == [775, 391.67, 175, 978.33, 0]
  expect all[3].before == 0
  expect all[3].by_stretch.map(((stretch, change)) => "{stretch.name} {change}")
    == ["Main 858.33", "Old Spur 80.00", "New spur 40.00"]
}

test "a hauler who opens a second site is still one user of the shared road" {
  expect shares(Scenario { opening: Opening { ..opening(), hauler: cole } })
    == [783.34, 400, 1136.66, 0]
}

test "if wear follows the traffic, the others' wear stays as it was" {
  expect shares(Scenario { gone: [bell], wear_follows_traffic: true }) == [1050, 0, 250, 580]
  expect shares(Scenario { gone: [ash, bell, cole], wear_follows_traffic: true }) == [0, 0, 0, 680]
}

// What a wear bill on Main comes to, once only Cole's 10 t of the 100 t are left.
fn with_a_tenth_of_the_timber(amount: Amount) -> List<Money> {
  records = Records {
    ..creek_records(),
    costs: [cost(1, "2026-05-10", trunk, "Grading", :wear, amount)],
  }

  scenario = Scenario { gone: [ash, bell], wear_follows_traffic: true }
  imagine(settle(checked(records), spring()), scenario).splits.map(it => it.installment.cost.amount)
}

test "a wear bill shrinks to the nearest cent, and is dropped if that's nothing" {
  expect with_a_tenth_of_the_timber(100.04) == [10]
  expect with_a_tenth_of_the_timber(100.05) == [10.01]
  expect with_a_tenth_of_the_timber(0.05) == [0.01]
  expect with_a_tenth_of_the_timber(0.04).is_empty()
}

test "a scenario copes with names that are taken, and with the largest bill" {
  var book = changed(creek(), :put_hauler(Hauler { id: HaulerId(0), name: "newcomer" }))
  book = changed(
    book,
    :put_stretch(Stretch { id: StretchId(0), name: "New spur", site: "New site" }, none),
  )
  book = changed(book, :put_cost(cost(9, "2026-04-01", north, "Paving", :wear, largest_amount)))
  scenario = Scenario {
    opening: Opening { ..opening(), junction: north },
    wear_follows_traffic: true,
  }

  expect shifts(scenario, book: book).size == 6
}
