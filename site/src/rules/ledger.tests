import ./changes { Change }
import ./creek { ash, bell, cole, cost, creek, day, load, north, payment, spring, spur, trunk }
import ./records { Cost }
import ./road { Stretch }
import ./steps { closing, entered, today }

// Ash's, Bell's and Cole's, so many periods after the spring.
fn balances(book: Book, steps: Int) -> List<Money> {
  List.filled_by(3, at => Ledger.of(book).balance_by(spring().number + steps, at))
}

fn adjustments(book: Book, steps: Int, payer: Size?) -> List<Text> {
  parts = Ledger.of(book).adjustments(spring().number + steps, payer)
  parts.map(it => "{it.installment.cost.work} {it.share} {it.credit}")
}

test "a balance runs on from period to period, with payments and refunds" {
  book = entered(creek(), [
    :put_payment(payment(1, "2026-07-01", bell, 1000), today),
    :put_payment(Payment { ..payment(2, "2026-10-01", cole, 366.67), direction: :refund }, today),
  ])
  expect [-2, -1, 0, 1, 2].map(steps => balances(book, steps)) == [
    [0, 0, 0],
    [-300, 300, 0],
    [733.34, 1233.33, -366.67],
    [733.34, 233.33, -366.67],
    [733.34, 233.33, 0],
  ]
}

test "a late bill is credited once, though a later load changes its shares again" {
  book = entered(creek(), [
    closing("2026-04-01"),
    :put_cost(Cost { ..cost(9, "2026-05-01", north, "Patching", :wear, 120), paid_by: ash }),
    closing("2026-07-01"),
    :put_loads([load(9, "2026-05-01", cole, north, 40, 44)]),
  ])
  expect balances(book, 0) == balances(creek(), 0) and adjustments(book, 0, 0).is_empty()
  expect adjustments(book, 1, 0) == ["Patching 100.00 120.00"]
  expect adjustments(book, 1, 1).is_empty()
  expect adjustments(book, 2, 0)
    == ["Grading -142.86 0.00", "Gravel -200.00 0.00", "Patching -40.00 0.00"]
  expect adjustments(book, 3, 0).is_empty()
}

test "a late load takes an unused stretch's bill from the owner" {
  book = entered(creek(), [
    closing("2026-04-01"),
    :put_stretch(Stretch { ..creek().records.road.stretches[3], site: "Elm Block" }, none),
    :put_loads([load(9, "2026-05-01", bell, spur, 1, 20)]),
    :put_cost(cost(9, "2026-01-01", trunk, "Signs", :upkeep, 7)),
  ])
  expect adjustments(book, 1, none) == ["Culvert -80.00 0.00", "Signs 0.00 7.00"]
  expect adjustments(book, 1, 1) == ["Grading 5.94 0.00", "Culvert 80.00 0.00", "Signs 7.00 0.00"]
}

// Only Bell's truck is over this limit in the spring, and none is in the winter.
const piers = Cost { ..cost(9, "2026-03-01", trunk, "Piers", :bridge(45), 90.01), spread_over: 3 }

test "a late upgrade's closed installments are adjustments, and its payer is credited once" {
  book = entered(creek(), [closing("2026-04-01"), :put_cost(Cost { ..piers, paid_by: cole })])
  expect balances(book, 0) == balances(creek(), 0)
  expect adjustments(book, 1, 1) == ["Piers 30.00 0.00"]
  expect adjustments(book, 1, 2) == ["Piers 0.00 90.01"]
  expect adjustments(book, 1, none) == ["Piers 30.01 0.00", "Piers 0.00 30.00"]
  expect [1, 2].map(steps => balances(book, steps))
    == [[733.34, 1263.33, -456.68], [733.34, 1263.33, -456.68]]
}

test "a late load shares just its own period's installment anew" {
  book = entered(creek(), [
    :put_cost(piers),
    closing("2026-07-01"),
    :put_loads([load(9, "2026-08-01", ash, north, 30, 46)]),
  ])
  expect adjustments(book, 2, 0) == ["Piers 30.00 0.00"] and adjustments(book, 2, 1).is_empty()
  expect adjustments(book, 2, none) == ["Piers -30.00 0.00"]
}

test "an upgrade can't be changed once its first installment is closed" {
  book = entered(creek(), [:put_cost(piers), closing("2026-03-01")])
  change = each(Change.put_cost(Cost { ..piers, spread_over: 4 }), Change.remove_cost(piers.id))
  expect entered(book, [change]) fails :closed(_)
}
