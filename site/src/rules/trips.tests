import ./creek { ash, checked, cost, creek, creek_records, load, south, spring, trunk }
import ./settlement { settle }
import ./statement { statement_for }

test "a load bears its part of each charge" {
  settlement = settle(creek(), spring())
  [first, second] = trips(settlement, statement_for(settlement, 0)) else panic("Ash has two loads")

  // These are the mowing, the grading and the gravel, for loads of 30 t and 20 t.
  expect first.parts == [16.67, 300, 300] and first.total == 616.67
  expect second.parts == [16.67, 200, 200] and second.total == 416.67
}

test "heavy loads bear a bridge evenly whatever their timber, and a light one bears none of it" {
  var records = creek_records()
  records.costs = [cost(1, "2026-05-20", trunk, "New deck", :bridge(35), 600)]
  records.loads.push(load(6, "2026-05-03", ash, south, 10, 36))
  settlement = settle(checked(records), spring())

  // Ash's trucks weigh 45, 35 and 36 t, and Bell has the third heavy load.
  expect trips(settlement, statement_for(settlement, 0)).map(trip => trip.total) == [200, 0, 200]
}

test "a load bears nothing of a stretch that only its hauler's other loads crossed" {
  var records = creek_records()
  records.loads.push(load(6, "2026-05-03", ash, south, 50, 66))
  settlement = settle(checked(records), spring())
  statement = statement_for(settlement, 0)
  expect statement.charges[3].installment.cost.work == "Gravel"
  expect trips(settlement, statement).map(trip => trip.parts[3]) == [300, 200, 0]
}
