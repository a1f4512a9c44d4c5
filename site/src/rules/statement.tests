import ./creek { creek, day, spring }
import ./settlement { settle }
import ./period { Period }

test "a statement has the hauler's part of each bill that they share" {
  [ash, bell, _] = statements(settle(creek(), spring())) else panic("there are three haulers")
  expect ash.charges.map(
    it => "{it.installment.cost.work} {it.weight}/{it.total_weight} {it.amount}"
  ) == ["Mowing 1/3 33.34", "Grading 5000/10000 500.00", "Gravel 5000/6000 500.00"]
  expect bell.charges.map(it => it.installment.cost.work) == ["Mowing", "Grading", "New deck"]
  expect ash.credits.is_empty() and ash.balance == 1033.34
}

test "a hauler who paid for a repair is credited all of it, and still bears their own part" {
  cole = statement_for(settle(creek(), spring()), 2)
  expect cole.charged == 233.33 and cole.credited == 600 and cole.balance == -366.67
}

test "a repair is credited even if the hauler who paid for it hauled nothing" {
  winter = settle(creek(), Period.around(day("2026-01-01"), :quarterly))
  expect statements(winter).map(it => it.balance) == [-300, 300, 0]
  expect paid_by_owner(winter) == 0
}
