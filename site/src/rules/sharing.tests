import ./creek { cost, creek, north, south, spring, spur, trunk }
import ./records { Amount }
import ./road { StretchId }

// Returns what Ash, Bell, Cole and the owner pay.
fn parts(stretch: StretchId, kind: Kind, amount: Amount) -> List<Money> {
  bill = cost(9, "2026-05-01", stretch, "Work", kind, amount)
  it = split(creek(), Installment { cost: bill, period: spring() })
  it.shares.map(share => share.amount) + [it.left_to_owner]
}

test "upkeep is shared equally, and an odd cent goes to the hauler who's listed first" {
  expect parts(trunk, :upkeep, 100) == [33.34, 33.33, 33.33, 0]
  expect parts(trunk, :upkeep, 0.02) == [0.01, 0.01, 0, 0]
}

test "wear is shared by tonnes of timber" {
  expect parts(trunk, :wear, 1000) == [500, 400, 100, 0]
  expect parts(north, :wear, 100) == [83.33, 0, 16.67, 0]
}

test "a hauler who used a stretch only in another period pays nothing for it" {
  expect parts(north, :upkeep, 100) == [50, 0, 50, 0]
}

test "a bridge upgrade is shared by the loads that were over its old limit" {
  expect parts(trunk, :bridge(45), 500) == [0, 500, 0, 0]
  expect parts(trunk, :bridge(44.99), 500) == [250, 250, 0, 0]
  expect parts(trunk, :bridge(30), 600) == [400, 200, 0, 0]
}

test "the owner is left with an unused stretch, and with a bridge that no truck needed" {
  expect parts(spur, :wear, 80) == [0, 0, 0, 80]
  expect parts(south, :bridge(58), 500) == [0, 0, 0, 500]
}

test "the largest bill is split without loss" {
  expect parts(trunk, :upkeep, 100_000_000) == [33_333_333.34, 33_333_333.33, 33_333_333.33, 0]
}
