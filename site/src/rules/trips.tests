import ./creek { creek, spring }
import ./settlement { settle }
import ./statement { statement_for }

test "a load bears its part of each charge" {
  settlement = settle(creek(), spring())
  [first, second] = trips(settlement, statement_for(settlement, 0)) else panic("Ash has two loads")

  // These are the mowing, the grading and the gravel, for loads of 30 t and 20 t.
  expect first.parts == [16.67, 300, 300] and first.total == 616.67
  expect second.parts == [16.67, 200, 200] and second.total == 416.67
}
