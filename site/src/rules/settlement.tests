import ./creek { ash, creek, day, north, south, spring, spur, trunk }

test "each stretch's bills are added up for each hauler" {
  it = settle(creek(), spring())
  expect it.tally_on(trunk)
    == Tally { cost: 1600, charges: [533.34, 933.33, 133.33], left_to_owner: 0 }
  expect it.tally_on(north) == Tally { cost: 600, charges: [500, 0, 100], left_to_owner: 0 }
  expect it.tally_on(south) == Tally { cost: 0, charges: [0, 0, 0], left_to_owner: 0 }
  expect it.tally_on(spur) == Tally { cost: 80, charges: [0, 0, 0], left_to_owner: 80 }
  expect it.whole_tally()
    == Tally { cost: 2280, charges: [1033.34, 933.33, 233.33], left_to_owner: 80 }
}

test "a period has only its own bills and loads" {
  winter = settle(creek(), Period.around(day("2026-03-31"), :quarterly))
  expect winter.whole_tally() == Tally { cost: 300, charges: [0, 300, 0], left_to_owner: 0 }
  expect winter.loads().map(load => load.ticket) == ["T5"]
}

test "a stretch carries the timber from every site beyond it" {
  it = settle(creek(), spring())
  expect [trunk, north, south, spur].map(id => timber_of(it.loads_over(id))) == [100, 60, 40, 0]
  expect timber_of(it.loads_over(trunk), hauler: ash) == 50
}
