import ./creek { creek, day, north, south, spur, trunk }

fn move(stretch: StretchId, date: Str, parent: StretchId?) -> Move {
  Move { stretch, date: day(date), parent }
}

fn with_moves(moves: [Move]) -> Network? { Network.of(creek().records.road.stretches, moves) }

fn way_from_north(network: Network, date: Str) -> Text {
  network.on(day(date)).route(north).map(it => it.name).join(", ")
}

test "a stretch has the route of its latest move, from that move's own day" {
  moves = [move(north, "2026-06-01", none), move(north, "2026-05-01", spur)]
  network = with_moves(moves + [move(spur, "2026-05-10", south)]) else panic("that's a road")
  expect way_from_north(network, "2026-04-30") == "North, Main"
  expect way_from_north(network, "2026-05-01") == "North, Old Spur, Main"
  expect way_from_north(network, "2026-05-31") == "North, Old Spur, South, Main"
  expect way_from_north(network, "9999-12-31") == "North"
  expect network.on(day("2026-05-10")).stretches.map(it => it.id) == [trunk, south, spur, north]
}

test "no stretch can be cut off from the mill, even for a day" {
  there = move(north, "2026-05-01", south)
  back = move(north, "2026-06-01", trunk)
  expect with_moves([there, back, move(south, "2026-05-31", north)]) is none
  expect with_moves([there, back, move(south, "2026-06-01", north)]) is not none
  expect with_moves([move(north, "2026-05-01", StretchId(9))]) is none
}

test "a move is of one of the road's stretches, which has just one on each day" {
  expect with_moves([move(StretchId(9), "2026-05-01", trunk)]) is none
  expect with_moves([move(north, "2026-05-01", south), move(north, "2026-05-01", spur)]) is none
}
