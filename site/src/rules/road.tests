fn stretch(id: Int, parent: Int?) -> Stretch {
  Stretch { id: StretchId(id), name: "Stretch {id}", parent: parent.map(it => StretchId(it)) }
}

// Stretches 2 and 3 fork from 1, 4 carries on from 2, and 5 is a second road from the mill.
fn forked_road() -> Road {
  Road {
    stretches: [stretch(1, none), stretch(2, 1), stretch(3, 1), stretch(4, 2), stretch(5, none)],
  }
}

test "a route leads to the mill, and passes the other branches by" {
  road = forked_road()
  expect road.route(StretchId(4)).map(it => Int(it.id)) == [4, 2, 1]
  expect road.route(StretchId(5)).map(it => Int(it.id)) == [5]
  expect road.route(StretchId(9)).is_empty()
}

test "a stretch carries the loads from everything beyond it" {
  road = forked_road()
  expect road.beyond(StretchId(1)).map(id => Int(id)) == [1, 2, 3, 4]
  expect road.beyond(StretchId(3)).map(id => Int(id)) == [3]
}

test "a road can't loop, repeat a stretch or hang from nothing" {
  expect Road.of([stretch(1, 2), stretch(2, 1)]) is none
  expect Road.of([stretch(1, 1)]) is none
  expect Road.of([stretch(1, none), stretch(1, none)]) is none
  expect Road.of([stretch(1, none), stretch(2, 7)]) is none
  expect Road.of([stretch(1, none), stretch(2, 1)]) is not none
}
