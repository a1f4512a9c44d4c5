import ./creek { ash, cole, creek, load, north, south, spur, trunk }

fn names(book: Book) -> List<Text> { book.records.road.stretches.map(it => it.name) }

test "a new stretch takes its place in the outline" {
  book = changed(creek(), :put_stretch(Stretch { id: StretchId(9), name: "Top", parent: north }))
  expect names(book) == ["Main", "North", "Top", "South", "Old Spur"]
}

test "a stretch moves with its branches, and its loads take the new route" {
  book =
    changed(changed(creek(), :move_stretch(north, spur, none)), :move_stretch(spur, trunk, south))
  expect names(book) == ["Main", "Old Spur", "North", "South"]
  expect book.records.road.route(north).map(it => it.name) == ["North", "Old Spur", "Main"]
}

test "a stretch can't branch from itself, or from one of its own branches" {
  expect changed(creek(), :move_stretch(trunk, north, none)) fails :cut_off
  expect changed(creek(), :move_stretch(north, north, none)) fails :cut_off
}

test "nothing can be removed while other records depend on it" {
  for id in [trunk, south, spur] {
    expect changed(creek(), :remove_stretch(id)) fails :missing_stretch
  }

  expect changed(creek(), :remove_hauler(ash)) fails :missing_hauler

  // Cole has no loads now, but still has a repair to be credited.
  without_loads = changed(creek(), :remove_loads([LoadId(4)]))
  expect changed(without_loads, :remove_hauler(cole)) fails :missing_hauler
  expect changed(changed(without_loads, :remove_cost(CostId(4))), :remove_hauler(cole)) succeeds
}

test "putting a load twice adds it once" {
  change = Change.put_loads([load(9, "2026-04-02", ash, south, 10, 20)])
  expect changed(changed(creek(), change), change).records.loads.size == 6
}
