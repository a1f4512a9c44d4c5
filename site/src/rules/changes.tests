import ./creek { ash, cole, creek, day, load, north, south, spur, trunk }
import ./plain
import ./world { Haul, Place, Reroute, World, load_of, move_of, stretch_id }

fn names(book: Book) -> List<Text> { book.records.road.stretches.map(it => it.name) }

test "a new stretch takes its place in the outline" {
  book =
    changed(creek(), :put_stretch(Stretch { id: StretchId(9), name: "Top", parent: north }, none))
  expect names(book) == ["Main", "North", "Top", "South", "Old Spur"]
}

test "a stretch moves with its branches, and its loads take the new route" {
  book = changed(
    changed(creek(), :move_stretch(north, spur, none, none)),
    :move_stretch(spur, trunk, south, none),
  )
  expect names(book) == ["Main", "Old Spur", "North", "South"]
  expect book.records.road.on(day("2026-04-01")).route(north).map(it => it.name)
    == ["North", "Old Spur", "Main"]
}

test "a stretch can't branch from itself, or from one of its own branches" {
  expect changed(creek(), :move_stretch(trunk, north, none, none)) fails :cut_off(none)
  expect changed(creek(), :move_stretch(north, north, none, none)) fails :cut_off(none)
}

test "nothing can be removed while other records depend on it" {
  for id in [trunk, south, spur] {
    expect changed(creek(), :remove_stretch(id)) fails :missing_stretch
  }

  expect changed(creek(), :remove_hauler(ash)) fails :missing_hauler

  // Cole has no loads now, but still has a repair to be credited.
  without_loads = changed(creek(), :remove_loads([LoadId(4)]))
  expect changed(without_loads, :remove_hauler(cole)) fails :missing_hauler
  expect changed(changed(without_loads, :remove_cost(CostId(4))), :remove_hauler(cole)) succeeds
}

test "putting a load twice adds it once" {
  change = Change.put_loads([load(9, "2026-04-02", ash, south, 10, 20)])
  expect changed(changed(creek(), change), change).records.loads.size == 6
}

// The stretches from `parent` outward, each followed by its own branches.
fn outline(stretches: [Stretch], parent: StretchId? = none) -> List<Stretch> {
  var all = List<Stretch>()
  for it in stretches.filter(branch => branch.parent == parent) {
    all.push(it)
    all.append(outline(stretches, parent: it.id))
  }

  all
}

// A stretch is dragged to a place among its new siblings, or else given its parent in the form.
data Drag { place: Place, parent: Place?, is_dragged: Bool, siblings_before: Place }

test "a move is refused only if it makes a loop, and keeps the other stretches in order" (
  world: World,
  moves: List<Drag>,
) {
  var book = World { ..world, reroutes: [] }.book()
  for move in moves {
    was = copy book.records
    (id, parent) = (stretch_id(move.place), move.parent.map(it => stretch_id(it)))
    stretch = Stretch { ..was.road.find(id) else panic("each place is a stretch"), parent }
    var expected = was.road.stretches.map(it => if it.id == id { stretch } else { it })
    var change = Change.put_stretch(stretch, none)
    if move.is_dragged {
      siblings = expected.filter(it => it.id != id and it.parent == parent)
      count = min(move.siblings_before, siblings.size)
      change = :move_stretch(id, parent, siblings.get(count)?.id, none)
      expected = siblings[..count]
        + [stretch]
        + siblings[count..]
        + expected.filter(it => it.parent != parent)
    }

    if parent is some(start)
        and plain.way(was.road.stretches, [], start, day("2026-04-01")).has(id) {
      expect changed(book, change) fails :cut_off(none)
    } else {
      book = changed(book, change)
      expect book.records == Records { ..was, road: Network { stretches: outline(expected) } }
    }
  }
}

type Step = put(Reroute) | drag(Reroute, Place?) | correct(Reroute) | remove(Place)

// The days on which a generated road can change, and one before them all.
fn days() -> List<Date> {
  [2, 3, 4, 5, 6, 7].flat_map(month => [day("2026-0{month}-01"), day("2026-0{month}-02")])
}

test "a dated move is refused just if it makes a loop on some day, and changes no other route" (
  world: World,
  step: Step,
) {
  book = world.book()
  var stretches = copy book.records.road.stretches, moves = copy book.records.road.moves
  change: Change = match step {
    :put(reroute) | :drag(reroute, _) => {
      move = move_of(reroute)
      moves = moves.filter(it => (it.stretch, it.date) != (move.stretch, move.date)) + [move]
      if step is :drag(_, before) {
        :move_stretch(move.stretch, move.parent, before.map(it => stretch_id(it)), move.date)
      } else {
        :put_stretch(Stretch { ..stretches[reroute.place], parent: move.parent }, move.date)
      }
    }
    :correct(reroute) => {
      stretches[reroute.place].parent = move_of(reroute).parent
      :put_stretch(stretches[reroute.place], none)
    }
    :remove(at) => {
      if at >= moves.size { return }
      move = moves.remove(at)
      :remove_move(move.stretch, move.date)
    }
  }

  ways = days().flat_map(date => stretches.map(it => plain.way(stretches, moves, it.id, date)))
  if ways.any(way => way.size > stretches.size) {
    expect changed(book, change) fails :cut_off(_)
    return
  }

  road = changed(book, change).records.road
  expect Set.of(road.moves) == Set.of(moves)
  expect ways
    == days().flat_map(date => stretches.map(it => road.on(date).route(it.id).map(leg => leg.id)))
}

test "a stretch that has moved can be put anywhere among its new siblings" {
  may = day("2026-05-01")
  book = changed(creek(), :move_stretch(north, spur, none, may))
  first = changed(book, :move_stretch(south, spur, north, may))
  expect first.records.road.on(may).branches(spur).map(it => it.id) == [south, north]
  last = changed(first, :move_stretch(south, spur, none, may))
  expect last.records.road.on(may).branches(spur).map(it => it.id) == [north, south]
}

test "a stretch can't be deleted while a move is of it, or leads to it or from it" {
  (top, tip, may) = (StretchId(8), StretchId(9), day("2026-05-01"))
  var book = changed(creek(), :put_stretch(Stretch { id: top, name: "Top" }, none))
  book = changed(book, :put_stretch(Stretch { id: tip, name: "Tip" }, none))
  rerouted = changed(book, :move_stretch(tip, top, none, may))
  for id in [top, tip] {
    expect changed(rerouted, :remove_stretch(id)) fails :needed_by(_)
  }

  expect changed(changed(rerouted, :remove_move(tip, may)), :remove_stretch(top)) succeeds
  book = changed(book, :move_stretch(tip, top, none, none))
  book = changed(book, :move_stretch(tip, trunk, none, may))
  expect changed(book, :remove_stretch(top)) fails :missing_stretch
}

type SmallId = Int where 0 <= it < 8

test "good loads are always taken, in place of those with their ids or else at the end" (
  world: World,
  hauls: List<(SmallId, Haul)>,
) {
  book = world.book()
  loads = hauls.map(((id, haul)) => load_of(id, haul))
  var by_id = Map<LoadId, Load>()
  for it in book.records.loads + loads { by_id[it.id] = it }

  expect changed(book, :put_loads(loads)).records
    == Records { ..book.records, loads: by_id.values() }
}

test "a repeated bill is refused with the one that's already entered, wherever the two are" (
  world: World,
  edited: SmallId,
) {
  book = world.book()
  id = CostId(edited)
  for entered in book.records.costs.filter(it => it.id != id) {
    expect refusal(book, :put_cost(Cost { ..entered, id })) == :repeated_bill(entered)
  }
}

fn refusal(book: Book, change: Change) -> Problem? {
  _ = changed(book, change) catch problem { return problem }
  none
}
