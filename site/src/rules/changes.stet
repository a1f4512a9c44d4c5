// The changes that can be made to a book. Each one gives a new book, or is refused whole.
import ./book { Book, Problem, agree }
import ./network { Network, in_outline_order }
import ./records { Cost, CostId, Details, Hauler, HaulerId, Load, LoadId, Records }
import ./repeats { check_new_bill, check_new_loads, repeats_bill }
import ./road { Stretch, StretchId }

// A `put` replaces the record that has the same id, or else adds a new one. So a change that's made
// twice has the effect of one.
pub type Change =
  | set_details(Details)
  | put_stretch(Stretch)
  | move_stretch(id: StretchId, parent: StretchId?, before: StretchId?)
  | remove_stretch(StretchId)
  | put_hauler(Hauler)
  | remove_hauler(HaulerId)
  | put_cost(Cost)
  | remove_cost(CostId)
  | put_loads(List<Load>)
  | remove_loads(List<LoadId>)
  | start_over(Book)

// Whether `after` is `before` with the change made, and with every other record as it was.
pub spec fn is_after(change: Change, before: Records, after: Records) -> Bool {
  stretches = before.road.stretches
  match change {
    :set_details(details) => after == Records { ..before, details }
    :put_stretch(stretch) =>
      after == Records { ..before, road: after.road } and has_just(after.road, stretches, stretch)
    :move_stretch(id, parent, _) => after == Records { ..before, road: after.road }
      and any stretch in stretches {
        stretch.id == id and has_just(after.road, stretches, Stretch { ..stretch, parent })
      }
    :remove_stretch(id) => after == Records { ..before, road: after.road }
      and after.road.stretches == stretches.filter(it => it.id != id)
    :put_hauler(hauler) => after == Records { ..before, haulers: after.haulers }
      and is_put(hauler, before.haulers, after.haulers, it => it.id == hauler.id)
    :remove_hauler(id) => after == Records { ..before, haulers: after.haulers }
      and after.haulers == before.haulers.filter(it => it.id != id)
    :put_cost(cost) => after == Records { ..before, costs: after.costs }
      and is_put(cost, before.costs, after.costs, it => it.id == cost.id)
    :remove_cost(id) => after == Records { ..before, costs: after.costs }
      and after.costs == before.costs.filter(it => it.id != id)
    :put_loads(loads) => after == Records { ..before, loads: after.loads }
      and are_put(loads, before.loads, after.loads)
    :remove_loads(ids) => after == Records { ..before, loads: after.loads }
      and after.loads == before.loads.filter(it => not ids.has(it.id))
    :start_over(other) => after == other.records
  }
}

// The item takes the place of the one that it's the same as, or else goes last.
spec fn is_put<T: Equal>(item: T, before: [T], after: [T], is_same: fn(T) -> Bool) -> Bool {
  if not before.any(is_same) { return after == before + [item] }
  after.size == before.size and every at, it in before {
    after[at] == if is_same(it) { item } else { it }
  }
}

// The loads that weren't named keep their places. Each new load is there, unless a later one has
// its id, and nothing else is.
spec fn are_put(loads: [Load], before: [Load], after: [Load]) -> Bool {
  before.size <= after.size
    and (every at, it in before {
      after[at] == it or (after[at].id == it.id and loads.has(after[at]))
    })
    and (every at in before.size..after.size { loads.has(after[at]) })
    and (every at, load in loads {
      after.has(load) or any later in at + 1..loads.size { loads[later].id == load.id }
    })
}

// The road has `stretch` and those of `others` that have another id, in some order.
spec fn has_just(road: Network, others: [Stretch], stretch: Stretch) -> Bool {
  road.stretches.has(stretch)
    and (every it in others { it.id == stretch.id or road.stretches.has(it) })
    and (every it in road.stretches { it == stretch or (it.id != stretch.id and others.has(it)) })
}

pub fn changed(book: Book, change: Change) -> Book {
  claim if succeeds { is_after(change, book.records, result.records) }

  // Nothing depends on a bill, a load or the road's details.
  claim if change is :set_details(_) | :remove_cost(_) | :remove_loads(_) | :start_over(_) {
    succeeds
  }

  spec is_repeat =
    change is :put_cost(cost) and book.records.costs.any(other => repeats_bill(cost, other))
  claim if is_repeat { fails }

  // Otherwise these are only refused if the records would then disagree.
  claim if not is_repeat
      and change is :put_cost(_) | :put_hauler(_) | :remove_hauler(_) | :remove_stretch(_) {
    every after: Records {
      if is_after(change, book.records, after) and agree(after) { succeeds }
    }
  }

  var records = book.records
  match change {
    :set_details(details) => records.details = details
    :put_stretch(stretch) => {
      var stretches = records.road.stretches
      put(edit stretches, stretch, it => it.id == stretch.id)
      records.road = laid_out(stretches)
    }
    :move_stretch(id, parent, before) => records.road = moved(records.road, id, parent, before)
    :remove_stretch(id) => {
      rest = records.road.stretches.filter(it => it.id != id)
      records.road = Network.of(rest, records.road.moves) else fail Problem.missing_stretch
    }
    :put_hauler(hauler) => put(edit records.haulers, hauler, it => it.id == hauler.id)
    :remove_hauler(id) => records.haulers.retain(it => it.id != id)
    :put_cost(cost) => {
      check_new_bill(records.costs, cost)
      put(edit records.costs, cost, it => it.id == cost.id)
    }
    :remove_cost(id) => records.costs.retain(it => it.id != id)
    :put_loads(loads) => {
      put_loads(edit records.loads, loads)
      check_new_loads(records.loads, loads)
    }
    :remove_loads(ids) => records.loads.retain(it => not ids.has(it.id))
    :start_over(other) => return other
  }

  Book.of(records)
}

fn put<T: Copy + Owned>(edit items: List<T>, item: T, is_same: fn(T) -> Bool) {
  if items.find_where(is_same) is some(at) { items[at] = item } else { items.push(item) }
}

fn put_loads(edit all: List<Load>, loads: [Load]) {
  claim are_put(loads, old all, all)

  for load in loads { put(edit all, load, it => it.id == load.id) }
}

fn moved(road: Network, id: StretchId, parent: StretchId?, before: StretchId?) -> Network {
  claim if succeeds {
    any stretch in road.stretches {
      stretch.id == id and has_just(result, road.stretches, Stretch { ..stretch, parent })
    }
  }

  stretch = road.find(id) else fail Problem.missing_stretch
  var rest = road.stretches.filter(it => it.id != id)
  rest.insert(rest.find_where(it => before == it.id) else rest.size, Stretch { ..stretch, parent })
  laid_out(rest)
}

fn laid_out(stretches: [Stretch]) -> Network {
  claim if succeeds {
    every it in stretches { result.stretches.has(it) }
  }

  claim if succeeds {
    every it in result.stretches { stretches.has(it) }
  }

  road = in_outline_order(stretches) else fail Problem.cut_off
  Network.of(road.stretches, []) else fail Problem.cut_off
}
