// The changes that can be made to a book. Each one gives a new book, or is refused whole.
import extra/viewers/nesting
import ./book { Book, Problem }
import ./records { Cost, CostId, Details, Hauler, HaulerId, Load, LoadId }
import ./road { Road, Stretch, StretchId }

// A `put` replaces the record that has the same id, or else adds a new one. So a change that's made
// twice has the effect of one.
pub type Change =
  | set_details(Details)
  | put_stretch(Stretch)
  | move_stretch(id: StretchId, parent: StretchId?, before: StretchId?)
  | remove_stretch(StretchId)
  | put_hauler(Hauler)
  | remove_hauler(HaulerId)
  | put_cost(Cost)
  | remove_cost(CostId)
  | put_loads(List<Load>)
  | remove_loads(List<LoadId>)
  | start_over(Book)

pub fn changed(book: Book, change: Change) -> Book {
  var records = book.records
  match change {
    :set_details(details) => records.details = details
    :put_stretch(stretch) => {
      var stretches = records.road.stretches
      put(edit stretches, stretch, it => it.id == stretch.id)
      records.road = in_outline_order(stretches)
    }
    :move_stretch(id, parent, before) => records.road = moved(records.road, id, parent, before)
    :remove_stretch(id) => {
      rest = records.road.stretches.filter(it => it.id != id)
      records.road = Road.of(rest) else fail Problem.missing_stretch
    }
    :put_hauler(hauler) => put(edit records.haulers, hauler, it => it.id == hauler.id)
    :remove_hauler(id) => records.haulers.retain(it => it.id != id)
    :put_cost(cost) => put(edit records.costs, cost, it => it.id == cost.id)
    :remove_cost(id) => records.costs.retain(it => it.id != id)
    :put_loads(loads) => for load in loads { put(edit records.loads, load, it => it.id == load.id) }
    :remove_loads(ids) => records.loads.retain(it => not ids.has(it.id))
    :start_over(other) => return other
  }

  Book.of(records)
}

fn put<T: Copy + Owned>(edit items: List<T>, item: T, is_same: fn(T) -> Bool) {
  if items.find_where(is_same) is some(at) { items[at] = item } else { items.push(item) }
}

fn moved(road: Road, id: StretchId, parent: StretchId?, before: StretchId?) -> Road {
  stretch = road.find(id) else fail Problem.missing_stretch
  var rest = road.stretches.filter(it => it.id != id)
  rest.insert(rest.find_where(it => before == it.id) else rest.size, Stretch { ..stretch, parent })
  in_outline_order(rest)
}

// Puts each stretch straight after its parent or an earlier sibling's branches.
fn in_outline_order(stretches: [Stretch]) -> Road {
  parents = nesting.parents_of(stretches, it => "{it.id}", it => it.parent.map(id => "{id}"))
  Road.of(nesting.nest(parents).order.map(at => stretches[at])) else fail Problem.cut_off
}
