// A change is decided on from the book that's showing, and another tab may have changed that by the
// time it's made.
import ./book { Book, Problem }
import ./changes { Change, changed, is_after }
import ./records { Cost, Hauler, Payment, Records }
import ./road { Stretch }

pub type Refusal = changed_meanwhile | problem(Problem)

// Makes a change to `book` that was decided on from `seen`.
pub fn changed_since(seen: Book, book: Book, change: Change) -> Book {
  claim if succeeds { changed(book, change) returns after and after == result }

  // Only starting over can undo something that the person never saw.
  claim if succeeds and change is not :start_over(_) {
    keeps_news(seen.records, book.records, result.records)
  }

  claim if (seen == book or change is :start_over(_)) and changed(book, change) returns _ {
    succeeds
  }

  if not agree_on(change, seen.records, book.records) { fail Refusal.changed_meanwhile }
  after = changed(book, change) catch problem { fail Refusal.problem(problem) }
  proof if change is not :start_over(_) {
    news_is_kept(change, seen.records, book.records, after.records)
  }

  after
}

proof fn news_is_kept(change: Change, seen: Records, now: Records, after: Records) {
  require change is not :start_over(_)
  require agree_on(change, seen, now) and is_after(change, now, after)
  claim keeps_news(seen, now, after)

  prove keeps(seen.road.stretches, now.road.stretches, after.road.stretches, it => it.id)
  prove keeps(seen.road.moves, now.road.moves, after.road.moves, it => (it.stretch, it.date))
  prove keeps(seen.loads, now.loads, after.loads, it => it.id)
}

// Whether the records that a change names are the same in both books, or are in neither.
fn agree_on(change: Change, a: Records, b: Records) -> Bool {
  match change {
    :set_details(_) => a.details == b.details
    :put_stretch(Stretch { id, .. }, _)
      | :move_stretch(id, _, _, _)
      | :remove_move(id, _)
      | :remove_stretch(id) => are_alike(a.road.stretches, b.road.stretches, it => it.id == id)
        and are_alike(a.road.moves, b.road.moves, it => it.stretch == id)
    :put_hauler(Hauler { id, .. }) | :remove_hauler(id) =>
      are_alike(a.haulers, b.haulers, it => it.id == id)
    :put_cost(Cost { id, .. }) | :remove_cost(id) => are_alike(a.costs, b.costs, it => it.id == id)
    :put_loads(loads) => {
      ids = Set.of(loads.map(it => it.id))
      are_alike(a.loads, b.loads, it => ids.has(it.id))
    }
    :remove_loads(ids) => are_alike(a.loads, b.loads, it => ids.has(it.id))
    :put_payment(Payment { id, .. }, _) | :remove_payment(id) =>
      are_alike(a.payments, b.payments, it => it.id == id)
    :close_period(_, _) => have_same_closings(a, b)
    :reopen_period(_) => have_same_closings(a, b)
      and are_alike(a.costs, b.costs, it => it.late_after is not none)
      and are_alike(a.loads, b.loads, it => it.late_after is not none)
      and are_alike(a.payments, b.payments, it => it.late_after is not none)
    :start_over(_) => true
  }
}

fn have_same_closings(a: Records, b: Records) -> Bool {
  a.closed_through == b.closed_through
    and a.details.cycle == b.details.cycle
    and a.issues == b.issues
    and a.later_lists == b.later_lists
}

fn are_alike<T: Equal + Copy + Owned>(a: [T], b: [T], is_named: fn(T) -> Bool) -> Bool {
  a.filter(is_named) == b.filter(is_named)
}

// Whether `after` still has all that was entered, corrected or deleted between `seen` and `now`.
spec fn keeps_news(seen: Records, now: Records, after: Records) -> Bool {
  (now.details == seen.details or after.details == now.details)
    and (now.closed_through == seen.closed_through or after.closed_through == now.closed_through)
    and (now.issues == seen.issues or after.issues == now.issues)
    and (now.later_lists == seen.later_lists or after.later_lists == now.later_lists)
    and keeps(seen.road.stretches, now.road.stretches, after.road.stretches, it => it.id)
    and keeps(seen.road.moves, now.road.moves, after.road.moves, it => (it.stretch, it.date))
    and keeps(seen.haulers, now.haulers, after.haulers, it => it.id)
    and keeps(seen.costs, now.costs, after.costs, it => it.id)
    and keeps(seen.loads, now.loads, after.loads, it => it.id)
    and keeps(seen.payments, now.payments, after.payments, it => it.id)
}

spec fn keeps<T: Equal, K: Equal>(seen: [T], now: [T], after: [T], id_of: fn(T) -> K) -> Bool {
  (every it in now { seen.has(it) or after.has(it) }) and every it in seen {
    now.any(other => id_of(other) == id_of(it)) or not after.any(other => id_of(other) == id_of(it))
  }
}
