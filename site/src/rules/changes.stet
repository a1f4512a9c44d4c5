// The changes that can be made to a book. Each one gives a new book, or is refused whole.
import time { Date }
import ./book { Book, Problem, agree }
import ./closing { check_closed, keeps_closed, with_reopened }
import ./network { Move, Network, first_cut_off, in_outline_order }
import ./numbering { is_closing, with_closed }
import ./records { Cost, CostId, Details, Hauler, HaulerId, Load, LoadId, Records }
import ./records { Payment, PaymentId }
import ./repeats { check_new_bill, check_new_loads, repeats_bill_on_entry }
import ./road { Stretch, StretchId }

// A `put` replaces the record that has the same id, or else adds a new one. So a change that's made
// twice has the effect of one. A stretch's parent is for its first route, unless it has a `since`.
// Then it's for a move on that date, which replaces any that the stretch has then.
pub type Change =
  | set_details(Details)
  | put_stretch(stretch: Stretch, since: Date?)
  | move_stretch(id: StretchId, parent: StretchId?, before: StretchId?, since: Date?)
  | remove_move(id: StretchId, date: Date)
  | remove_stretch(StretchId)
  | put_hauler(Hauler)
  | remove_hauler(HaulerId)
  | put_cost(Cost)
  | remove_cost(CostId)
  | put_loads(List<Load>)
  | remove_loads(List<LoadId>)
  | put_payment(payment: Payment, today: Date)
  | remove_payment(PaymentId)
  | close_period(day: Date, today: Date)
  | reopen_period(day: Date)
  | start_over(Book)

// Whether `after` is `before` with the change made, and with every other record as it was.
pub spec fn is_after(change: Change, before: Records, after: Records) -> Bool {
  stretches = before.road.stretches
  match change {
    :set_details(details) => after == Records { ..before, details }
    :put_stretch(stretch, since) => after == Records { ..before, road: after.road }
      and is_placed(stretch, since, before.road, after.road)
    :move_stretch(id, parent, _, since) => after == Records { ..before, road: after.road }
      and any stretch in stretches {
        stretch.id == id
          and is_placed(Stretch { ..stretch, parent }, since, before.road, after.road)
      }
    :remove_move(id, date) => after == Records { ..before, road: after.road }
      and after.road.stretches == stretches
      and after.road.moves == before.road.moves.filter(it => not it.is_of(id, date))
    :remove_stretch(id) => after == Records { ..before, road: after.road }
      and after.road.stretches == stretches.filter(it => it.id != id)
      and after.road.moves == before.road.moves
    :put_hauler(hauler) => after == Records { ..before, haulers: after.haulers }
      and is_put(hauler, before.haulers, after.haulers, it => it.id == hauler.id)
    :remove_hauler(id) => after == Records { ..before, haulers: after.haulers }
      and after.haulers == before.haulers.filter(it => it.id != id)
    :put_cost(cost) => after == Records { ..before, costs: after.costs }
      and is_put(cost, before.costs, after.costs, it => it.id == cost.id)
    :remove_cost(id) => after == Records { ..before, costs: after.costs }
      and after.costs == before.costs.filter(it => it.id != id)
    :put_loads(loads) => after == Records { ..before, loads: after.loads }
      and are_put(loads, before.loads, after.loads)
    :remove_loads(ids) => after == Records { ..before, loads: after.loads }
      and after.loads == before.loads.filter(it => not ids.has(it.id))
    :put_payment(payment, _) => after == Records { ..before, payments: after.payments }
      and is_put(payment, before.payments, after.payments, it => it.id == payment.id)
    :remove_payment(id) => after == Records { ..before, payments: after.payments }
      and after.payments == before.payments.filter(it => it.id != id)
    :close_period(day, today) => is_closing(day, today, before, after)
    :reopen_period(day) => with_reopened(before, day) returns records and after == records
    :start_over(other) => after == other.records
  }
}

// The item takes the place of the one that it's the same as, or else goes last.
spec fn is_put<T: Equal>(item: T, before: [T], after: [T], is_same: fn(T) -> Bool) -> Bool {
  if not before.any(is_same) { return after == before + [item] }
  after.size == before.size and every at, it in before {
    after[at] == if is_same(it) { item } else { it }
  }
}

// The loads that weren't named keep their places. Each new load is there, unless a later one has
// its id, and nothing else is.
spec fn are_put(loads: [Load], before: [Load], after: [Load]) -> Bool {
  before.size <= after.size
    and (every at, it in before {
      after[at] == it or (after[at].id == it.id and loads.has(after[at]))
    })
    and (every at in before.size..after.size { loads.has(after[at]) })
    and (every at, load in loads {
      after.has(load) or any later in at + 1..loads.size { loads[later].id == load.id }
    })
}

// A dated move leaves the stretch's first route as it was, and a change to that leaves the moves.
spec fn is_placed(stretch: Stretch, since: Date?, before: Network, after: Network) -> Bool {
  date =
    since else return has_just(after, before.stretches, stretch) and after.moves == before.moves
  move = Move { stretch: stretch.id, date, parent: stretch.parent }
  is_put(move, before.moves, after.moves, it => it.is_of(stretch.id, date))
    and any was in before.stretches {
      was.id == stretch.id
        and has_just(after, before.stretches, Stretch { ..stretch, parent: was.parent })
    }
}

// The road has `stretch` and those of `others` that have another id, in some order.
spec fn has_just(road: Network, others: [Stretch], stretch: Stretch) -> Bool {
  road.stretches.has(stretch)
    and (every it in others { it.id == stretch.id or road.stretches.has(it) })
    and (every it in road.stretches { it == stretch or (it.id != stretch.id and others.has(it)) })
}

pub fn changed(book: Book, change: Change) -> Book {
  spec is_allowed = edited(book, change) returns after
    and (change is :start_over(_) | :reopen_period(_) or keeps_closed(book.records, after.records))
  claim succeeds == is_allowed
  claim if succeeds { edited(book, change) returns after and after == result }
  claim if succeeds { is_after(change, book.records, result.records) }
  claim if succeeds and change is not :start_over(_) | :reopen_period(_) {
    keeps_closed(book.records, result.records)
  }

  claim if succeeds and change is :reopen_period(_) { keeps_closed(result.records, book.records) }

  after = edited(book, change)
  if change is not :start_over(_) | :reopen_period(_) { check_closed(book.records, after.records) }
  after
}

// Makes the change as if no period were closed.
fn edited(book: Book, change: Change) -> Book {
  claim if succeeds { is_after(change, book.records, result.records) }

  // Nothing depends on a bill, a load, a payment or the road's details.
  claim if change is :set_details(_) | :remove_cost(_) | :remove_loads(_) | :start_over(_) {
    succeeds
  }

  claim if change is :remove_payment(_) { succeeds }
  claim if change is :put_payment(payment, today) and today < payment.date { fails }

  spec is_repeat = change is :put_cost(cost)
    and book.records.costs.any(other => repeats_bill_on_entry(cost, other))
  claim if is_repeat { fails }

  // Otherwise these are only refused if the records would then disagree.
  claim if not is_repeat
      and change is :put_cost(_) | :put_hauler(_) | :remove_hauler(_) | :remove_stretch(_) {
    every after: Records {
      if is_after(change, book.records, after) and agree(after) { succeeds }
    }
  }

  var records = book.records
  match change {
    :set_details(details) => records.details = details
    :put_stretch(stretch, since) => records.road = placed(records.road, stretch, since)
    :move_stretch(id, parent, before, since) =>
      records.road = moved(records.road, id, parent, before, since)
    :remove_move(id, date) => {
      rest = records.road.moves.filter(it => not it.is_of(id, date))
      records.road = joined(records.road.stretches, rest)
    }
    :remove_stretch(id) => {
      rest = records.road.stretches.filter(it => it.id != id)
      records.road =
        Network.of(rest, copy records.road.moves) else fail why_needed(records.road, id)
    }
    :put_hauler(hauler) => put(edit records.haulers, hauler, it => it.id == hauler.id)
    :remove_hauler(id) => records.haulers.retain(it => it.id != id)
    :put_cost(cost) => {
      check_new_bill(records.costs, cost)
      put(edit records.costs, cost, it => it.id == cost.id)
    }
    :remove_cost(id) => records.costs.retain(it => it.id != id)
    :put_loads(loads) => {
      put_loads(edit records.loads, loads)
      check_new_loads(records.loads, loads)
    }
    :remove_loads(ids) => records.loads.retain(it => not ids.has(it.id))
    :put_payment(payment, today) => {
      if today < payment.date { fail Problem.future_payment }
      put(edit records.payments, payment, it => it.id == payment.id)
    }
    :remove_payment(id) => records.payments.retain(it => it.id != id)
    :close_period(day, today) => records = with_closed(book, day, today)
    :reopen_period(day) => records = with_reopened(records, day)
    :start_over(other) => return other
  }

  Book.of(records)
}

fn why_needed(road: Network, id: StretchId) -> Problem {
  move = road.moves.first_where(it => it.stretch == id or it.parent == id)
  :needed_by(move else return :missing_stretch)
}

fn put<T: Copy + Owned>(edit items: List<T>, item: T, is_same: fn(T) -> Bool) {
  if items.find_where(is_same) is some(at) { items[at] = item } else { items.push(item) }
}

fn put_loads(edit all: List<Load>, loads: [Load]) {
  claim are_put(loads, old all, all)

  for load in loads { put(edit all, load, it => it.id == load.id) }
}

fn moved(
  road: Network,
  id: StretchId,
  parent: StretchId?,
  before: StretchId?,
  since: Date?,
) -> Network {
  claim if succeeds {
    any stretch in road.stretches {
      stretch.id == id and is_placed(Stretch { ..stretch, parent }, since, road, result)
    }
  }

  stretch = road.find(id) else fail Problem.missing_stretch
  var rest = road.stretches.filter(it => it.id != id)
  rest.insert(rest.find_where(it => before == it.id) else rest.size, stretch)
  reordered = Network.of(rest, copy road.moves) else panic("any order makes the same road")
  placed(reordered, Stretch { ..stretch, parent }, since)
}

fn placed(road: Network, stretch: Stretch, since: Date?) -> Network {
  claim if succeeds { is_placed(stretch, since, road, result) }

  var stretches = copy road.stretches, moves = copy road.moves, first_parent = stretch.parent
  if since is some(date) {
    first_parent = (road.find(stretch.id) else fail Problem.missing_stretch).parent
    move = Move { stretch: stretch.id, date, parent: stretch.parent }
    put(edit moves, move, it => it.is_of(stretch.id, date))
  }

  put(edit stretches, Stretch { ..stretch, parent: first_parent }, it => it.id == stretch.id)

  // A road that has moves has no one outline to be kept in.
  if moves.is_empty() {
    stretches = (in_outline_order(stretches) else fail Problem.cut_off(none)).stretches
  }

  joined(stretches, moves)
}

fn joined(stretches: [Stretch], moves: [Move]) -> Network {
  claim if succeeds { result.stretches == stretches and result.moves == moves }

  Network.of(stretches, moves) else fail Problem.cut_off(first_cut_off(stretches, moves))
}
