// The road through time: its stretches as they were first laid out, and the dated moves that have
// given some of them new routes since. A route only has a meaning on some day, so `on` gives that
// day's Road.
import json { Json }
import time { Date }
import ./period { Billed, Cycle, Period }
import ./records { Load }
import ./road { Road, Stretch, StretchId }

// From `date` on, the stretch branches from `parent`, or from the mill if that's none.
pub data Move { stretch: StretchId, date: Date, parent: StretchId? = none }
pub Move is Json

pub Move is Billed {
  fn billed_in(self, cycle: Cycle) -> Int {
    claim result == Period.around(@date, cycle).number

    cycle.number_of(@date)
  }
}

pub fn Move.is_of(self, stretch: StretchId, date: Date) -> Bool {
  @stretch == stretch and @date == date
}

// A stretch's own `parent` holds until its first move. Siblings go in the order of `stretches`.
pub data Network { stretches: List<Stretch> = [], moves: List<Move> = [] }
  where holds_together(stretches, moves)

pub Network is Json

fn holds_together(stretches: [Stretch], moves: [Move]) -> Bool {
  for at, stretch in stretches {
    if stretches[..at].any(earlier => earlier.id == stretch.id) { return false }
  }

  for at, move in moves {
    if not stretches.any(it => it.id == move.stretch) { return false }
    if moves[..at].any(it => it.is_of(move.stretch, move.date)) { return false }
  }

  road_after(stretches, []) is not none and first_cut_off(stretches, moves) is none
}

// Returns none if an id repeats, a move has no stretch or has another's stretch and date, or some
// stretch wouldn't reach the mill on some day.
pub fn Network.of(take stretches: List<Stretch>, take moves: List<Move>) -> Network? {
  if holds_together(stretches, moves) { Network { stretches, moves } } else { none }
}

// The date of the first move after which some stretch has no way to the mill.
pub fn first_cut_off(stretches: [Stretch], moves: [Move]) -> Date? {
  days = moves.map(move => move.date)
  days.filter(day => road_after(stretches, made_by(moves, day)) is none).min()
}

fn made_by(moves: [Move], day: Date) -> List<Move> { moves.filter(move => move.date <= day) }

fn latest_of(moves: [Move], stretch: StretchId) -> Move? {
  moves.filter(move => move.stretch == stretch).max_by(move => move.date)
}

fn road_after(stretches: [Stretch], moves: [Move]) -> Road? {
  in_outline_order(stretches.map(stretch => stretch_after(stretch, moves)))
}

fn stretch_after(stretch: Stretch, moves: [Move]) -> Stretch {
  move = latest_of(moves, stretch.id) else return stretch
  Stretch { ..stretch, parent: move.parent }
}

// Puts each stretch straight after its parent or an earlier sibling's branches. Returns none if one
// doesn't reach the mill.
pub fn in_outline_order(stretches: [Stretch]) -> Road? {
  claim never panics
  claim if result is some(road) {
    every it in stretches { road.stretches.has(it) }
  }

  claim if result is some(road) {
    every it in road.stretches { stretches.has(it) }
  }

  var ordered = List<Stretch>(), waiting = stretches.filter(it => it.parent is none).reversed()
  for count in 0..stretches.size {
    invariant ordered.size == count and waiting.size <= stretches.size
    invariant (every it in ordered { stretches.has(it) })
      and every it in waiting { stretches.has(it) }

    stretch = waiting.pop() else break
    branches = stretches.filter(it => it.parent == stretch.id)

    // Only a repeated id can make more stretches wait than there are.
    if branches.size > stretches.size - waiting.size { return none }
    waiting.append(branches.reversed())
    ordered.push(stretch)
  }

  if stretches.all(it => ordered.has(it)) { Road.of(ordered) } else { none }
}

// Whether a stretch branches from `parent` on a day, as its latest move by then says, or else as it
// did at first.
spec fn Network.branches_from(self, stretch: Stretch, parent: StretchId?, day: Date) -> Bool {
  if not @moves.any(move => move.stretch == stretch.id and move.date <= day) {
    return parent == stretch.parent
  }

  any move in @moves {
    move.stretch == stretch.id
      and move.date <= day
      and move.parent == parent
      and not @moves.any(later => later.stretch == stretch.id and move.date < later.date <= day)
  }
}

// No stretch is cut off from the mill on any day, though only the days of moves are checked.
pub proof fn every_day_has_a_road(network: Network, day: Date) {
  claim road_after(network.stretches, made_by(network.moves, day)) is not none

  if made_by(network.moves, day).max_by(move => move.date) is some(latest) {
    filter_same(network.moves, move => move.date <= day, move => move.date <= latest.date)
    prove first_cut_off(network.stretches, network.moves) is none
    prove network.moves.map(move => move.date).has(latest.date)
    prove road_after(network.stretches, made_by(network.moves, latest.date)) is not none
  }
}

pub fn Network.on(self, day: Date) -> Road {
  claim never panics
  claim terminates
  claim every stretch in @stretches { result.stretches.any(it => it.id == stretch.id) }
  claim every it in result.stretches {
    any stretch in @stretches {
      it == Stretch { ..stretch, parent: it.parent } and @branches_from(stretch, it.parent, day)
    }
  }

  proof every_day_has_a_road(self, day)
  prove every stretch in @stretches {
    @branches_from(stretch, stretch_after(stretch, made_by(@moves, day)).parent, day)
  }

  road_after(@stretches, made_by(@moves, day)) else panic("a road only changes on a move's date")
}

// The road stays as it is from one move to the next.
proof fn same_road(network: Network, from: Date, day: Date) {
  require from <= day and not network.moves.any(move => from < move.date <= day)
  claim network.on(day) == network.on(from)

  filter_same(network.moves, move => move.date <= day, move => move.date <= from)
}

// Something that's worked out from the road, for each of a run of days. `later` has its value from
// the date of each move in that run, latest first.
pub type ByDay<T> { first: T, later: List<(Date, T)> }

pub fn ByDay.on<T>(self, day: Date) -> read T {
  at = @later.find_where(((from, _)) => from <= day) else return @first
  @later[at].1
}

// Works out `value_of` once for each shape that the road has from `first` to `last`, since doing so
// for each load would be slow.
pub fn Network.by_day<T: Equal + Copy + Owned>(
  self,
  first: Date,
  last: Date,
  value_of: fn(Road) -> T,
) -> ByDay<T> {
  claim every day: Date {
    if first <= day <= last { result.on(day) == value_of(@on(day)) }
  }

  days = @move_days(first, last)
  values = ByDay { first: value_of(@on(first)), later: days.map(day => (day, value_of(@on(day)))) }
  prove every day: Date {
    if first <= day <= last { values.on(day) == value_of(@on(day)) }
  } by {
    if first <= day <= last {
      if values.later.find_where(((from, _)) => from <= day) is some(at) {
        prove every earlier in 0..at {
          values.later[earlier].0 == days[earlier] and day < days[earlier]
        }

        prove every from in days { from <= days[at] or day < from }
        same_road(self, days[at], day)
      } else {
        prove every at in 0..days.size { values.later[at].0 == days[at] and day < days[at] }
        same_road(self, first, day)
      }
    }
  }

  values
}

// The dates of the moves that come after `first` and by `last`, latest first.
fn Network.move_days(self, first: Date, last: Date) -> List<Date> {
  claim every day in result { first < day <= last }
  claim every move in @moves {
    if first < move.date <= last { result.has(move.date) }
  }

  claim every at in 0..result.size {
    every later in 0..at { result[at] <= result[later] }
  }

  @moves.map(move => move.date).filter(day => first < day <= last).sorted().reversed()
}

pub const first_day_ever = Date { year: 0, month: 1, day: 1 }
pub const last_day_ever = Date { year: 9999, month: 12, day: 31 }

// Whether a load crosses a stretch, by its route on its own date.
pub spec fn Network.is_crossed(self, stretch: StretchId, load: Load) -> Bool {
  opaque
  @on(load.date).leads_over(load.start, stretch)
}

// The stretches whose loads cross one stretch, on each day of a period.
pub type Catchment { period: Period, starts: ByDay<List<StretchId>> }

pub fn Network.catchment(self, stretch: StretchId, period: Period) -> Catchment {
  claim every load: Load {
    result.has(load) == (period.has(load.date) and @is_crossed(stretch, load))
  }

  starts = @by_day(period.first_day(), period.last_day(), road => road.beyond(stretch))
  Catchment { period, starts }
}

pub fn Catchment.has(self, load: Load) -> Bool {
  @period.has(load.date) and @starts.on(load.date).has(load.start)
}

// The move that gave a stretch the route that it has on a day. It's none for its first route.
pub fn Network.move_in_force(self, stretch: StretchId, day: Date) -> Move? {
  latest_of(made_by(@moves, day), stretch)
}

pub fn Network.find(self, id: StretchId) -> Stretch? {
  @stretches.first_where(stretch => stretch.id == id)
}

pub spec fn Network.has_all_of(self, other: Network) -> Bool {
  every stretch in other.stretches { @stretches.has(stretch) }
}
