// A slow, plain reading of the rules in README.md, for the quarters of 2026. It calls none of the
// code that it checks, and works in whole cents.
import time { Date }
import ./network { Move }
import ./records { Cost, HaulerId, Load, Records }
import ./road { Stretch, StretchId }

pub fn is_in_spring(date: Date) -> Bool { date.year == 2026 and 4 <= date.month <= 6 }

// Counts from 0 for Jan–Mar 2026.
pub fn quarter(date: Date) -> Int { (date.year - 2026) * 4 + (date.month - 1) / 3 }

// What a stretch branches from on a day: whatever its latest move by then says, if it has one.
pub fn parent_on(stretches: [Stretch], moves: [Move], id: StretchId, day: Date) -> StretchId? {
  var parent = stretches.first_where(it => it.id == id)?.parent
  for move in moves.sorted_by(it => it.date.day_number()) {
    if move.stretch == id and not move.date.is_after(day) { parent = move.parent }
  }

  parent
}

// The stretches from `start` to the mill on a day. One that runs in a circle is cut short, once it
// has more stretches than the road has.
pub fn way(stretches: [Stretch], moves: [Move], start: StretchId, day: Date) -> List<StretchId> {
  var crossed = List<StretchId>(), next: StretchId? = start
  while crossed.size <= stretches.size {
    id = next else break
    crossed.push(id)
    next = parent_on(stretches, moves, id, day)
  }

  crossed
}

pub fn route(records: Records, load: Load) -> List<StretchId> {
  way(records.road.stretches, records.road.moves, load.start, load.date)
}

pub fn crosses(records: Records, load: Load, stretch: StretchId) -> Bool {
  route(records, load).has(stretch)
}

pub const spring_quarter = 1

// A bill's installment for a quarter, which is nothing before its first or after its last.
pub fn installment(cost: Cost, at: Int) -> Int {
  divide(cost.amount.units, List.filled(cost.spread_over, 1)).get(at - quarter(cost.date)) else 0
}

// How much one load counts toward a quarter's installment of a bill.
pub fn load_usage(records: Records, cost: Cost, load: Load, at: Int = spring_quarter) -> Int {
  if quarter(load.date) != at or not crosses(records, load, cost.stretch) { return 0 }

  match cost.kind {
    :upkeep => 1
    :wear => load.timber.units
    :bridge(limit) => if load.gross > limit { 1 } else { 0 }
  }
}

pub fn usage(records: Records, cost: Cost, hauler: HaulerId, at: Int = spring_quarter) -> Int {
  theirs = records.loads.filter(load => load.hauler == hauler)
  total = theirs.sum(load => load_usage(records, cost, load, at: at))
  if cost.kind is :upkeep { min(total, 1) } else { total }
}

// Everyone's part is rounded down. Each odd cent then goes to whoever is furthest short of their
// exact part, and on a tie to the first of them.
pub fn divide(cents: Int, weights: [Int]) -> List<Int> {
  whole = weights.sum()
  var parts = weights.map(weight => cents * weight / whole)
  while parts.sum() < cents {
    shortfalls = List.filled_by(weights.size, at => cents * weights[at] - parts[at] * whole)
    parts[shortfalls.find(shortfalls.max() else 0) else panic("someone is short")] += 1
  }

  parts
}

// What each hauler bears of a quarter's installment, and then the owner.
pub fn shares(records: Records, cost: Cost, at: Int = spring_quarter) -> List<Int> {
  weights = records.haulers.map(hauler => usage(records, cost, hauler.id, at: at))
  divide(installment(cost, at), weights + [if weights.sum() == 0 { 1 } else { 0 }])
}

// The same for all of the spring's bills, or for those on one stretch.
pub fn borne(records: Records, on: StretchId? = none) -> List<Int> {
  costs = records.costs.filter(it => on is none or on == it.stretch)
  List.filled_by(records.haulers.size + 1, at => costs.sum(cost => shares(records, cost)[at]))
}
