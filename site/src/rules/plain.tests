// A slow, plain reading of the rules in README.md, for the spring of 2026. It calls none of the
// code that it checks, and works in whole cents.
import time { Date }
import ./records { Cost, HaulerId, Load, Records }
import ./road { StretchId }

pub fn is_in_spring(date: Date) -> Bool { date.year == 2026 and 4 <= date.month <= 6 }

pub fn crosses(records: Records, start: StretchId, stretch: StretchId) -> Bool {
  start == stretch
    or records.road.stretches.any(
      it => it.id == start and it.parent is some(parent) and crosses(records, parent, stretch)
    )
}

// How much one load counts toward a bill.
pub fn load_usage(records: Records, cost: Cost, load: Load) -> Int {
  if not is_in_spring(load.date) or not crosses(records, load.start, cost.stretch) { return 0 }
  match cost.kind {
    :upkeep => 1
    :wear => load.timber.units
    :bridge(limit) => if load.gross > limit { 1 } else { 0 }
  }
}

pub fn usage(records: Records, cost: Cost, hauler: HaulerId) -> Int {
  theirs = records.loads.filter(load => load.hauler == hauler)
  total = theirs.sum(load => load_usage(records, cost, load))
  if cost.kind is :upkeep { min(total, 1) } else { total }
}

// Everyone's part is rounded down. Each odd cent then goes to whoever is furthest short of their
// exact part, and on a tie to the first of them.
pub fn divide(cents: Int, weights: [Int]) -> List<Int> {
  whole = weights.sum()
  var parts = weights.map(weight => cents * weight / whole)
  while parts.sum() < cents {
    shortfalls = List.filled_by(weights.size, at => cents * weights[at] - parts[at] * whole)
    parts[shortfalls.find(shortfalls.max() else 0) else panic("someone is short")] += 1
  }

  parts
}

// What each hauler bears of a bill, and then the owner.
pub fn shares(records: Records, cost: Cost) -> List<Int> {
  weights = records.haulers.map(hauler => usage(records, cost, hauler.id))
  divide(cost.amount.units, weights + [if weights.sum() == 0 { 1 } else { 0 }])
}

// The same for all of the spring's bills, or for those on one stretch.
pub fn borne(records: Records, on: StretchId? = none) -> List<Int> {
  costs = records.costs.filter(it => is_in_spring(it.date) and (on is none or on == it.stretch))
  List.filled_by(records.haulers.size + 1, at => costs.sum(cost => shares(records, cost)[at]))
}
