// The routes that a hauler's loads took in a period.
import time { Date }
import ./network { Move }
import ./records { HaulerId }
import ./road { StretchId }
import ./settlement { Settlement }

// Loads from one site, one after another, that all took the same route. `first` and `last` are
// their dates.
pub data Run { start: StretchId, route: List<StretchId>, first: Date, last: Date, count: Int = 1 }

// Returns the runs in the order that they began.
pub fn runs_of(settlement: Settlement, hauler: HaulerId) -> List<Run> {
  period = settlement.period
  roads = settlement.book.records.road.by_day(period.first_day(), period.last_day(), road => road)
  var runs = List<Run>()
  for load in settlement.loads().filter(it => it.hauler == hauler).sorted_by(it => it.date) {
    route = roads.on(load.date).way_from(load.start)
    if runs.find_last_where(it => it.start == load.start) is some(at) and runs[at].route == route {
      runs[at].last = load.date
      runs[at].count += 1
    } else {
      runs.push(Run { start: load.start, route, first: load.date, last: load.date })
    }
  }

  runs
}

// The period's moves that some of its earlier loads would have been rerouted by. The map can't show
// those loads' routes whole, since it has the road as it is on the last day.
pub fn moves_after_loads(settlement: Settlement) -> List<Move> {
  (road, period) = (settlement.book.records.road, settlement.period)
  roads = road.by_day(period.first_day(), period.last_day(), it => it)
  moves = road.moves.filter(
    move => period.has(move.date)
      and settlement.loads_over(move.stretch).any(
        load => load.date < move.date
          and roads.on(load.date).find(move.stretch)?.parent != move.parent
      )
  )

  moves.sorted_by(it => it.date)
}
