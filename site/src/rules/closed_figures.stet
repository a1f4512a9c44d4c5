// Proves that a closed period's figures never change until it's reopened.
import time { Date }
import ./book { Book }
import ./changes { Change, changed }
import ./closing { keeps_closed }
import ./network { Network }
import ./period { Period }
import ./records { Cost, Load }
import ./road { StretchId }
import ./sharing { counts_toward, split }

pub proof fn a_period_stays_closed(book: Book, change: Change, date: Date) {
  require book.records.is_closed(date) and change is not :reopen_period(_) | :start_over(_)
  claim if changed(book, change) returns after { after.records.is_closed(date) }
}

pub proof fn a_closed_period_keeps_its_figures(
  book: Book,
  change: Change,
  period: Period,
  cost: Cost,
) {
  require is_closed(book, period) and change is not :start_over(_)
  claim if changed(book, change) returns after { has_same_figures(book, after, period, cost) }

  // With the same haulers, whatever their names, each bill is split just as it was.
  claim if changed(book, change) returns after
      and after.records.haulers.map(it => it.id) == book.records.haulers.map(it => it.id)
      and split(book, period, cost) returns was
      and split(after, period, cost) returns now {
    now == was
  }

  if changed(book, change) returns after {
    figures_are_kept(book, after, period, cost)
    splits_are_kept(book, after, period, cost)
  }
}

spec fn is_closed(book: Book, period: Period) -> Bool {
  period.cycle == book.records.details.cycle and book.records.is_closed(period.last_day())
}

// The period has the same bills and loads, and the same loads count toward any bill.
spec fn has_same_figures(book: Book, after: Book, period: Period, cost: Cost) -> Bool {
  (was, now) = (book.records, after.records)
  now.details.cycle == was.details.cycle
    and now.costs.filter(it => period.has(it.date)) == was.costs.filter(it => period.has(it.date))
    and now.loads.filter(it => period.has(it.date)) == was.loads.filter(it => period.has(it.date))
    and now.loads.filter(it => counts_toward(after, period, cost, it))
      == was.loads.filter(it => counts_toward(book, period, cost, it))
}

proof fn figures_are_kept(book: Book, after: Book, period: Period, cost: Cost) {
  require is_closed(book, period) and keeps_closed(book.records, after.records)
  claim has_same_figures(book, after, period, cost)

  // All of the period's days are closed, so its entries are among those that are kept.
  (was, now) = (book.records, after.records)
  prove every date: Date {
    if period.has(date) { was.is_closed(date) }
  }

  same_within(was.costs, now.costs, it => was.is_closed(it.date), it => period.has(it.date))
  same_within(was.loads, now.loads, it => was.is_closed(it.date), it => period.has(it.date))
  same_within(
    was.loads,
    now.loads,
    it => was.is_closed(it.date),
    it => counts_toward(after, period, cost, it),
  )
  prove every load in was.loads {
    counts_toward(after, period, cost, load) == counts_toward(book, period, cost, load)
  } by {
    if period.has(load.date) { same_crossings(was.road, now.road, cost.stretch, load) }
  }

  filter_same(
    was.loads,
    it => counts_toward(after, period, cost, it),
    it => counts_toward(book, period, cost, it),
  )
}

proof fn splits_are_kept(book: Book, after: Book, period: Period, cost: Cost) {
  require has_same_figures(book, after, period, cost)
  claim if after.records.haulers.map(it => it.id) == book.records.haulers.map(it => it.id)
      and split(book, period, cost) returns was
      and split(after, period, cost) returns now {
    now == was
  }
}

proof fn same_crossings(was: Network, now: Network, stretch: StretchId, load: Load) {
  require now.on(load.date).way_from(load.start) == was.on(load.date).way_from(load.start)
  claim now.is_crossed(stretch, load) == was.is_crossed(stretch, load)

  // On either road, a load crosses just the stretches of its route.
  prove now.is_crossed(stretch, load) == now.on(load.date).way_from(load.start).has(stretch)
  prove was.is_crossed(stretch, load) == was.on(load.date).way_from(load.start).has(stretch)
}

// Lists that agree on what passes a wide test agree on what passes a narrower one.
proof fn same_within<T: Exact>(a: [T], b: [T], wide: fn(T) -> Bool, narrow: fn(T) -> Bool) {
  require a.filter(wide) == b.filter(wide)
  require (every it in a {
    if narrow(it) { wide(it) }
  })
    and every it in b {
      if narrow(it) { wide(it) }
    }

  claim a.filter(narrow) == b.filter(narrow)

  prove every n in 0..=a.size { a[..n].filter(narrow) == a[..n].filter(wide).filter(narrow) }
  prove every n in 0..=b.size { b[..n].filter(narrow) == b[..n].filter(wide).filter(narrow) }
}
