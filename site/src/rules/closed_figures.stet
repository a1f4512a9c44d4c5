// Proves that a closed period's figures never change until it's reopened.
import time { Date }
import ./account { is_standalone, listed_later }
import ./billed { credit_by, known_entries, net_by, owed_by, share_by, split_by, weights_by }
import ./book { Book }
import ./changes { Change, changed }
import ./closing { keeps_all, keeps_closed }
import ./filters { filter_twice, same_sums, same_within }
import ./ledger { Ledger, Part, is_adjusted, is_change }
import ./network { Network }
import ./numbering { issue_for }
import ./period { Billed, Cycle, Period }
import ./records { HaulerId, Installment, Load, Records }
import ./road { StretchId }
import ./sharing { counts_toward, split }
import ./spreading { installments_of_billed }

pub proof fn a_period_stays_closed(book: Book, change: Change, date: Date) {
  require book.records.is_closed(date) and change is not :reopen_period(_) | :start_over(_)
  claim if changed(book, change) returns after { after.records.is_closed(date) }
}

// A number is only given to a statement once, even if that statement has since been canceled.
pub proof fn a_number_is_never_reused(book: Book, change: Change) {
  require change is not :start_over(_)
  claim every it in book.records.issues { it.number <= book.records.last_number }
  claim if changed(book, change) returns after {
    after.records.last_number >= book.records.last_number and every it in after.records.issues {
      book.records.issues.has(it) or it.number > book.records.last_number
    }
  }
}

// Whether a period is closed in both books, and one has all that the other has closed.
spec fn are_both_closed(book: Book, after: Book, period: Period) -> Bool {
  is_closed(book, period)
    and is_closed(after, period)
    and (keeps_closed(book.records, after.records) or keeps_closed(after.records, book.records))
}

// Each lemma below takes this as given, so they hold through any change that leaves a period
// closed.
pub proof fn a_change_keeps_what_stays_closed(book: Book, change: Change, period: Period) {
  require is_closed(book, period) and change is not :start_over(_)
  claim if changed(book, change) returns after and after.records.is_closed(period.last_day()) {
    are_both_closed(book, after, period)
  }
}

spec fn are_same_by<T: Billed>(was: [T], now: [T], cycle: Cycle, number: Int) -> Bool {
  now.filter(it => it.billed_in(cycle) <= number) == was.filter(it => it.billed_in(cycle) <= number)
}

// Whether two books have the same entries up to a period's statements, with the same routes, and
// the same numbers and lists for those statements.
spec fn have_same_entries(book: Book, after: Book, number: Int) -> Bool {
  (was, now, cycle) = (book.records, after.records, book.records.details.cycle)
  now.details.cycle == cycle
    and are_same_by(was.costs, now.costs, cycle, number)
    and are_same_by(was.loads, now.loads, cycle, number)
    and are_same_by(was.payments, now.payments, cycle, number)
    and are_same_by(was.issues, now.issues, cycle, number)
    and are_same_by(was.later_lists, now.later_lists, cycle, number)
    and every load in was.loads {
      if load.billed_in(cycle) <= number {
        now.road.on(load.date).way_from(load.start) == was.road.on(load.date).way_from(load.start)
      }
    }
}

proof fn entries_are_kept(book: Book, after: Book, number: Int) {
  require 0 < book.records.first_open()
    and number < book.records.first_open()
    and keeps_closed(book.records, after.records)
  claim have_same_entries(book, after, number) and have_same_entries(after, book, number)

  (was, now) = (book.records, after.records)
  list_is_kept(was, was.costs, now.costs, number)
  list_is_kept(was, was.loads, now.loads, number)
  list_is_kept(was, was.payments, now.payments, number)
  list_is_kept(was, was.issues, now.issues, number)
  list_is_kept(was, was.later_lists, now.later_lists, number)
}

proof fn list_is_kept<T: Billed>(records: Records, was: [T], now: [T], number: Int) {
  require number < records.first_open() and keeps_all(records, was, now)
  claim are_same_by(was, now, records.details.cycle, number)
}

// Lists that are the same up to a period have the same first item of any sort in that period.
proof fn first_is_kept<T: Billed>(was: [T], now: [T], period: Period, is_wanted: fn(T) -> Bool) {
  require are_same_by(was, now, period.cycle, period.number)
  require every it: T {
    if is_wanted(it) { it.billed_in(period.cycle) == period.number }
  }

  claim now.first_where(is_wanted) == was.first_where(is_wanted)

  same_within(was, now, it => it.billed_in(period.cycle) <= period.number, is_wanted)
  prove was.first_where(is_wanted) == was.filter(is_wanted).first()
  prove now.first_where(is_wanted) == now.filter(is_wanted).first()
}

spec fn have_same_haulers(book: Book, after: Book) -> Bool {
  after.records.haulers.map(it => it.id) == book.records.haulers.map(it => it.id)
}

// The period's own bills and loads are the same, and the same loads count toward each bill. With
// the same haulers, whatever their names, each bill is split just as it was.
pub proof fn a_closed_period_keeps_its_figures(book: Book, after: Book, installment: Installment) {
  spec period = installment.period

  require are_both_closed(book, after, period)

  claim has_same_figures(book.known_in(period), after.known_in(period), installment)
  claim if have_same_haulers(book, after)
      and split(book.known_in(period), installment) returns was
      and split(after.known_in(period), installment) returns now {
    now == was
  }

  both_have_same_entries(book, after, period, period.number)
  figures_are_kept(book, after, installment)
}

pub proof fn a_closed_statement_keeps_its_number_and_dates(
  book: Book,
  after: Book,
  period: Period,
  hauler: HaulerId,
) {
  require are_both_closed(book, after, period)
  claim issue_for(after.records, period, hauler) == issue_for(book.records, period, hauler)
  claim is_standalone(after.records, period) == is_standalone(book.records, period)

  both_have_same_entries(book, after, period, period.number)
  first_is_kept(
    book.records.issues,
    after.records.issues,
    period,
    it => it.hauler == hauler and it.billed_in(period.cycle) == period.number,
  )
}

// That's so whatever becomes of the entries that it lists.
pub proof fn a_closed_statement_keeps_its_later_payments(
  book: Book,
  after: Book,
  period: Period,
  hauler: HaulerId,
) {
  require are_both_closed(book, after, period)
  claim listed_later(after.records, period, hauler) == listed_later(book.records, period, hauler)

  (was, now) = (book.records, after.records)
  both_have_same_entries(book, after, period, period.number)
  first_is_kept(
    was.later_lists,
    now.later_lists,
    period,
    it => it.billed_in(period.cycle) == period.number,
  )

  // It's no draft in either book, so both read the list that was kept.
  prove period.number < was.first_open() and period.number < now.first_open()
  prove now.later_lists.first_where(it => it.billed_in(period.cycle) == period.number)
    == was.later_lists.first_where(it => it.billed_in(period.cycle) == period.number)
}

pub proof fn a_closed_statement_keeps_its_payments_and_late_loads(
  ledger: Ledger,
  after: Ledger,
  period: Period,
  position: Size,
) {
  require are_both_closed(ledger.book, after.book, period)
    and have_same_haulers(ledger.book, after.book)
  require position < ledger.book.records.haulers.size
  claim after.payments(period.number, position) == ledger.payments(period.number, position)
  claim after.late_loads(period.number, position) == ledger.late_loads(period.number, position)

  (was, now, cycle, number) = (ledger.book.records, after.book.records, period.cycle, period.number)
  hauler = was.haulers[position].id
  prove now.haulers[position].id == hauler
  both_have_same_entries(ledger.book, after.book, period, number)
  same_within(
    was.payments,
    now.payments,
    it => it.billed_in(cycle) <= number,
    it => it.hauler == hauler and it.billed_in(cycle) == number,
  )
  same_within(
    was.loads,
    now.loads,
    it => it.billed_in(cycle) <= number,
    it => it.late_after is not none and it.hauler == hauler and it.billed_in(cycle) == number,
  )
}

// The balance that's brought forward, and the balance due.
pub proof fn a_closed_statement_keeps_its_balances(
  book: Book,
  after: Book,
  period: Period,
  position: Size,
) {
  require are_both_closed(book, after, period) and have_same_haulers(book, after)
  require position < book.records.haulers.size
  claim owed_by(after, period.number - 1, position) == owed_by(book, period.number - 1, position)
  claim owed_by(after, period.number, position) == owed_by(book, period.number, position)

  // Each balance rests only on the entries that were billed by then.
  both_have_same_entries(book, after, period, period.number - 1)
  both_have_same_entries(book, after, period, period.number)
  balance_is_kept(book, after, period.number - 1, position)
  balance_is_kept(book, after, period.number, position)
}

// The same installments are adjusted for each payer, by the same amounts and with the same weights.
pub proof fn a_closed_statement_keeps_its_adjustments(
  book: Book,
  after: Book,
  period: Period,
  payer: Size?,
) {
  require are_both_closed(book, after, period) and have_same_haulers(book, after)
  claim every part: Part {
    is_change(after, part, period.number, payer) == is_change(book, part, period.number, payer)
  }

  claim after.records.every_installment().filter(it => is_adjusted(after, it, period.number, payer))
    == book.records.every_installment().filter(it => is_adjusted(book, it, period.number, payer))

  (was, now, cycle, number) = (book.records, after.records, period.cycle, period.number)

  // An adjustment is the difference of two figures, and both are kept.
  both_have_same_entries(book, after, period, number - 1)
  both_have_same_entries(book, after, period, number)
  prove every installment: Installment {
    is_billed_alike(book, after, installment, number, payer)
      and is_billed_alike(book, after, installment, number - 1, payer)
  } by {
    installment_is_kept(book, after, installment, number, payer)
    installment_is_kept(book, after, installment, number - 1, payer)
  }

  installments_of_billed(was.costs, cycle, number)
  installments_of_billed(now.costs, cycle, number)
  same_within(
    was.every_installment(),
    now.every_installment(),
    it => it.cost.billed_in(cycle) <= number,
    it => is_adjusted(book, it, number, payer),
  )
  filter_same(
    now.every_installment(),
    it => is_adjusted(after, it, number, payer),
    it => is_adjusted(book, it, number, payer),
  )
}

proof fn both_have_same_entries(book: Book, after: Book, period: Period, number: Int) {
  require are_both_closed(book, after, period) and number <= period.number
  claim have_same_entries(book, after, number)

  if keeps_closed(book.records, after.records) {
    entries_are_kept(book, after, number)
  } else {
    entries_are_kept(after, book, number)
  }
}

proof fn counted_are_kept(book: Book, after: Book, installment: Installment, number: Int) {
  require have_same_entries(book, after, number)

  spec cycle = book.records.details.cycle
  claim after.records.loads.filter(
    it => counts_toward(after, installment, it) and it.billed_in(cycle) <= number
  )
    == book.records.loads.filter(
      it => counts_toward(book, installment, it) and it.billed_in(cycle) <= number
    )

  (was, now) = (book.records, after.records)
  same_within(
    was.loads,
    now.loads,
    it => it.billed_in(cycle) <= number,
    it => counts_toward(after, installment, it) and it.billed_in(cycle) <= number,
  )
  prove every load in was.loads {
    if load.billed_in(cycle) <= number {
      counts_toward(after, installment, load) == counts_toward(book, installment, load)
    }
  } by {
    if load.billed_in(cycle) <= number {
      same_crossings(was.road, now.road, installment.cost.stretch, load)
    }
  }

  // So either book's test picks the same loads.
  filter_same(
    was.loads,
    it => counts_toward(after, installment, it) and it.billed_in(cycle) <= number,
    it => counts_toward(book, installment, it) and it.billed_in(cycle) <= number,
  )
}

spec fn is_billed_alike(
  book: Book,
  after: Book,
  installment: Installment,
  number: Int,
  payer: Size?,
) -> Bool {
  share_by(after, installment, number, payer) == share_by(book, installment, number, payer)
    and credit_by(after, installment, number, payer) == credit_by(book, installment, number, payer)
    and weights_by(after, installment, number, payer)
      == weights_by(book, installment, number, payer)
}

proof fn installment_is_kept(
  book: Book,
  after: Book,
  installment: Installment,
  number: Int,
  payer: Size?,
) {
  require have_same_entries(book, after, number) and have_same_haulers(book, after)
  claim is_billed_alike(book, after, installment, number, payer)

  cycle = book.records.details.cycle
  counted_are_kept(book, after, installment, number)
  filter_twice(
    book.records.loads,
    it => counts_toward(book, installment, it),
    it => it.billed_in(cycle) <= number,
    it => counts_toward(book, installment, it) and it.billed_in(cycle) <= number,
  )
  filter_twice(
    after.records.loads,
    it => counts_toward(after, installment, it),
    it => it.billed_in(cycle) <= number,
    it => counts_toward(after, installment, it) and it.billed_in(cycle) <= number,
  )
  prove split_by(after, installment, number) == split_by(book, installment, number)
}

proof fn balance_is_kept(book: Book, after: Book, number: Int, position: Size) {
  require have_same_entries(book, after, number) and have_same_haulers(book, after)
  require position < book.records.haulers.size
  claim owed_by(after, number, position) == owed_by(book, number, position)

  (was, now, cycle) = (book.records, after.records, book.records.details.cycle)
  hauler = was.haulers[position].id
  prove now.haulers[position].id == hauler
  prove every installment in now.every_installment() {
    net_by(after, installment, number, position) == net_by(book, installment, number, position)
  } by {
    installment_is_kept(book, after, installment, number, position)
  }

  installments_of_billed(was.costs, cycle, number)
  installments_of_billed(now.costs, cycle, number)
  same_sums(
    was.every_installment(),
    now.every_installment(),
    it => it.cost.billed_in(cycle) <= number,
    it => net_by(book, it, number, position),
  )
  same_sums(
    was.payments,
    now.payments,
    it => it.billed_in(cycle) <= number,
    it => if it.hauler == hauler and it.billed_in(cycle) <= number { it.effect().units } else { 0 },
  )
}

spec fn is_closed(book: Book, period: Period) -> Bool {
  period.cycle == book.records.details.cycle and book.records.is_closed(period.last_day())
}

// The period has the same bills and loads, and the same loads count toward any bill.
spec fn has_same_figures(book: Book, after: Book, installment: Installment) -> Bool {
  (was, now, period) = (book.records, after.records, installment.period)
  now.details.cycle == was.details.cycle
    and now.costs.filter(it => it.falls_in(period)) == was.costs.filter(it => it.falls_in(period))
    and now.loads.filter(it => period.has(it.date)) == was.loads.filter(it => period.has(it.date))
    and now.loads.filter(it => counts_toward(after, installment, it))
      == was.loads.filter(it => counts_toward(book, installment, it))
}

proof fn figures_are_kept(book: Book, after: Book, installment: Installment) {
  spec period = installment.period

  require period.cycle == book.records.details.cycle
    and have_same_entries(book, after, period.number)

  claim has_same_figures(book.known_in(period), after.known_in(period), installment)

  (was, now, cycle, number) = (book.records, after.records, period.cycle, period.number)
  known_entries(book, installment)
  known_entries(after, installment)
  same_within(
    was.costs,
    now.costs,
    it => it.billed_in(cycle) <= number,
    it => it.falls_in(period) and it.billed_in(cycle) <= number,
  )
  same_within(
    was.loads,
    now.loads,
    it => it.billed_in(cycle) <= number,
    it => period.has(it.date) and it.billed_in(cycle) <= number,
  )
  counted_are_kept(book, after, installment, number)
}

proof fn same_crossings(was: Network, now: Network, stretch: StretchId, load: Load) {
  require now.on(load.date).way_from(load.start) == was.on(load.date).way_from(load.start)
  claim now.is_crossed(stretch, load) == was.is_crossed(stretch, load)

  // On either road, a load crosses just the stretches of its route.
  prove now.is_crossed(stretch, load) == now.on(load.date).way_from(load.start).has(stretch)
  prove was.is_crossed(stretch, load) == was.on(load.date).way_from(load.start).has(stretch)
}
