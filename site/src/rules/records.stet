// What the road manager writes down. book.stet checks that these records agree with each other.
import json { Json }
import time { Date }
import ./network { Network }
import ./period { Billed, Cycle, Period }
import ./road { StretchId }

pub type Money = Decimal(2)
pub type Tonnes = Decimal(2)

pub const largest_amount: Money = 100_000_000

pub type Amount = Money where 0 < it <= largest_amount, "Enter an amount from 0.01 to 100,000,000."
pub type Weight = Tonnes where 0 < it <= 250, "Enter a weight in tonnes, from 0.01 to 250."

pub type Spread = Int where 1 <= it <= 60, "Enter a whole number of periods from 1 to 60."

pub type HaulerId = distinct Int
pub type CostId = distinct Int
pub type LoadId = distinct Int
pub type PaymentId = distinct Int

pub data Hauler { key id: HaulerId, name: Text }
pub Hauler is Json

// A bridge upgrade is needed by the trucks that weigh more than `old_limit`.
pub type Kind = upkeep | wear | bridge(old_limit: Weight)
pub Kind is Json

// A bill, a load or a payment is late if it was entered once its period had closed. Its
// `late_after` is then the last day that was closed, and the period after that day carries it. This
// returns the number of the period whose statements have the entry.
pub fn billing_number(date: Date, late_after: Date?, cycle: Cycle) -> Int {
  closed_day = late_after else return cycle.number_of(date)
  cycle.number_of(closed_day) + 1
}

// `paid_by` is the hauler who settled the bill, or none if the owner did. The bill has an
// installment in each of `spread_over` periods, starting with that of its date.
pub data Cost {
  key id: CostId,
  date: Date,
  stretch: StretchId,
  work: Text,
  kind: Kind,
  amount: Amount,
  paid_by: HaulerId? = none,
  invoice: Text = "",
  late_after: Date? = none,
  spread_over: Spread = 1,
}

pub Cost is Json

pub Cost is Billed {
  fn billed_in(self, cycle: Cycle) -> Int { billing_number(@date, @late_after, cycle) }
}

// Which of the bill's installments a period would have, counting from 1.
pub fn Cost.place_of(self, period: Period) -> Int {
  period.number - Period.around(@date, period.cycle).number + 1
}

pub fn Cost.falls_in(self, period: Period) -> Bool { 1 <= @place_of(period) <= @spread_over }

// The bill's installment for a period, or nothing if it has none there.
pub fn Cost.amount_in(self, period: Period) -> Money {
  claim 0 <= result <= @amount
  claim if not @falls_in(period) { result == 0 }
  claim if @spread_over == 1 {
    result == if period.has(@date) { @amount } else { 0 }
  }

  if not @falls_in(period) { return 0 }
  odd_cent = if @place_of(period) <= @amount.units % @spread_over { 1 } else { 0 }
  Money.units(@amount.units / @spread_over + odd_cent)
}

// One period's part of a bill. A bill that isn't spread has just one.
pub data Installment { cost: Cost, period: Period }

pub fn Installment.amount(self) -> Money { @cost.amount_in(@period) }

// Which of its bill's installments it is, counting from 1.
pub fn Installment.place(self) -> Int { @cost.place_of(@period) }

// A hauler who paid for a bill is credited all of it with its first installment, and with no other.
pub fn Installment.credited_to(self) -> HaulerId? {
  if @period.has(@cost.date) { @cost.paid_by } else { none }
}

// The owner has paid an installment that credits nobody, either to the contractor or by an earlier
// credit.
pub fn Installment.owners_outlay(self) -> Money {
  if @credited_to() is none { @amount() } else { 0 }
}

// The part of its credit that's for the bill's later installments.
pub fn Installment.credited_ahead(self) -> Money {
  if @credited_to() is none { 0 } else { @cost.amount - @amount() }
}

// A late bill's installments wait for the period that carries it, unless they come after that.
pub fn Installment.billed_in(self) -> Int { max(@period.number, @cost.billed_in(@period.cycle)) }

// A book refuses a bill that would outlast the calendar, and spreading.stet proves that its bills
// have all their installments.
pub fn Cost.installments(self, cycle: Cycle) -> List<Installment> {
  first = Period.around(@date, cycle)
  List.filled_by(min(@spread_over, first.count_left()), steps => Installment {
    cost: self,
    period: Period { cycle, number: first.number + steps },
  })
}

// One truckload, from the site at the far end of the stretch `start` to the mill. `gross` is the
// weight of the truck with its timber.
pub data Load {
  key id: LoadId,
  date: Date,
  hauler: HaulerId,
  start: StretchId,
  timber: Weight,
  gross: Weight,
  ticket: Text = "",
  late_after: Date? = none,
}

pub Load is Json

pub Load is Billed {
  fn billed_in(self, cycle: Cycle) -> Int { billing_number(@date, @late_after, cycle) }
}

pub type Direction = payment | refund
pub Direction is Json

// Money that a hauler paid to the owner, or that the owner refunded to them.
pub data Payment {
  key id: PaymentId,
  date: Date,
  hauler: HaulerId,
  direction: Direction,
  amount: Amount,
  reference: Text = "",
  late_after: Date? = none,
}

pub Payment is Json

pub Payment is Billed {
  fn billed_in(self, cycle: Cycle) -> Int { billing_number(@date, @late_after, cycle) }
}

// What it adds to the hauler's balance.
pub fn Payment.effect(self) -> Money {
  claim result.units == if @direction is :refund { @amount.units } else { -@amount.units }

  amount: Money = @amount
  if @direction is :refund { amount } else { -amount }
}

// What a statement was given when its period was closed. `period_end` is that period's last day.
pub data Issue { number: Int, hauler: HaulerId, period_end: Date, issued: Date, due: Date }
pub Issue is Json

pub Issue is Billed {
  fn billed_in(self, cycle: Cycle) -> Int {
    claim result == Period.around(@period_end, cycle).number

    cycle.number_of(@period_end)
  }
}

// Everyone's payments and refunds that were dated after a period, as they were when it was closed.
// These are copies, since the entries can change until their own period closes.
pub data LaterList { period_end: Date, payments: List<Payment> }
pub LaterList is Json

pub LaterList is Billed {
  fn billed_in(self, cycle: Cycle) -> Int {
    claim result == Period.around(@period_end, cycle).number

    cycle.number_of(@period_end)
  }
}

pub type DaysToPay = Int where 0 <= it <= 120, "Enter a number of days from 0 to 120."
pub const usual_days_to_pay = 30

pub data Details {
  title: Text,
  mill: Text,
  owner: Text,
  cycle: Cycle,
  days_to_pay: DaysToPay = usual_days_to_pay,
}

pub Details is Json

// The period of `closed_through` is closed, and so are all before it. `last_number` is the
// highest that any statement has had, even one that has been canceled.
pub data Records {
  details: Details,
  road: Network = Network {},
  haulers: List<Hauler> = [],
  costs: List<Cost> = [],
  loads: List<Load> = [],
  payments: List<Payment> = [],
  closed_through: Date? = none,
  issues: List<Issue> = [],
  last_number: Int = 0,
  later_lists: List<LaterList> = [],
}

pub Records is Json

// The claims use this, since a proof's lists can't run out of room.
pub spec fn Records.every_installment(self) -> [Installment] {
  @costs.flat_map(cost => cost.installments(@details.cycle))
}

pub fn Records.installments(self) -> List<Installment> {
  claim result == @every_installment()

  @costs.flat_map(cost => cost.installments(@details.cycle))
}

pub fn Records.dates(self) -> List<Date> {
  @costs.map(cost => cost.date) + @loads.map(load => load.date)
}

// A day of each period that isn't empty, since it has an entry or an installment, carries a late
// entry or has a numbered statement.
pub fn Records.busy_days(self) -> List<Date> {
  marks = @costs.filter_map(it => it.late_after)
    + @loads.filter_map(it => it.late_after)
    + @payments.filter_map(it => it.late_after)
  @dates()
    + @payments.map(it => it.date)
    + marks.filter_map(day => day.plus_days(1))
    + @issues.map(it => it.period_end)
    + @installments().map(it => it.period.first_day())
}

pub fn Records.latest_date(self) -> Date? { @dates().max_by(date => date.day_number()) }

pub fn Records.latest_closed(self) -> Period? { Period.around(try @closed_through, @details.cycle) }

pub fn Records.is_closed(self, date: Date) -> Bool {
  @latest_closed() is some(period) and period.reaches(date)
}

// The number of the earliest open period.
pub fn Records.first_open(self) -> Int { (@latest_closed() else return 0).number + 1 }

// Those of `items` that belong to a closed period.
pub fn Records.closed_among<T: Billed>(self, items: [T]) -> List<T> {
  (cycle, open) = (@details.cycle, @first_open())
  items.filter(it => it.billed_in(cycle) < open)
}

pub fn Records.payments_after(self, period: Period) -> List<Payment> {
  @payments.filter(it => not period.reaches(it.date))
}

// The periods that aren't empty, latest first.
pub fn Records.periods(self) -> List<Period> {
  var periods = List<Period>()
  for date in @busy_days() {
    period = Period.around(date, @details.cycle)
    if not periods.has(period) { periods.push(period) }
  }

  periods.sorted_by(period => -period.number)
}
