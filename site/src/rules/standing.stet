// What a hauler owes today on their closed statements, and how much of that is overdue.
import time { Date }
import ./account { is_as_sent }
import ./ledger { Ledger }
import ./numbering { issue_for }
import ./period { Period }
import ./records { Direction, HaulerId, Issue, Money, Payment, Records }

// A closed statement. `billed` is its charges and adjustments less its credits, and `balance` is
// the balance due that's printed on it. `falls_due` is its due date, or for one that has none, that
// of the statement which brought it forward.
pub data Sent {
  period: Period,
  issue: Issue?,
  billed: Money,
  refunded: Money,
  balance: Money,
  falls_due: Date?,
  unpaid: Money = 0,
}

// What it added to the account. That's negative for a credit balance.
fn Sent.added(self) -> Money { @billed + @refunded }

pub fn Sent.is_overdue(self, today: Date) -> Bool {
  @unpaid > 0 and @falls_due is some(day) and day < today
}

// `statements` are oldest first.
pub data Standing { hauler: HaulerId, statements: List<Sent>, payments: List<Payment>, owed: Money }

pub fn Standing.overdue(self, today: Date) -> Money {
  @statements.filter(it => it.is_overdue(today)).sum(it => it.unpaid)
}

pub fn standing_of(ledger: Ledger, position: Size) -> Standing {
  records = ledger.book.records
  (hauler, open) = (records.haulers[position].id, records.first_open())
  payments = records.payments.filter(it => it.hauler == hauler)
  since = payments.filter(it => it.billed_in(records.details.cycle) >= open)
  sent = sent_periods(records, hauler).map(period => sent_for(ledger, period, position))
  Standing {
    hauler,
    statements: settled(sent, total(payments, :payment)),
    payments,
    owed: ledger.balance_by(open - 1, position) + since.sum(it => it.effect()),
  }
}

fn total(payments: [Payment], direction: Direction) -> Money {
  Money.units(payments.filter(it => it.direction == direction).sum(it => it.amount.units))
}

// The closed periods in which a hauler's statement has anything on it, oldest first.
fn sent_periods(records: Records, hauler: HaulerId) -> List<Period> {
  cycle = records.details.cycle
  numbers = Set.of(
    records.loads.filter(it => it.hauler == hauler).map(it => it.billed_in(cycle))
      + records.costs.filter(it => it.paid_by == hauler).map(it => it.billed_in(cycle))
      + records.issues
        .filter(it => it.hauler == hauler)
        .map(it => Period.around(it.period_end, cycle).number)
  )

  var periods = List<Period>()
  for number in numbers {
    if number < records.first_open() { periods.push(Period { cycle, number }) }
  }

  periods.sorted_by(it => it.number)
}

fn sent_for(ledger: Ledger, period: Period, position: Size) -> Sent {
  records = ledger.book.records
  hauler = records.haulers[position].id
  issue = issue_for(records, period, hauler)
  payments = ledger.payments(period.number, position)
  balance = ledger.balance_by(period.number, position)
  billed =
    balance - ledger.balance_by(period.number - 1, position) - payments.sum(it => it.effect())
  Sent {
    period,
    issue,
    billed,
    refunded: total(payments, :refund),
    balance: if is_as_sent(records, period) { billed } else { balance },
    falls_due: (issue else records.issues.first_where(it => it.hauler == hauler))?.due,
  }
}

// Has the payments and the credit balances settle the oldest statement first.
fn settled(sent: [Sent], paid: Money) -> List<Sent> {
  var spare = paid + sent.sum(it => max(0, -it.added()))
  var after = List<Sent>()
  for it in sent {
    asked = max(0, it.added())
    used = min(asked, spare)
    spare -= used
    after.push(Sent { ..it, unpaid: asked - used })
  }

  after
}
