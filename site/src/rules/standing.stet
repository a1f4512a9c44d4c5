// What a hauler owes today on their closed statements, and how much of that is overdue.
import time { Date }
import ./account { is_standalone }
import ./billed { net_by }
import ./ledger { Ledger }
import ./numbering { issue_for }
import ./period { Period }
import ./records { Direction, HaulerId, Issue, Money, Payment, Records }

// `billed` is its charges and adjustments less its credits, and `balance` is the balance due that's
// printed on it. `falls_due` is its due date, or for one that has none, that of the statement which
// brought it forward.
pub data ClosedStatement {
  period: Period,
  issue: Issue?,
  billed: Money,
  refunded: Money,
  balance: Money,
  falls_due: Date?,
  unpaid: Money = 0,
}

// What it added to the account. That's negative for a credit balance.
fn ClosedStatement.added(self) -> Money { @billed + @refunded }

pub fn ClosedStatement.is_overdue(self, today: Date) -> Bool {
  @unpaid > 0 and @falls_due is some(day) and day < today
}

// `statements` are oldest first.
pub data Standing {
  hauler: HaulerId,
  statements: List<ClosedStatement>,
  payments: List<Payment>,
  owed: Money,
}

pub fn Standing.overdue(self, today: Date) -> Money {
  claim result.units == @statements.sum(it => if it.falls_due is some(day) and today > day {
    max(0, it.unpaid.units)
  } else {
    0
  })

  @statements.filter(it => it.is_overdue(today)).sum(it => it.unpaid)
}

pub fn standing_of(ledger: Ledger, position: Size) -> Standing {
  require position < ledger.book.records.haulers.size

  // It's the closed statements' bills, and all the payments and refunds, whichever period has them.
  spec book = ledger.book
  claim result.owed.units
    == book.records.every_installment()
        .sum(it => net_by(book, it, book.records.first_open() - 1, position))
      + book.records.payments.sum(it => if it.hauler == book.records.haulers[position].id {
        it.effect().units
      } else {
        0
      })

  records = ledger.book.records
  (hauler, open) = (records.haulers[position].id, records.first_open())
  payments = records.payments.filter(it => it.hauler == hauler)
  since = payments.filter(it => it.billed_in(records.details.cycle) >= open)
  statements =
    closed_periods(records, hauler).map(period => closed_statement(ledger, period, position))
  Standing {
    hauler,
    statements: settled(statements, total(payments, :payment)),
    payments,
    owed: ledger.balance_by(open - 1, position) + since.sum(it => it.effect()),
  }
}

fn total(payments: [Payment], direction: Direction) -> Money {
  Money.units(payments.filter(it => it.direction == direction).sum(it => it.amount.units))
}

// The closed periods in which a hauler's statement has anything on it, oldest first.
fn closed_periods(records: Records, hauler: HaulerId) -> List<Period> {
  cycle = records.details.cycle
  numbers = Set.of(
    records.loads.filter(it => it.hauler == hauler).map(it => it.billed_in(cycle))
      + records.costs.filter(it => it.paid_by == hauler).map(it => it.billed_in(cycle))
      + records.issues.filter(it => it.hauler == hauler).map(it => it.billed_in(cycle))
  )

  var periods = List<Period>()
  for number in numbers {
    if number < records.first_open() { periods.push(Period { cycle, number }) }
  }

  periods.sorted_by(it => it.number)
}

fn closed_statement(ledger: Ledger, period: Period, position: Size) -> ClosedStatement {
  records = ledger.book.records
  hauler = records.haulers[position].id
  issue = issue_for(records, period, hauler)
  payments = ledger.payments(period.number, position)
  balance = ledger.balance_by(period.number, position)
  billed =
    balance - ledger.balance_by(period.number - 1, position) - payments.sum(it => it.effect())
  ClosedStatement {
    period,
    issue,
    billed,
    refunded: total(payments, :refund),
    balance: if is_standalone(records, period) { billed } else { balance },
    falls_due: (issue else records.issues.first_where(it => it.hauler == hauler))?.due,
  }
}

spec fn asked_cents(it: ClosedStatement) -> Int { max(0, it.billed.units + it.refunded.units) }

// Has the payments and the credit balances settle the oldest statement first.
fn settled(statements: [ClosedStatement], paid: Money) -> List<ClosedStatement> {
  proved require paid >= 0
  claim result.size == statements.size and every at, it in result {
    it == ClosedStatement { ..statements[at], unpaid: it.unpaid }
      and 0 <= it.unpaid.units <= asked_cents(statements[at])
  }

  // Nothing goes to a statement while an older one is unpaid.
  claim every later, it in result {
    every earlier in 0..later {
      result[earlier].unpaid == 0 or it.unpaid.units == asked_cents(statements[later])
    }
  }

  // No cent that was paid or credited is overlooked, or is used twice.
  claim result.sum(it => it.unpaid.units)
    == max(0, statements.sum(it => it.billed.units + it.refunded.units) - paid.units)

  var spare = paid + statements.sum(it => max(0, -it.added()))
  var after = List<ClosedStatement>()
  spec pool = spare.units
  prove pool == paid.units + statements.sum(it => max(0, -(it.billed.units + it.refunded.units)))
  prove every n in 0..=statements.size {
    statements[..n].sum(it => asked_cents(it))
        - statements[..n].sum(it => max(0, -(it.billed.units + it.refunded.units)))
      == statements[..n].sum(it => it.billed.units + it.refunded.units)
  }

  for at, it in statements {
    invariant spare.units == max(0, pool - statements[..at].sum(done => asked_cents(done)))
    invariant after.sum(done => done.unpaid.units)
      == max(0, statements[..at].sum(done => asked_cents(done)) - pool)

    asked = max(0, it.added())
    used = min(asked, spare)
    spare -= used
    after.push(ClosedStatement { ..it, unpaid: asked - used })
  }

  after
}
