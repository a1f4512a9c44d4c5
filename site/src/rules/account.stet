// A hauler's whole statement for a period: their balance from before, and all that changes it.
import ./billed { owed_by, payments_in }
import ./ledger { Ledger, Part, adjustment }
import ./numbering { issue_for }
import ./period { Period }
import ./records { HaulerId, Issue, Load, Money, Payment, Records }
import ./settlement { Settlement }
import ./statement { Statement, statement_for, statements }

// A running statement starts from the balance that's brought forward. A standalone one has just its
// own period's figures, as all did before there were accounts.
pub type Scope = running(brought_forward: Money) | standalone

// `statement` has the period's own charges and credits. `later_payments` are dated after the
// period, and are no part of its balance.
pub data Account {
  statement: Statement,
  issue: Issue?,
  scope: Scope,
  payments: List<Payment>,
  adjustments: List<Part>,
  late_loads: List<Load>,
  later_payments: List<Payment>,
}

pub fn Account.brought_forward(self) -> Money {
  if @scope is :running(balance) { balance } else { 0 }
}

pub fn Account.paid(self) -> Money {
  claim result.units == -@payments.sum(it => it.effect().units)

  -@payments.sum(it => it.effect())
}

pub fn Account.adjusted(self) -> Money {
  claim result.units == @adjustments.sum(it => it.share.units - it.credit.units)

  @adjustments.sum(it => it.net())
}

pub fn Account.due(self) -> Money {
  @brought_forward() - @paid() + @statement.balance + @adjusted()
}

// What the statement asks for, at its top and on its tab.
pub fn Account.to_pay(self) -> Money {
  claim result.units == @due().units + @later_payments.sum(it => it.effect().units)

  @due() + @later_payments.sum(it => it.effect())
}

// A draft lists those that have been recorded so far, and a closed statement those that it was sent
// with.
pub fn listed_later(records: Records, period: Period, hauler: HaulerId) -> List<Payment> {
  if period.number >= records.first_open() {
    return records.payments_after(period).filter(it => it.hauler == hauler)
  }

  sent = records.later_lists.first_where(it => it.billed_in(period.cycle) == period.number)
    else return []
  sent.payments.filter(it => it.hauler == hauler)
}

// Whether a period is closed, and neither it nor an earlier one has a numbered statement. That's
// how a period that was closed before there were accounts is known, since nothing else records it.
// It's also true of an empty period that's closed today, before any number is given. That makes no
// figure wrong, since a statement with anything to bring forward would have been numbered.
pub fn is_standalone(records: Records, period: Period) -> Bool {
  period.number < records.first_open()
    and not records.issues.any(it => it.billed_in(period.cycle) <= period.number)
}

pub spec fn is_account_for(ledger: Ledger, period: Period, position: Size, it: Account) -> Bool {
  records = ledger.book.records
  position < records.haulers.size
    and it.issue == issue_for(records, period, records.haulers[position].id)
    and (it.scope is :standalone) == is_standalone(records, period)
    and (if it.scope is :running(balance) {
      balance.units == owed_by(ledger.book, period.number - 1, position)
    })
    and it.payments == ledger.payments(period.number, position)
    and it.adjustments == ledger.adjustments(period.number, position)
    and it.payments.sum(payment => payment.effect().units)
      == payments_in(ledger.book, period.number, position)
    and it.adjustments.sum(part => part.share.units - part.credit.units)
      == records.every_installment()
        .sum(installment => adjustment(ledger.book, installment, period.number, position))
    and it.late_loads == ledger.late_loads(period.number, position)
    and it.later_payments == listed_later(records, period, records.haulers[position].id)
}

// `settlement` is of the ledger's book, as that period knows it.
pub fn accounts(ledger: Ledger, settlement: Settlement) -> List<Account> {
  claim result.size == settlement.book.records.haulers.size
  claim every at, it in result {
    it.statement == statement_for(settlement, at)
      and is_account_for(ledger, settlement.period, at, it)
  }

  own = statements(settlement)
  List.filled_by(
    own.size,
    position => account_for(ledger, settlement.period, position, own[position]),
  )
}

fn account_for(ledger: Ledger, period: Period, position: Size, statement: Statement) -> Account {
  claim result.statement == statement and is_account_for(ledger, period, position, result)

  records = ledger.book.records
  Account {
    statement,
    issue: issue_for(records, period, records.haulers[position].id),
    scope: if is_standalone(records, period) {
      :standalone
    } else {
      :running(ledger.balance_by(period.number - 1, position))
    },
    payments: ledger.payments(period.number, position),
    adjustments: ledger.adjustments(period.number, position),
    late_loads: ledger.late_loads(period.number, position),
    later_payments: listed_later(records, period, records.haulers[position].id),
  }
}
