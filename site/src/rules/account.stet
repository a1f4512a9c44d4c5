// A hauler's whole statement for a period: their balance from before, and all that changes it.
import ./billed { owed_by, payments_in }
import ./ledger { Ledger, Part, adjustment }
import ./numbering { issue_for }
import ./period { Period }
import ./records { HaulerId, Issue, Load, Money, Payment, Records }
import ./settlement { Settlement }
import ./statement { Statement, statement_for, statements }

// `statement` has the period's own charges and credits. `brought_forward` is none on a statement
// that's kept as it was sent. `later_payments` are dated after the period, and are no part of its
// balance.
pub data Account {
  statement: Statement,
  issue: Issue?,
  brought_forward: Money?,
  payments: List<Payment>,
  adjustments: List<Part>,
  late_loads: List<Load>,
  later_payments: List<Payment>,
}

pub fn Account.paid(self) -> Money {
  claim result.units == -@payments.sum(it => it.effect().units)

  -@payments.sum(it => it.effect())
}

pub fn Account.adjusted(self) -> Money {
  claim result.units == @adjustments.sum(it => it.share.units - it.credit.units)

  @adjustments.sum(it => it.net())
}

pub fn Account.due(self) -> Money {
  (@brought_forward else 0) - @paid() + @statement.balance + @adjusted()
}

// What the statement asks for, at its top and on its tab.
pub fn Account.to_pay(self) -> Money {
  claim result.units == @due().units + @later_payments.sum(it => it.effect().units)

  @due() + @later_payments.sum(it => it.effect())
}

// A draft lists those that have been recorded so far, and a closed statement those that it was sent
// with.
pub fn listed_later(records: Records, period: Period, hauler: HaulerId) -> List<Payment> {
  if period.number >= records.first_open() {
    return records.payments_after(period).filter(it => it.hauler == hauler)
  }

  sent = records.later_lists.first_where(it => it.billed_in(period.cycle) == period.number)
    else return []
  sent.payments.filter(it => it.hauler == hauler)
}

// Whether a period was closed before statements had numbers, and so brought nothing forward. That
// needs no record, since a later closing only numbers nothing if there's nothing to bring forward.
pub fn is_as_sent(records: Records, period: Period) -> Bool {
  period.number < records.first_open()
    and not records.issues.any(it => it.billed_in(period.cycle) <= period.number)
}

pub spec fn is_account_for(ledger: Ledger, period: Period, position: Size, it: Account) -> Bool {
  records = ledger.book.records
  position < records.haulers.size
    and it.issue == issue_for(records, period, records.haulers[position].id)
    and (it.brought_forward is none) == is_as_sent(records, period)
    and (if it.brought_forward is some(balance) {
      balance.units == owed_by(ledger.book, period.number - 1, position)
    })
    and it.payments == ledger.payments(period.number, position)
    and it.adjustments == ledger.adjustments(period.number, position)
    and it.payments.sum(payment => payment.effect().units)
      == payments_in(ledger.book, period.number, position)
    and it.adjustments.sum(part => part.share.units - part.credit.units)
      == records.every_installment()
        .sum(installment => adjustment(ledger.book, installment, period.number, position))
    and it.late_loads == ledger.late_loads(period.number, position)
    and it.later_payments == listed_later(records, period, records.haulers[position].id)
}

// `settlement` is of the ledger's book, as that period knows it.
pub fn accounts(ledger: Ledger, settlement: Settlement) -> List<Account> {
  claim result.size == settlement.book.records.haulers.size
  claim every at, it in result {
    it.statement == statement_for(settlement, at)
      and is_account_for(ledger, settlement.period, at, it)
  }

  own = statements(settlement)
  List.filled_by(
    own.size,
    position => account_for(ledger, settlement.period, position, own[position]),
  )
}

fn account_for(ledger: Ledger, period: Period, position: Size, statement: Statement) -> Account {
  claim result.statement == statement and is_account_for(ledger, period, position, result)

  records = ledger.book.records
  Account {
    statement,
    issue: issue_for(records, period, records.haulers[position].id),
    brought_forward: if is_as_sent(records, period) {
      none
    } else {
      ledger.balance_by(period.number - 1, position)
    },
    payments: ledger.payments(period.number, position),
    adjustments: ledger.adjustments(period.number, position),
    late_loads: ledger.late_loads(period.number, position),
    later_payments: listed_later(records, period, records.haulers[position].id),
  }
}
