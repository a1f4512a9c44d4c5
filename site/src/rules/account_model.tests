// Compares the accounts with a clerk's, through generated sessions. The clerk knows nothing of late
// marks. They file each closed quarter's sheets, and draft the next from all that isn't yet billed.
import time { Date }
import ./account { accounts }
import ./book { Book }
import ./changes { Change, changed }
import ./late { marked }
import ./ledger { Ledger }
import ./period { Period }
import ./plain { quarter }
import ./records { Amount, Cost, CostId, Direction, HaulerId, LoadId, Payment, PaymentId }
import ./records { Records }
import ./settlement { settle }
import ./standing { standing_of }
import ./steps { today }
import ./world { Bill, Company, Haul, Month, Place, Reroute, World }
import ./world { cost_of, hauler_id, load_of, move_of }

// The generated roads' haulers are the first payers, and the owner is the next.
const owner = 3

// A bill and its installment's quarter, the changes in its share and credit, and the payer's usage
// out of everyone's.
data Adjustment { installment: (CostId, Int), share: Int, credit: Int, usage: (Int, Int) }

data Sheet {
  number: Int? = none,
  own: Int = 0,
  adjustments: List<Adjustment> = [],
  payments: List<PaymentId> = [],
  late_loads: List<LoadId> = [],
  has_loads_or_credits: Bool = false,
  due: Int = 0,
  later: List<Payment> = [],
}

// A quarter's sheets, and all that has been billed up to them.
data Folder {
  sheets: List<Sheet> = List.filled(owner + 1, Sheet {}),
  billed: Map<(CostId, Int, Int), (Int, Int)> = Map(),
  loads: List<LoadId> = [],
  payments: List<PaymentId> = [],
}

// A hauler's whole bill counts as paid in its first quarter. Other installments are the owner's.
fn paid_by(payer: HaulerId?, cost: Cost, at: Int) -> Int {
  if cost.paid_by is none or at > quarter(cost.date) {
    return if payer is none { plain.installment(cost, at) } else { 0 }
  }

  if payer == cost.paid_by { cost.amount.units } else { 0 }
}

fn drafted(records: Records, at: Int, last: Folder) -> Folder {
  var folder = last
  for payer in 0..=owner {
    id: HaulerId? = if payer < owner { hauler_id(payer) } else { none }
    var sheet = Sheet { due: last.sheets[payer].due }
    for cost in records.costs {
      first = quarter(cost.date)
      for own in first..min(first + cost.spread_over, at + 1) {
        (share, credit) = (plain.shares(records, cost, at: own)[payer], paid_by(id, cost, own))
        (old_share, old_credit) = last.billed.get((cost.id, own, payer)) else (0, 0)
        folder.billed[(cost.id, own, payer)] = (share, credit)
        sheet.due += share - old_share - (credit - old_credit)
        if own == at {
          sheet.own += share - credit
          if credit > 0 { sheet.has_loads_or_credits = true }
        } else if (share, credit) != (old_share, old_credit) {
          usages = records.haulers.map(it => plain.usage(records, cost, it.id, at: own)) + [0]
          sheet.adjustments.push(Adjustment {
            installment: (cost.id, own),
            share: share - old_share,
            credit: credit - old_credit,
            usage: (usages[payer], usages.sum()),
          })
        }
      }
    }

    for it in records.loads {
      if id != it.hauler or quarter(it.date) > at or last.loads.has(it.id) { continue }
      folder.loads.push(it.id)
      sheet.has_loads_or_credits = true
      if quarter(it.date) < at { sheet.late_loads.push(it.id) }
    }

    for it in records.payments {
      if id != it.hauler or quarter(it.date) > at or last.payments.has(it.id) { continue }
      folder.payments.push(it.id)
      sheet.payments.push(it.id)
      sheet.due += if it.direction is :refund { it.amount.units } else { -it.amount.units }
    }

    sheet.later = records.payments.filter(it => id == it.hauler and quarter(it.date) > at)
    folder.sheets[payer] = sheet
  }

  folder
}

data Clerk { filed: List<Folder> = [], last_number: Int = 0 }

// Of the quarters that are filed together, only the last keeps its lists of later payments.
fn Clerk.file_next(edit self, records: Records, is_last: Bool) {
  var folder = drafted(records, @filed.size, @filed.last() else Folder {})
  for edit sheet in folder.sheets[..owner] {
    if not is_last { sheet.later = [] }
    has_lines = not sheet.adjustments.is_empty() or not sheet.payments.is_empty()
    if sheet.has_loads_or_credits or has_lines or sheet.due != 0 {
      @last_number += 1
      sheet.number = @last_number
    }
  }

  @filed.push(folder)
}

fn expect_same_sheets(book: Book, clerk: Clerk) {
  ledger = Ledger.of(book)
  var last = Folder {}
  for at in 0..4 {
    folder = clerk.filed.get(at) else drafted(book.records, at, last)
    period = Period.around(Date { year: 2026, month: 3 * at + 1, day: 1 }, :quarterly)
    all = accounts(ledger, settle(book.known_in(period), period))
    for payer, sheet in folder.sheets {
      parts = if payer < owner {
        all[payer].adjustments
      } else {
        ledger.adjustments(period.number, none)
      }

      expect parts.map(it => Adjustment {
        installment: (it.installment.cost.id, quarter(it.installment.period.first_day())),
        share: it.share.units,
        credit: it.credit.units,
        usage: (it.weight, it.total_weight),
      }) == sheet.adjustments

      account = all.get(payer) else continue
      expect account.issue?.number == sheet.number
      expect account.brought_forward().units == last.sheets[payer].due
      expect account.statement.balance.units == sheet.own and account.due().units == sheet.due
      expect account.payments.map(it => it.id) == sheet.payments
      expect account.late_loads.map(it => it.id) == sheet.late_loads
      expect account.later_payments == sheet.later
    }

    last = folder
  }
}

// Once every statement is past due, all that's owed is overdue but for refunds that are on none.
fn expect_same_standing(book: Book, clerk: Clerk, payer: Size) {
  standing = standing_of(Ledger.of(book), payer)
  sheets = clerk.filed.map(it => it.sheets[payer]).filter(it => it.number is not none)
  expect standing.statements.map(it => (it.issue?.number, it.balance.units))
    == sheets.map(it => (it.number, it.due))

  last = clerk.filed.last() else Folder {}
  since = book.records.payments.filter(
    it => it.hauler == hauler_id(payer) and not last.payments.has(it.id)
  )
  unpaid =
    last.sheets[payer].due - since.filter(it => it.direction is :payment).sum(it => it.amount.units)
  expect standing.owed.units
    == unpaid + since.filter(it => it.direction is :refund).sum(it => it.amount.units)
  expect standing.overdue(today.with_day(31)) == 0
  expect standing.overdue(Date { year: 2027, month: 2, day: 1 }).units == max(0, unpaid)
}

// Of the periods that have just been closed, the last asks for what Accounts says is owed.
fn expect_asks_what_is_owed(book: Book) {
  period = book.records.latest_closed() else panic("one has just been closed")
  ledger = Ledger.of(book)
  for payer, it in accounts(ledger, settle(book.known_in(period), period)) {
    expect it.to_pay() == standing_of(ledger, payer).owed
  }
}

type Quarter = Int where 0 <= it <= 2

type Step =
  | bill(Place, Bill)
  | haul(Place, Haul)
  | pay(Place, Month, Company, Direction, Amount)
  | drop(Place)
  | correct(Reroute)
  | close(Quarter)
  | reopen

// An entry's id is one of a few new ones, so that late entries are often edited.
fn change_for(step: Step, records: Records) -> Change? {
  match step {
    :bill(at, bill) => :put_cost(cost_of(1000 + at, bill))
    :haul(at, haul) => :put_loads([load_of(1000 + at, haul)])
    :pay(at, month, company, direction, amount) => {
      date = Date { year: 2026, month, day: 30 }
      :put_payment(
        Payment { id: PaymentId(at), date, hauler: hauler_id(company), direction, amount },
        today,
      )
    }
    :drop(at) => match at % 3 {
      0 => :remove_cost((try records.costs.last()).id)
      1 => :remove_loads([(try records.loads.last()).id])
      else => :remove_payment((try records.payments.last()).id)
    }
    :correct(reroute) =>
      :move_stretch(move_of(reroute).stretch, move_of(reroute).parent, none, none)
    :close(at) => :close_period(Date { year: 2026, month: 3 * at + 1, day: 1 }, today)
    :reopen => :reopen_period(try records.closed_through)
  }
}

test "every statement is the clerk's, after each entry, closing and reopening" (
  world: World,
  early: [Step; 3],
  steps: [Step; 12],
) {
  var book = world.book(), clerk = Clerk {}
  for step in early[..] + [Step.close(1)] + steps[..] {
    change = change_for(step, book.records) else continue
    was_open = book.records.first_open()
    book = changed(book, marked(book.records, change)) catch _ { continue }
    if book.records.first_open() > was_open { expect_asks_what_is_owed(book) }
    closed_count = if book.records.closed_through is some(day) {
      max(0, quarter(day) + 1)
    } else {
      0
    }

    clerk.filed.truncate(closed_count)
    while clerk.filed.size < closed_count {
      clerk.file_next(book.records, clerk.filed.size + 1 == closed_count)
    }

    expect_same_sheets(book, clerk)
    for payer in 0..owner { expect_same_standing(book, clerk, payer) }
  }
}
