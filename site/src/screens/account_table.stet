// One hauler's closed statements and payments, in a table.
import fields
import icons { Icon }
import locale
import time { Date }
import extra/data_table { column }
import ../forms/editor
import ../parts/late_badge { LateBadge }
import ../rules/records { Money, Payment, PaymentId }
import ../rules/standing { ClosedStatement, Standing }
import ../state/calendar
import ../words { direction_name, dollars }

// `amount` is what the entry adds to the account, so that column adds up to what's owed.
pub data AccountRow {
  id: Text,
  date: Date,
  entry: Text,
  detail: Text,
  amount: Money,
  balance: Money? = none,
  due: Date? = none,
  unpaid: Money? = none,
  is_overdue: Bool = false,
  payment: PaymentId? = none,
}

pub AccountRow is fields.Fields

// A statement that has no number has no date of issue either, and goes by its period's last day.
fn statement_row(it: ClosedStatement) -> AccountRow {
  AccountRow {
    id: "statement {it.period.number}",
    date: it.issue?.issued else it.period.last_day(),
    entry: if it.issue is some(issue) { "Statement {issue.number}" } else { "Statement" },
    detail: it.period.title(),
    amount: it.billed,
    balance: it.balance,
    due: it.issue?.due,
    unpaid: it.unpaid,
    is_overdue: it.is_overdue(calendar.today),
  }
}

fn payment_row(it: Payment) -> AccountRow {
  AccountRow {
    id: "payment {it.id}",
    date: it.date,
    entry: direction_name(it.direction),
    detail: it.reference,
    amount: it.effect(),
    payment: it.id,
  }
}

pub view AccountTable(standing: Standing) {
  // Of the rows for one day, the last to be made comes first.
  live rows = (
    standing.statements.map(it => statement_row(it)) + standing.payments.map(it => payment_row(it))
  ).reversed()
  live columns = [
    column("entry", "Entry", cell_class: "wrap", also_shows: ["detail"]),
    column("date", "Date"),
    column("amount", "Amount"),
    column("balance", "Balance"),
    column("due", "Due"),
    column("unpaid", "Unpaid"),
    data_table.actions_column("Edit"),
  ]
  live table = data_table.table(@rows, row => row.id, @columns, default_sort: "-date")

  <div class="stack">
    <data_table.Table
      table={@table}
      label="Statements and payments"
      empty="There are no closed statements or payments yet."
    >
      view cell(row, field) {
        <Cell
          row={row}
          field={field}
          payment={standing.payments.first_where(it => row.payment == it.id)}
        />
      }
    </data_table.Table>
    <data_table.Footer table={@table}/>
  </div>
}

view Cell(row: AccountRow, field: Str, payment: Payment?) {
  match field {
    "entry" => <span>
      "{row.entry} " <small class="muted">{row.detail}</small>
      if payment?.late_after is not none { <LateBadge/> }
    </span>
    "date" => "{locale.date(row.date)}"
    "amount" => "{dollars(row.amount)}"
    "balance" => if row.balance is some(balance) { "{dollars(balance)}" }
    "due" => if row.due is some(due) { "{locale.date(due)}" }
    "unpaid" => if row.unpaid is some(unpaid) {
      <span>
        if row.is_overdue { <span class="badge danger">"Overdue"</span> " " } {dollars(unpaid)}
      </span>
    }
    else => if payment is some(it) {
      <button
        class="ghost icon small"
        aria-label="Edit the {it.direction.name} of {dollars(it.amount)} on {locale.date(it.date)}"
        on.click={editor.open(:payment(it, it.hauler))}
      >
        <Icon name={icons.pencil}/>
      </button>
    }
  }
}
