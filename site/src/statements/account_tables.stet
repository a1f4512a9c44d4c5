// The parts of a statement that carry a hauler's account on from earlier periods.
import locale
import ../parts/installment_note { InstallmentNote }
import ../rules/account { Account }
import ../rules/records { Installment, Load, Money, Payment }
import ../state/names { site_name, stretch_name }
import ../words { basis, direction_name, dollars, scale_weight }

pub view Summary(account: Account) {
  <h3>"Your account"</h3>
  <table class="summary">
    <tbody>
      <Line label="Balance brought forward" amount={account.brought_forward()}/>
      <Line label="Payments and refunds" amount={-account.paid()}/>
      <Line label="Charges" amount={account.statement.charged}/>
      <Line label="Credits" amount={-account.statement.credited}/>
      if not account.adjustments.is_empty() {
        <Line label="Adjustments" amount={account.adjusted()}/>
      }
    </tbody>
    <tfoot><Line label="Balance due" amount={account.due()}/></tfoot>
  </table>
}

view Line(label: Str, amount: Money) {
  <tr><td>{label}</td><td class="figure">{dollars(amount)}</td></tr>
}

pub view Payments(account: Account) {
  if account.payments.is_empty() { return }

  <h3>"Payments and refunds"</h3>
  <table class="payments"><PaymentRows payments={account.payments}/></table>
}

// `children` show the balance due. The later payments take that to the figure at the sheet's top.
pub view BalanceDue(account: Account, children: view()) {
  children()
  <LaterPayments account={account}/>
}

view LaterPayments(account: Account) {
  if account.later_payments.is_empty() { return }

  <h3>"Payments and refunds since this period"</h3>
  <p class="hint">"These are dated after this period, and belong to a later statement."</p>
  <table class="later">
    <PaymentRows payments={account.later_payments}/>
    <tfoot>
      <tr>
        <th colspan="3">"Balance after these"</th>
        <td class="figure">{dollars(account.to_pay())}</td>
      </tr>
    </tfoot>
  </table>
}

view PaymentRows(payments: [Payment]) {
  <thead>
    <tr><th>"Date"</th><th>"Entry"</th><th>"Reference"</th><th class="figure">"Amount"</th></tr>
  </thead>
  <tbody>
    for at, it in payments.sorted_by(payment => payment.date) key at {
      <tr>
        <td>{locale.date(it.date)}</td>
        <td>
          "{direction_name(it.direction)} "
          if it.late_after is not none { <small>"Entered late"</small> }
        </td>
        <td>{it.reference}</td>
        <td class="figure">{dollars(it.effect())}</td>
      </tr>
    }
  </tbody>
}

// Names the bill that an adjustment is for, and its period.
pub view AdjustedBill(installment: Installment) {
  (cost, period) = (installment.cost, installment.period)

  <td>
    "{cost.work} " <small>"{stretch_name(cost.stretch)}, {period.title()}"</small>
    <InstallmentNote installment={installment}/>
  </td>
}

pub view Adjustments(account: Account) {
  if account.adjustments.is_empty() { return }

  <h3>"Adjustments to earlier periods"</h3>
  <p class="hint">"These bills were entered late, or are shared anew because a load was."</p>
  <table class="adjustments">
    <thead>
      <tr>
        <th>"Bill"</th>
        <th>"Your part"</th>
        <th class="figure optional">"Whole bill"</th>
        <th class="figure">"Adjustment"</th>
        <th class="figure">"Credit"</th>
      </tr>
    </thead>
    <tbody>
      for it in account.adjustments.sorted_by(
        part => (part.installment.cost.date, part.installment.period.number)
      )
          key (it.installment.cost.id, it.installment.period.number) {
        <tr>
          <AdjustedBill installment={it.installment}/>
          <td>
            "{basis(it.installment.cost.kind, it.weight, it.total_weight)} "
            <small class="narrow-only">"Whole bill {dollars(it.installment.amount())}"</small>
          </td>
          <td class="figure optional">{dollars(it.installment.amount())}</td>
          <td class="figure">{dollars(it.share)}</td>
          <td class="figure">
            {if it.credit == 0 { "–" } else { dollars(it.credit) }}
          </td>
        </tr>
      }
    </tbody>
    <tfoot>
      <tr>
        <th colspan="3">"Adjustments less credits"</th>
        <td class="optional"></td>
        <td class="figure">{dollars(account.adjusted())}</td>
      </tr>
    </tfoot>
  </table>
}

pub view LateLoads(loads: [Load]) {
  if loads.is_empty() { return }

  <h3>"Your loads that were entered late"</h3>
  <table class="late-loads">
    <thead>
      <tr>
        <th>"Date"</th>
        <th>"Ticket"</th>
        <th>"From"</th>
        <th class="figure">"Timber"</th>
        <th class="figure optional">"Truck"</th>
      </tr>
    </thead>
    <tbody>
      for load in loads.sorted_by(it => it.date) {
        <tr>
          <td>{locale.date(load.date)}</td>
          <td>{load.ticket}</td>
          <td>{site_name(load.start)}</td>
          <td class="figure">{scale_weight(load.timber)}</td>
          <td class="figure optional">{scale_weight(load.gross)}</td>
        </tr>
      }
    </tbody>
  </table>
}
