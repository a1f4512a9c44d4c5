// One hauler's statement, as it's printed.
import ../parts/colors { color_class }
import ../parts/installment_note { InstallmentNote }
import ../rules/account { Account }
import ../rules/records { Money }
import ../rules/statement { Charge, Statement }
import ../state/names { hauler_name, stretch_name }
import ../state/showing
import ../store
import ../words { basis, bill_date, dollars, kind_name, short_date }
import ./account_tables { Adjustments, BalanceDue, LateLoads, Payments, Summary }
import ./paper { Letterhead }
import ./routes_table { RoutesTable }
import ./trips_table { TripsTable }

pub view HaulerSheet(account: Account, position: Size) {
  statement = account.statement

  <article class="sheet {color_class(position)}">
    <Letterhead kind="Statement" title={hauler_name(statement.hauler)} issue={account.issue}>
      <small>{verdict(account.to_pay())}</small>
      <strong>{dollars(account.to_pay().abs())}</strong>
    </Letterhead>
    match account.scope {
      :running(_) => {
        <BalanceDue account={account}><Summary account={account}/></BalanceDue>
        <Entries account={account}/>
      }
      :standalone => {
        <Entries account={account}/>
        <BalanceDue account={account}><ChargesLessCredits statement={statement}/></BalanceDue>
      }
    }
    <Adjustments account={account}/>
    <LateLoads loads={account.late_loads}/>
    <RoutesTable hauler={statement.hauler}/>
    <TripsTable statement={statement}/>
  </article>
}

// The period's own payments, charges and credits.
view Entries(account: Account) {
  <Payments account={account}/>
  <h3>"Your share of the road work"</h3>
  <Charges statement={account.statement}/>
  if not account.statement.credits.is_empty() {
    <h3>"Repairs that you paid for"</h3>
    <Credits statement={account.statement}/>
  }
}

view ChargesLessCredits(statement: Statement) {
  <p class="balance">
    <span>"{dollars(statement.charged)} charged, less {dollars(statement.credited)} credited"</span>
    <strong class="figure">{dollars(statement.balance)}</strong>
  </p>
}

fn verdict(due: Money) -> Text {
  if due > 0 { return "To pay to {store.details.owner}" }
  if due < 0 { return "{store.details.owner} owes you" }
  "Nothing to pay"
}

// The charges go outward from the mill, and by date on each stretch.
fn in_road_order(charges: [Charge]) -> List<Charge> {
  charges.sorted_by(
    it => (
      showing.road.stretches.find_where(stretch => stretch.id == it.installment.cost.stretch)
        else 0,
      it.installment.cost.date.day_number(),
    )
  )
}

view Charges(statement: Statement) {
  if statement.charges.is_empty() {
    <p class="muted">"You have no part in any of this period's bills."</p>
    return
  }

  <table class="charges">
    <thead>
      <tr>
        <th>"Stretch"</th>
        <th>"Work"</th>
        <th>"Your part"</th>
        <th class="figure optional">"Whole bill"</th>
        <th class="figure">"Charge"</th>
      </tr>
    </thead>
    <tbody>
      for charge in in_road_order(statement.charges) key charge.installment.cost.id {
        cost = charge.installment.cost
        <tr>
          <td>{stretch_name(cost.stretch)}</td>
          <td>
            "{cost.work} "
            <small>"{kind_name(cost.kind)}, {bill_date(cost.date, showing.period)}"</small>
            <InstallmentNote installment={charge.installment}/>
          </td>
          <td>{basis(cost.kind, charge.weight, charge.total_weight)}</td>
          <td class="figure optional">{dollars(charge.installment.amount())}</td>
          <td class="figure">{dollars(charge.amount)}</td>
        </tr>
      }
    </tbody>
    <tfoot>
      <tr>
        <th colspan="3">"Charged"</th>
        <td class="optional"></td>
        <td class="figure">{dollars(statement.charged)}</td>
      </tr>
    </tfoot>
  </table>
}

view Credits(statement: Statement) {
  <table class="credits">
    <thead>
      <tr><th>"Stretch"</th><th>"Work"</th><th>"Invoice"</th><th class="figure">"Credit"</th></tr>
    </thead>
    <tbody>
      for cost in statement.credits.sorted_by(it => it.date.day_number()) {
        <tr>
          <td>{stretch_name(cost.stretch)}</td>
          <td>
            "{cost.work} " <small>{short_date(cost.date)}</small>
            if cost.spread_over > 1 { " " <small>"All {cost.spread_over} installments"</small> }
          </td>
          <td>{cost.invoice}</td>
          <td class="figure">{dollars(cost.amount)}</td>
        </tr>
      }
    </tbody>
    <tfoot>
      <tr><th colspan="3">"Credited"</th><td class="figure">{dollars(statement.credited)}</td></tr>
    </tfoot>
  </table>
}
