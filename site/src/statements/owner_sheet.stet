// The owner's summary, which shows that the statements account for every bill.
import ../parts/colors { Swatch }
import ../parts/installment_note { InstallmentNote }
import ../rules/account { Account }
import ../rules/ledger { Part }
import ../rules/records { Money }
import ../rules/statement { paid_by_owner }
import ../state/names { hauler_name, stretch_name }
import ../state/showing
import ../store
import ../words { bill_date, dollars, why_unshared }
import ./account_tables { AdjustedBill }
import ./paper { Letterhead }

// A hauler who paid for a spread upgrade is credited all of it at once. A row takes off what's
// beyond the first installment, so that the totals still agree.
const ahead_label = "Less what's for later installments"

pub view OwnerSheet(accounts: [Account]) {
  live statements = accounts.map(it => it.statement)
  live tally = showing.settlement.whole_tally()
  live paid = paid_by_owner(showing.settlement)
  live ahead = showing.settlement.splits.sum(it => it.installment.credited_ahead())
  live to_collect = accounts.sum(it => it.due())
  live unshared =
    showing.settlement.splits.filter(it => it.left_to_owner > 0).map(it => it.installment)

  <article class="sheet owner">
    <Letterhead kind="Owner's summary" title={store.details.owner}>
      <small>
        if @to_collect < 0 { "To pay out, on balance" } else { "To collect, on balance" }
      </small>
      <strong>{dollars(@to_collect.abs())}</strong>
    </Letterhead>
    if accounts.any(it => it.scope is :running(_)) { <Balances accounts={accounts}/> }
    <h3>"Who bears the cost, and who has paid it"</h3>
    <table class="accounts">
      <thead>
        <tr>
          <th>"Who"</th>
          <th class="figure">"Share"</th>
          <th class="figure">"Already paid"</th>
          <th class="figure">"Balance"</th>
        </tr>
      </thead>
      <tbody>
        for position, it in @statements key it.hauler {
          <tr>
            <td><Swatch position={position}/>{hauler_name(it.hauler)}</td>
            <Figures share={it.charged} paid={it.credited}/>
          </tr>
        }
        <tr>
          <td><span class="swatch owner"></span>{store.details.owner}</td>
          <Figures share={@tally.left_to_owner} paid={@paid}/>
        </tr>
        if @ahead != 0 {
          <tr><td>{ahead_label}</td><Figures share={0} paid={-@ahead}/></tr>
        }
      </tbody>
      <tfoot>
        <tr>
          <th>"Everyone"</th>
          <Figures
            share={@statements.sum(it => it.charged) + @tally.left_to_owner}
            paid={@statements.sum(it => it.credited) + @paid - @ahead}
          />
        </tr>
      </tfoot>
    </table>
    if not @unshared.is_empty() {
      <h3>"Left to the owner"</h3>
      <table class="unshared">
        <thead>
          <tr><th>"Stretch"</th><th>"Work"</th><th>"Why"</th><th class="figure">"Cost"</th></tr>
        </thead>
        <tbody>
          for it in @unshared key it.cost.id {
            cost = it.cost
            <tr>
              <td>{stretch_name(cost.stretch)}</td>
              <td>
                "{cost.work} " <small>{bill_date(cost.date, showing.period)}</small>
                <InstallmentNote installment={it}/>
              </td>
              <td>{why_unshared(cost.kind)}</td>
              <td class="figure">{dollars(it.amount())}</td>
            </tr>
          }
        </tbody>
      </table>
    }
    <Adjustments accounts={accounts}/>
  </article>
}

// What each hauler's statement comes to, and so where the figure at the top comes from.
view Balances(accounts: [Account]) {
  <h3>"The haulers' statements"</h3>
  <table class="balances">
    <thead>
      <tr>
        <th>"Who"</th>
        for heading in ["Brought forward", "Payments", "This period", "Adjustments"] {
          <th class="figure optional">{heading}</th>
        }
        <th class="figure">"Balance due"</th>
      </tr>
    </thead>
    <tbody>
      for position, it in accounts key it.statement.hauler {
        <tr>
          <td>
            <Swatch position={position}/>"{hauler_name(it.statement.hauler)} "
            if it.issue is some(issue) { <small>"Statement {issue.number}"</small> }
          </td>
          for at, amount in [it.brought_forward(), -it.paid(), it.statement.balance, it.adjusted()]
              key at {
            <td class="figure optional">{dollars(amount)}</td>
          }
          <td class="figure">{dollars(it.due())}</td>
        </tr>
      }
    </tbody>
  </table>
}

data Adjustment { payer: Text, part: Part }

// Each bill's are together, with the haulers' in order and then the owner's.
fn everyones(accounts: [Account]) -> List<Adjustment> {
  haulers = accounts.flat_map(it => it.adjustments.map(part => Adjustment {
    payer: hauler_name(it.statement.hauler),
    part,
  }))

  owners = store.ledger.adjustments(showing.period.number, none)
    .map(part => Adjustment { payer: store.details.owner, part })
  (haulers + owners).sorted_by(
    it => (
      it.part.installment.cost.date,
      Int(it.part.installment.cost.id),
      it.part.installment.period.number,
    )
  )
}

view Adjustments(accounts: [Account]) {
  live all = everyones(accounts)
  live ahead =
    @all.filter(it => it.part.credit != 0).sum(it => it.part.installment.credited_ahead())

  if @all.is_empty() { return }

  <h3>"Adjustments to earlier periods"</h3>
  <table class="adjustments">
    <thead>
      <tr>
        <th>"Bill"</th>
        <th>"Who"</th>
        <th class="figure">"Share"</th>
        <th class="figure">"Already paid"</th>
      </tr>
    </thead>
    <tbody>
      for at, it in @all key at {
        <tr>
          <AdjustedBill installment={it.part.installment}/>
          <td>{it.payer}</td>
          <td class="figure">{dollars(it.part.share)}</td>
          <td class="figure">
            {if it.part.credit == 0 { "–" } else { dollars(it.part.credit) }}
          </td>
        </tr>
      }
      if @ahead != 0 {
        <tr><td colspan="3">{ahead_label}</td><td class="figure">{dollars(-@ahead)}</td></tr>
      }
    </tbody>
    <tfoot>
      <tr>
        <th colspan="2">"Everyone"</th>
        <td class="figure">{dollars(@all.sum(it => it.part.share))}</td>
        <td class="figure">{dollars(@all.sum(it => it.part.credit) - @ahead)}</td>
      </tr>
    </tfoot>
  </table>
}

view Figures(share: Money, paid: Money) {
  <td class="figure">{dollars(share)}</td>
  <td class="figure">{dollars(paid)}</td>
  <td class="figure">{dollars(share - paid)}</td>
}
