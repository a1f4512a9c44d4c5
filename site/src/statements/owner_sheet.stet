// The owner's summary, which shows that the statements account for every bill.
import ../parts/colors { Swatch }
import ../rules/records { Money }
import ../rules/statement { Statement, paid_by_owner }
import ../store
import ../words { dollars, short_date, why_unshared }
import ./paper { Letterhead }

pub view OwnerSheet(statements: [Statement]) {
  live tally = store.settlement.whole_tally()
  live paid = paid_by_owner(store.settlement)
  live to_collect = statements.sum(it => it.balance)
  live unshared = store.settlement.splits.filter(it => it.left_to_owner > 0).map(it => it.cost)

  <article class="sheet owner">
    <Letterhead kind="Owner's summary" title={store.details.owner}>
      <small>
        if @to_collect < 0 { "To pay out, on balance" } else { "To collect, on balance" }
      </small>
      <strong>{dollars(@to_collect.abs())}</strong>
    </Letterhead>
    <h3>"Who bears the cost, and who has paid it"</h3>
    <table class="accounts">
      <thead>
        <tr>
          <th>"Who"</th>
          <th class="figure">"Share"</th>
          <th class="figure">"Already paid"</th>
          <th class="figure">"Balance"</th>
        </tr>
      </thead>
      <tbody>
        for position, it in statements key it.hauler {
          <tr>
            <td><Swatch position={position}/>{store.hauler_name(it.hauler)}</td>
            <Figures share={it.charged} paid={it.credited}/>
          </tr>
        }
        <tr>
          <td><span class="swatch owner"></span>{store.details.owner}</td>
          <Figures share={@tally.left_to_owner} paid={@paid}/>
        </tr>
      </tbody>
      <tfoot>
        <tr>
          <th>"Everyone"</th>
          <Figures
            share={statements.sum(it => it.charged) + @tally.left_to_owner}
            paid={statements.sum(it => it.credited) + @paid}
          />
        </tr>
      </tfoot>
    </table>
    if not @unshared.is_empty() {
      <h3>"Left to the owner"</h3>
      <table class="unshared">
        <thead>
          <tr><th>"Stretch"</th><th>"Work"</th><th>"Why"</th><th class="figure">"Cost"</th></tr>
        </thead>
        <tbody>
          for cost in @unshared {
            <tr>
              <td>{store.stretch_name(cost.stretch)}</td>
              <td>"{cost.work} " <small>{short_date(cost.date)}</small></td>
              <td>{why_unshared(cost.kind)}</td>
              <td class="figure">{dollars(cost.amount)}</td>
            </tr>
          }
        </tbody>
      </table>
    }
  </article>
}

view Figures(share: Money, paid: Money) {
  <td class="figure">{dollars(share)}</td>
  <td class="figure">{dollars(paid)}</td>
  <td class="figure">{dollars(share - paid)}</td>
}
