// Each hauler's closed statements and payments, what they owe on those, and what's overdue.
import icons { Icon }
import locale
import widgets/tabs
import ../forms/editor
import ../parts/colors { Swatch }
import ../parts/heading { Heading }
import ../rules/standing { Standing, standing_of }
import ../state/calendar
import ../state/names { hauler_name }
import ../state/showing
import ../store
import ../words { dollars }
import ./account_table { AccountTable }

pub view AccountsScreen() {
  live all =
    List.filled_by(store.ledger.book.records.haulers.size, at => standing_of(store.ledger, at))

  // A statement can become overdue while this is showing.
  task follow_the_date {
    loop {
      calendar.update_today()
      if Window.is_visible() {
        await sleep(1m)
      } else {
        await Window.wait_for(["visibilitychange"])
      }
    }
  }

  <Heading
    title="Accounts"
    subtitle="What each hauler owes on closed statements, on {locale.date(calendar.today)}"
    has_period={false}
  >
    if @all.get(showing.shown_account) is some(shown) {
      <button class="primary" on.click={editor.open(:payment(none, shown.hauler))}>
        <Icon name={icons.plus}/>"Record a payment"
      </button>
    }
  </Heading>
  if @all.get(showing.shown_account) is some(shown) {
    <div class="chooser">
      <tabs.Tabs
        id="accounts"
        class="choices"
        aria-label="Accounts"
        items={@all.map(it => it.hauler)}
        selected={shown.hauler}
        is_vertical
        on.select={showing.show_account(value)}
      >
        view label(id) {
          for position, it in @all if it.hauler == id key it.hauler {
            <Owing standing={it} position={position}/>
          }
        }
      </tabs.Tabs>
      <tabs.Panel id="accounts" class="chosen">
        <Account key={shown.hauler} standing={shown}/>
      </tabs.Panel>
    </div>
  } else {
    <p class="panel empty">"There are no haulers yet. Add them under Road."</p>
  }
}

view Owing(standing: Standing, position: Size) {
  overdue = standing.overdue(calendar.today)

  <span><Swatch position={position}/>{hauler_name(standing.hauler)}</span>
  <span class="figure">
    "{dollars(standing.owed)} "
    if overdue > 0 {
      <small class="danger overdue">"{dollars(overdue)} overdue"</small>
    }
  </span>
}

view Account(standing: Standing) {
  overdue = standing.overdue(calendar.today)

  <section class="panel">
    <header><h2>{hauler_name(standing.hauler)}</h2></header>
    <dl class="stats">
      <div>
        <dt>
          {if standing.owed < 0 { "In credit by" } else { "Owes" }}
        </dt>
        <dd>{dollars(standing.owed.abs())}</dd>
      </div>
      <div><dt>"Overdue"</dt><dd class.danger={overdue > 0}>{dollars(overdue)}</dd></div>
    </dl>
    <AccountTable standing={standing}/>
    <p class="hint">
      "A statement's amount is what it added, and its balance also has what it brought forward. Payments and credit balances settle the oldest statement first."
    </p>
  </section>
}
