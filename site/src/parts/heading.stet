// The top of a screen: its title, the billing period, and its own buttons.
import icons { Icon }
import widgets/menus
import ../state/showing
import ../store

pub view Heading(title: Str, subtitle: Str, has_period: Bool = true, children: view()) {
  <header class="heading">
    <hgroup><h1>{title}</h1><p>{subtitle}</p></hgroup>
    <div class="row">
      if has_period and showing.is_closed {
        <span class="badge warning closed"><Icon name={icons.lock}/>"Closed"</span>
      }
      if has_period { <PeriodPicker/> }
      children()
    </div>
  </header>
}

view PeriodPicker() {
  live periods = store.book.records.periods()

  fn step(by: Int) {
    if showing.period.shifted(by) is some(period) { showing.show_day(period.first_day()) }
  }

  <div class="period" role="group" aria-label="Billing period">
    <button class="ghost icon" aria-label="Earlier period" on.click={step(-1)}>
      <Icon name={icons.chevron_left}/>
    </button>
    <menus.Menu
      class="ghost"
      aria-label="{showing.period.title()}: choose a period"
      disabled={@periods.is_empty()}
    >
      view label() { <output>{showing.period.title()}</output> }
      for period in @periods key period.number {
        <menus.RadioItem
          checked={period == showing.period}
          on.click={showing.show_day(period.first_day())}
        >
          {period.title()}
        </menus.RadioItem>
      }
    </menus.Menu>
    <button class="ghost icon" aria-label="Later period" on.click={step(1)}>
      <Icon name={icons.chevron_right}/>
    </button>
  </div>
}
