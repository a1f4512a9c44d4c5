// The top of a screen: its title, the billing period, and its own buttons.
import icons { Icon }
import ../store

pub view Heading(title: Str, subtitle: Str, children: view()) {
  <header class="heading">
    <hgroup><h1>{title}</h1><p>{subtitle}</p></hgroup>
    <div class="row">
      <PeriodPicker/>
      children()
    </div>
  </header>
}

view PeriodPicker() {
  fn step(by: Int) {
    if store.period.shifted(by) is some(period) { store.show_day(period.first_day()) }
  }

  <div class="period" role="group" aria-label="Billing period">
    <button class="ghost icon" aria-label="Earlier period" on.click={step(-1)}>
      <Icon name={icons.chevron_left}/>
    </button>
    <output>{store.period.title()}</output>
    <button class="ghost icon" aria-label="Later period" on.click={step(1)}>
      <Icon name={icons.chevron_right}/>
    </button>
  </div>
}
