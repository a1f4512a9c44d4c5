// Each payer's share as it is and as it would be, and the stretches where it changes.
import ../parts/colors { color_class }
import ../rules/comparison { Shift }
import ../rules/records { Hauler, Money }
import ../store
import ../words { dollars, signed_dollars }

// `haulers` are the imagined book's.
pub view Shifts(shifts: [Shift], haulers: [Hauler]) {
  largest = shifts.map(it => max(it.before, it.after)).max() else 0

  <ul class="shifts">
    for at, shift in shifts key at {
      hauler = haulers.get(shift.hauler else haulers.size)
      <li class={if hauler is none { "owner" } else { color_class(at) }}>
        <h3>{hauler?.name else store.details.owner}</h3>
        <div class="bars" aria-hidden="true">
          <span class="before" style.width="{percent(shift.before, largest)}%"></span>
          <span class="after" style.width="{percent(shift.after, largest)}%"></span>
        </div>
        <p class="amounts figure">
          if shift.before != shift.after { <span class="muted">"{dollars(shift.before)} → "</span> }
          {dollars(shift.after)}
        </p>
        <p class="change figure"><Change amount={shift.after - shift.before}/></p>
        if not shift.by_stretch.is_empty() {
          <p class="reasons">
            {
              shift.by_stretch
                .map(((stretch, change)) => "{stretch.name} {signed_dollars(change)}")
                .join(" · ")
            }
          </p>
        }
      </li>
    }
  </ul>
}

fn percent(amount: Money, largest: Money) -> F64 {
  100.0 * F64(amount.units) / F64(max(1, largest.units))
}

view Change(amount: Money) {
  if amount == 0 {
    <span class="muted">"No change"</span>
  } else {
    <span class="badge" class.danger={amount > 0} class.success={amount < 0}>
      {signed_dollars(amount)}
    </span>
  }
}
