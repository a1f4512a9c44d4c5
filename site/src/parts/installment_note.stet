import ../rules/period { Period }
import ../rules/records { Cost }
import ../words { dollars }

// Says which installment of a spread upgrade a period has, and of what.
pub view InstallmentNote(cost: Cost, period: Period) {
  if cost.spread_over == 1 { return }

  " "
  <small class="installment">
    "{cost.place_of(period)} of {cost.spread_over}, of {dollars(cost.amount)}"
  </small>
}
