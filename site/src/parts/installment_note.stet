import ../rules/records { Installment }
import ../words { dollars }

// Says which installment of a spread upgrade this is, and of what.
pub view InstallmentNote(installment: Installment) {
  cost = installment.cost

  if cost.spread_over == 1 { return }

  " "
  <small class="installment">
    "{installment.place()} of {cost.spread_over}, of {dollars(cost.amount)}"
  </small>
}
