// Checks a new or edited entry against those that are already in the book.
import ./book { Problem }
import ./records { Cost, is_same_bill }

pub fn repeats_bill(cost: Cost, other: Cost) -> Bool {
  other.id != cost.id and is_same_bill(other, cost)
}

pub fn check_new_bill(costs: [Cost], cost: Cost) {
  if costs.first_where(other => repeats_bill(cost, other)) is some(entered) {
    fail Problem.repeated_bill(entered)
  }
}
