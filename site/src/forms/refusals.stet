// Says why a change was refused, and what to do about it.
import locale
import ../rules/book { Problem }
import ../rules/changes { Change }
import ../rules/meanwhile { Refusal }
import ../state/names { stretch_name }
import ../words { dollars }

pub fn explain(refusal: Refusal, change: Change) -> Text {
  match refusal {
    :changed_meanwhile => "This has been changed since you opened it, perhaps in another tab. Look at it again, and then make your change."
    :problem(problem) => explain_problem(problem, change)
  }
}

fn explain_problem(problem: Problem, change: Change) -> Text {
  match problem {
    :repeated_name(name) => "The name “{name}” is already taken."
    :repeated_bill(earlier) => "This looks like “{earlier.work}”, which is already entered for {dollars(earlier.amount)} on {locale.date(earlier.date)}. If it's another bill, give each its own invoice number."
    :repeated_ticket(ticket) => "Ticket {ticket} is already entered for that year."
    :lighter_than_its_timber => "A loaded truck has to weigh more than its timber."
    :spread_but_no_upgrade => "Only a bridge upgrade can be spread over several periods."
    :spread_too_thin => "An installment can't be less than a cent. Spread it over fewer periods."
    :spread_too_far => "Its installments could run past the year 9999. Check its date."
    :cut_off(none) => "That would cut the stretch off from the mill."
    :cut_off(some(day)) => "That would cut the stretch off from the mill on {locale.date(day)}."
    :needed_by(move) => "The move of {stretch_name(move.stretch)} on {locale.date(move.date)} depends on this stretch. Delete that move first."
    :closed(period) =>
      "{period.title()} is closed, so nothing was changed. You can reopen it under Statements."
    :reroutes_closed(period) => "{period.title()} is closed, and this would reroute its loads. Make it a new route from a later date, or reopen the period under Statements."
    :cycle_is_closed(latest) =>
      "{latest.title()} is closed, and the billing cycle can't change while any period is."
    :not_ended(period) => "{period.title()} hasn't ended, so it can't be closed yet."
    :not_latest_closed(latest) => "{latest.title()} is closed too, and has to be reopened first."
    :future_payment => "That date is in the future. Record it once the money has changed hands."
    :missing_hauler if change is :remove_hauler(_) => "This hauler has loads, payments or repairs that they paid for, so they stay in the book. To see the road without them, use What if."
    :missing_stretch if change is :remove_stretch(_) => "This stretch has branches, costs or loads, in this period or another. Move or delete those first."
    :missing_site if change is :put_stretch(_, _) =>
      "Loads have been hauled from this site, so it has to keep a name."
    :missing_hauler | :missing_stretch | :missing_site | :repeated_id | :wrongly_late
      | :wrongly_numbered | :wrongly_listed =>
        "The book was changed in another tab. Close this, and try again."
  }
}
