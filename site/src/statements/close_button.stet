// Closes the period that's showing, or reopens it.
import icons { Icon }
import widgets/dialog
import widgets/toasts
import ../forms/editor
import ../forms/refusals { explain }
import ../rules/changes { Change }
import ../rules/closing { after_reopening }
import ../rules/meanwhile { Refusal }
import ../state/calendar
import ../state/showing
import ../store

pub view CloseButton() {
  <button on.click={if showing.is_closed { reopen() } else { close() }}>
    if showing.is_closed {
      <Icon name={icons.lock_open}/>"Reopen the period"
    } else {
      <Icon name={icons.lock}/>"Close the period"
    }
  </button>
}

fn close() {
  news = "Closed {showing.period.title()} and all before it."
  change = Change.close_period(showing.period.last_day(), calendar.local_date())
  editor.make_at_once(change, store.book, news)
}

action reopen() {
  skip if running

  (period, seen) = (copy showing.period, copy store.book)
  change = Change.reopen_period(period.last_day())
  closed_through = after_reopening(seen.records, period.last_day()) catch problem {
    return toasts.show(explain(Refusal.problem(problem), change), kind: :error)
  }

  var detail =
    "Its figures can then change, so statements that you've already sent must be replaced."
  if seen.records.issues.any(it => it.billed_in(period.cycle) == period.number) {
    detail += " Their numbers are canceled, and won't be used again."
  }

  if closed_through != period.shifted(-1)?.last_day() {
    detail += " It has no bills or loads, so the empty periods just before it reopen too."
  }

  title = period.title()
  if await dialog.confirm(
    "Reopen {title}?",
    detail: detail,
    accept: "Reopen",
    is_destructive: true,
  ) {
    editor.make_at_once(change, seen, "Reopened {title}.")
  }
}
