// The period, the stretch and the account that are showing.
import time { Date }
import ../rules/period { Period }
import ../rules/records { HaulerId }
import ../rules/road { StretchId }
import ../rules/settlement { settle }
import ../store
import ./calendar

// A day in the period that's showing. Until one is chosen, that's the period of the latest entry.
var chosen_day: Date? = none

pub live period = Period.around(
  @chosen_day else store.book.records.latest_date() else calendar.today,
  store.details.cycle,
)

// The road as it is on the last day of the period that's showing.
pub live road = store.book.records.road.on(@period.last_day())
pub live sites = @road.stretches.filter(it => it.site is not none)

pub live is_closed = store.book.records.is_closed(@period.last_day())

// The period's own figures, which its late entries are no part of.
pub live settlement = settle(store.book.known_in(@period), @period)

// The date that a new entry starts with: today, or the nearest day in the period that's showing.
pub live usual_date = if @period.has(calendar.today) {
  calendar.today
} else if calendar.today < @period.first_day() {
  @period.first_day()
} else {
  @period.last_day()
}

pub fn show_day(day: Date) { @chosen_day = day }

// Keeps to the period that's showing, whatever becomes of the latest entry.
pub fn hold_period() {
  if @chosen_day is none { @chosen_day = store.book.records.latest_date() }
}

pub fn follow_latest_entry() { @chosen_day = none }

var chosen_stretch: StretchId? = none

pub live selected =
  @road.stretches.first_where(it => @chosen_stretch == it.id) else @road.stretches.first()

pub fn select(id: StretchId) { @chosen_stretch = id }

var chosen_account: HaulerId? = none

// The place in the book of the hauler whose account is showing.
pub live shown_account: Size = store.haulers.find_where(it => @chosen_account == it.id) else 0

pub fn show_account(id: HaulerId) { @chosen_account = id }
