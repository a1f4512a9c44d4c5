// The book, which is saved in the browser, and the period that the page is showing.
import locale
import storage
import time { Date }
import ./example { example_book }
import ./rules/period { Period }
import ./rules/records { HaulerId }
import ./rules/road { StretchId }
import ./rules/settlement { settle }

live slot = storage.slot("road-book", example_book())

pub live book = @slot.value
pub live details = @book.records.details
pub live road = @book.records.road
pub live haulers = @book.records.haulers

pub var today = locale.local_date(Clock.now()) else time.date(Clock.now())

// A day in the period that's showing. Until one is chosen, that's the period of the latest entry.
var chosen_day: Date? = none

pub live period =
  Period.around(@chosen_day else @book.records.latest_date() else @today, @details.cycle)

pub live settlement = settle(@book, @period)

pub fn show_day(day: Date) { @chosen_day = day }

// A view may ask for a name just as its record goes, so these don't insist on finding one.
pub fn hauler_name(id: HaulerId) -> Text { @haulers.first_where(it => it.id == id)?.name else "" }

pub fn stretch_name(id: StretchId) -> Text { @road.find(id)?.name else "" }
