// The device's date.
import locale
import time { Date }

pub var today = local_date()

pub fn local_date() -> Date { locale.local_date(Clock.now()) else time.date(Clock.now()) }

// A tab may stay open for days.
pub fn update_today() { @today = local_date() }
