// Billing periods, which cut the calendar into months, quarters, halves or years.
import json { Json }
import time { Date }

pub table Cycle | months: Int | label: Str {
  monthly       | 1           | "Every month"
  quarterly     | 3           | "Every quarter"
  half_yearly   | 6           | "Every half year"
  yearly        | 12          | "Every year"
}

pub Cycle is Json

// `number` counts the cycle's periods from the start of year 0.
pub data Period { cycle: Cycle, number: Int } where 0 <= number < 120_000 / cycle.months

fn month_number(date: Date) -> Int { date.year * 12 + date.month - 1 }

pub fn Period.around(date: Date, cycle: Cycle) -> Period {
  claim result.cycle == cycle and result.has(date)

  Period { cycle, number: month_number(date) / cycle.months }
}

// The number of the period that has a date in it.
pub fn Cycle.number_of(self, date: Date) -> Int {
  claim result == Period.around(date, self).number

  month_number(date) / @months
}

pub fn Period.has(self, date: Date) -> Bool {
  claim result == (@first_month() <= month_number(date) < @first_month() + @cycle.months)

  month_number(date) / @cycle.months == @number
}

// Whether a date is in this period or an earlier one.
pub fn Period.reaches(self, date: Date) -> Bool { month_number(date) / @cycle.months <= @number }

// A record that belongs to one period, and can't change while that's closed. `billed_in` returns
// that period's number.
pub trait Billed: Equal + Copy + Owned { billed_in(self, cycle: Cycle) -> Int }

// Periods leave no gaps and never overlap, so nothing that has a date is billed twice or missed.
pub proof fn a_date_is_in_one_period(date: Date, period: Period) {
  claim period.has(date) == (period == Period.around(date, period.cycle))
}

// A period has just the days that are printed at the top of its statements.
pub proof fn a_period_has_its_printed_days(date: Date, period: Period) {
  claim period.has(date) == (period.first_day() <= date <= period.last_day())
}

// Returns the period that's `steps` later, or none past either end of the calendar.
pub fn Period.shifted(self, steps: Int) -> Period? {
  number = @number + steps
  if 0 <= number < 120_000 / @cycle.months { Period { cycle: @cycle, number } } else { none }
}

// How many periods the calendar has from this one on.
pub fn Period.count_left(self) -> Int { 120_000 / @cycle.months - @number }

fn Period.first_month(self) -> Int { @number * @cycle.months }

fn month_at(number: Int) -> time.YearMonth {
  time.YearMonth { year: number / 12, month: number % 12 + 1 }
}

pub fn Period.first_day(self) -> Date { month_at(@first_month()).first_day() }

pub fn Period.last_day(self) -> Date { month_at(@first_month() + @cycle.months - 1).last_day() }

pub fn Period.title(self) -> Text {
  (first, last) = (@first_day(), @last_day())
  match @cycle {
    :monthly => "{time.month_names[first.month - 1]} {first.year}"
    :quarterly | :half_yearly => "{short_month(first)}–{short_month(last)} {first.year}"
    :yearly => "{first.year}"
  }
}

fn short_month(date: Date) -> Str { time.month_names[date.month - 1].first_bytes(3) }
