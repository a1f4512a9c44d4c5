// How amounts and weights are written on the page.
import locale
import time { Date }
import ./rules/period { Period }
import ./rules/records { Direction, Kind, Money, Tonnes }

pub fn dollars(amount: Money) -> Text {
  sign = if amount < 0 { "−" } else { "" }
  "{sign}${locale.number(amount.abs(), decimals: 2)}"
}

pub fn signed_dollars(change: Money) -> Text {
  if change > 0 { "+{dollars(change)}" } else { dollars(change) }
}

pub fn tonnes(weight: Tonnes) -> Text { "{locale.number(weight)} t" }

// In a column, every weight has both its decimals, so that they line up.
pub fn scale_weight(weight: Tonnes) -> Text { "{locale.number(weight, decimals: 2)} t" }

pub fn load_count(count: Int) -> Text { count.with_noun("load", "loads") }

// What follows a period's totals, which leave out its late entries.
pub fn and_late(count: Int) -> Text {
  if count == 0 { "" } else { ", not counting {count} entered late" }
}

pub fn kind_name(kind: Kind) -> Str {
  match kind {
    :upkeep => "Fixed upkeep"
    :wear => "Wear"
    :bridge(_) => "Bridge upgrade"
  }
}

pub table direction_name(direction: Direction) -> Str {
  :payment => "Payment"
  :refund  => "Refund"
}

// Why a hauler has the part of a bill that they do, given their weight out of everyone's.
pub fn basis(kind: Kind, weight: Int, total_weight: Int) -> Text {
  if weight == 0 { return "none" }
  match kind {
    :upkeep => if total_weight == 1 { "the only user" } else { "1 of {total_weight} users" }
    :wear => "{locale.number(Tonnes.units(weight))} of {tonnes(Tonnes.units(total_weight))}"
    :bridge(old_limit) => "{weight} of {load_count(total_weight)} over {tonnes(old_limit)}"
  }
}

// Cuts a name that wouldn't fit its place on the map.
pub fn shortened(name: Str, most_chars: Int) -> Text {
  if name.char_count() <= most_chars { return name }
  var start = ""
  for char in name.chars {
    if start.char_count() < most_chars - 1 { start.push_char(char) }
  }

  "{start.trim()}…"
}

pub fn short_date(date: Date) -> Text { locale.date(date, :month_and_day) }

// A later installment's bill may be from another year, so its date is given in full.
pub fn bill_date(date: Date, period: Period) -> Text {
  if period.has(date) { short_date(date) } else { locale.date(date) }
}

// Why a bill was left to the owner.
pub fn why_unshared(kind: Kind) -> Str {
  if kind is :bridge(_) { "no truck needed it" } else { "nobody used it" }
}

// What tells a load from its neighbors, for someone who can't see its row.
pub fn load_name(ticket: Str, date: Date, timber: Tonnes) -> Text {
  if ticket.is_empty() { "of {tonnes(timber)} on {short_date(date)}" } else { ticket }
}
