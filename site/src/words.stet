// How amounts and weights are written on the page.
import locale
import ./rules/records { Money, Tonnes }

pub fn dollars(amount: Money) -> Text {
  sign = if amount < 0 { "−" } else { "" }
  "{sign}${locale.number(amount.abs(), decimals: 2)}"
}

pub fn tonnes(weight: Tonnes) -> Text { "{locale.number(weight)} t" }

pub fn load_count(count: Int) -> Text { count.with_noun("load", "loads") }
