import json
import ./book { Book }
import ./changes { changed }
import ./creek { cost, creek, creek_records, day, trunk }

fn upgrade(date: Str, amount: Amount, spread_over: Spread) -> Cost {
  Cost { ..cost(9, date, trunk, "Girders", :bridge(45), amount), spread_over }
}

fn listed(bill: Cost, cycle: Cycle) -> List<Text> {
  bill.installments(cycle).map(it => "{it.period.title()} {it.amount()}")
}

test "installments start in the period of the date, and the earliest get the odd cents" {
  bill = upgrade("2026-09-30", 100.01, 3)
  expect listed(bill, :quarterly)
    == ["Jul–Sep 2026 33.34", "Oct–Dec 2026 33.34", "Jan–Mar 2027 33.33"]
  expect listed(bill, :yearly) == ["2026 33.34", "2027 33.34", "2028 33.33"]
  expect ["2026-06-30", "2027-04-01"].map(it => bill.amount_in(Period.around(day(it), :quarterly)))
    == [0, 0]
}

test "the largest upgrade is spread over the most periods without loss" {
  amounts = upgrade("2026-01-01", largest_amount, 60).installments(:monthly).map(it => it.amount())
  expect amounts
    == List.filled(40, Money.units(166_666_667)) + List.filled(20, Money.units(166_666_666))
}

test "an installment has to be a cent or more" {
  expect changed(creek(), :put_cost(upgrade("2026-05-01", 0.03, 4))) fails :spread_too_thin
  expect changed(creek(), :put_cost(upgrade("2026-05-01", 0.04, 4))) succeeds
}

test "no other kind of bill is spread" {
  bill = Cost { ..upgrade("2026-05-01", 90, 2), kind: each(Kind.upkeep, Kind.wear) }
  expect changed(creek(), :put_cost(bill)) fails :spread_but_no_upgrade
}

test "installments end within the calendar, whatever the billing cycle becomes" {
  expect changed(creek(), :put_cost(upgrade("9941-01-01", 90, 60))) fails :spread_too_far
  book = changed(creek(), :put_cost(upgrade("9940-12-31", 90, 60)))
  yearly = changed(book, :set_details(Details { ..book.records.details, cycle: :yearly }))
  expect yearly.records.periods()[0].title() == "9999"
}

test "a saved spread is read back, unless it's out of range" {
  records = Records { ..creek_records(), costs: [upgrade("2026-05-01", 90, 7)] }
  text = json.encode(records)
  expect json.decode<Book>(text).records == records
  wrong = each("0", "61", "2.5")
  expect json.try_decode<Book>(text.replace(`"spread_over":7`, "\"spread_over\":{wrong}")) is none
}

test "a period that has an installment isn't empty, but isn't that of the latest entry" {
  records = changed(creek(), :put_cost(upgrade("2026-05-01", 90, 3))).records
  expect records.periods().map(it => it.title())
    == ["Oct–Dec 2026", "Jul–Sep 2026", "Apr–Jun 2026", "Jan–Mar 2026"]
  expect records.latest_date() == day("2026-06-30")
}
