test "a period has its first and last days, and not the days either side" (
  date: Date,
  cycle: Cycle,
) {
  period = Period.around(date, cycle)
  expect period.first_day() <= date <= period.last_day()
  expect period.has(period.first_day()) and period.has(period.last_day())
  if period.first_day().plus_days(-1) is some(before) { expect not period.has(before) }
  if period.last_day().plus_days(1) is some(after) { expect not period.has(after) }
}

test "periods are named for their months" {
  date = Date { year: 2028, month: 2, day: 29 }
  expect Cycle.all.map(cycle => Period.around(date, cycle).title())
    == ["February 2028", "Jan–Mar 2028", "Jan–Jun 2028", "2028"]
  expect Period.around(date, :quarterly).shifted(-1)?.title() == "Oct–Dec 2027"
}

test "there's no period past either end of the calendar" {
  expect Period.around(Date { year: 9999, month: 12, day: 31 }, :monthly).shifted(1) is none
  expect Period.around(Date { year: 0, month: 1, day: 1 }, :yearly).shifted(-1) is none
}
