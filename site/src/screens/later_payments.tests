// What's paid or refunded after a statement's period but before it's closed, on the example.
import test_tabs { BrowserTab }
import ../helpers { autumn, balances_in, close_period, on_sheets, open_after_summer, owing, record }

with test_tabs

const alder = 0

// The figure on a statement's tab, the box at its top, its balance due, and the rows
// that are listed under that.
fn asked(tab: BrowserTab, period: Str, hauler: Size) -> List<Text> {
  on_tab = balances_in(tab, period)[hauler]
  on_sheet =
    on_sheets(tab, period, ":is(.due, .summary tfoot tr, .later tbody tr, .later tfoot tr)")
  [on_tab] + on_sheet[hauler].split_text(" | ").list().map(it => Text(it))
}

const statement_4: List<Text> = [
  "$3,368.57",
  "To pay to Kettle Forest Trust $3,368.57",
  "Balance due $5,437.81",
  "Jan 5, 2027 Payment −$2,069.24",
  "Balance after these $3,368.57",
]

test "a statement doesn't ask again for what was paid before it was closed" {
  set_time_limit(120s)
  tab = open_after_summer()
  record(tab, "Alder & Sons", "2069.24", date: "2027-01-05")
  expect asked(tab, autumn, alder) == statement_4
  close_period(tab, autumn)
  expect asked(tab, autumn, alder) == statement_4 and owing(tab)[alder] == "$3,368.57"
  expect on_sheets(tab, autumn, ".summary tr")[alder]
    .starts_with("Balance brought forward $2,069.24 | Payments and refunds $0.00")

  // The payment still belongs to its own period.
  winter = "Jan–Mar 2027"
  expect asked(tab, winter, alder)
    == ["$3,368.57", "To pay to Kettle Forest Trust $3,368.57", "Balance due $3,368.57"]
  expect on_sheets(tab, winter, ":is(.summary tbody tr:first-child, .payments tbody tr)")[alder]
    == "Balance brought forward $5,437.81 | Jan 5, 2027 Payment −$2,069.24"
}
