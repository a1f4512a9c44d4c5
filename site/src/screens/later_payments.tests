// What's paid or refunded after a statement's period but before it's closed, on the example.
import test_tabs { BrowserTab, css, open_tab }
import ../helpers { add_hauler, autumn, balances_in, change_cycle, close_period, numbers_in }
import ../helpers { on_sheets, open_after_summer, open_copy, owing, record, reopen, save_copy }
import ../helpers { show_period, summer, summer_balances, winter }

with test_tabs

const alder = 0
const cedar = 2

// The figure on a statement's tab, the box at its top, its balance due, and the rows
// that are listed under that.
fn asked(tab: BrowserTab, period: Str, hauler: Size) -> List<Text> {
  on_tab = balances_in(tab, period)[hauler]
  on_sheet =
    on_sheets(tab, period, ":is(.due, .summary tfoot tr, .later tbody tr, .later tfoot tr)")
  [on_tab] + on_sheet[hauler].split_text(" | ").list().map(it => Text(it))
}

const statement_4: List<Text> = [
  "$3,368.57",
  "To pay to Kettle Forest Trust $3,368.57",
  "Balance due $5,437.81",
  "Jan 5, 2027 Payment −$2,069.24",
  "Balance after these $3,368.57",
]

test "a statement doesn't ask again for what was paid before it was closed" {
  set_time_limit(120s)
  tab = open_after_summer()
  record(tab, "Alder & Sons", "2069.24", date: "2027-01-05")
  expect asked(tab, autumn, alder) == statement_4
  close_period(tab, autumn)
  expect asked(tab, autumn, alder) == statement_4 and owing(tab)[alder] == "$3,368.57"
  expect on_sheets(tab, autumn, ".summary tr")[alder]
    .starts_with("Balance brought forward $2,069.24 | Payments and refunds $0.00")

  // The payment still belongs to its own period.
  expect asked(tab, winter, alder)
    == ["$3,368.57", "To pay to Kettle Forest Trust $3,368.57", "Balance due $3,368.57"]
  expect on_sheets(tab, winter, ":is(.summary tbody tr:first-child, .payments tbody tr)")[alder]
    == "Balance brought forward $5,437.81 | Jan 5, 2027 Payment −$2,069.24"
}

fn alders_sheet(tab: BrowserTab) -> Text { on_sheets(tab, autumn, "> *")[alder] }

test "a closed statement's list stays as it was sent, until its period is reopened" {
  set_time_limit(120s)
  tab = open_after_summer()
  record(tab, "Alder & Sons", "2069.24", date: "2027-01-05")
  close_period(tab, autumn)
  sent = alders_sheet(tab)
  expect sent.contains("Jan 5, 2027 Payment −$2,069.24")

  tab.click("Accounts")
  tab.click("Edit the payment of $2,069.24 on Jan 5, 2027")
  tab.type("Amount ($)", "2000")
  tab.click("Save")
  record(tab, "Alder & Sons", "3000", date: "2027-02-10")
  expect alders_sheet(tab) == sent and owing(tab)[alder] == "$437.81"
  tab.reload()
  expect alders_sheet(tab) == sent

  fresh = open_tab("/?screen=statements", browser: "other")
  open_copy(fresh, save_copy(tab))
  expect alders_sheet(fresh) == sent

  reopen(tab, autumn)
  expect asked(tab, autumn, alder) == [
    "$437.81",
    "To pay to Kettle Forest Trust $437.81",
    "Balance due $5,437.81",
    "Jan 5, 2027 Payment −$2,000.00",
    "Feb 10, 2027 Payment −$3,000.00",
    "Balance after these $437.81",
  ]
}

test "of the periods that close together only the last has the list, and the owner's has none" {
  set_time_limit(120s)
  tab = open_tab("/?screen=accounts")
  record(tab, "Alder & Sons", "2069.24", date: "2026-10-25")
  record(tab, "Cedar Line", "100", date: "2027-01-20", is_refund: true)
  record(tab, "Cedar Line", "13000", date: "2027-01-06")
  close_period(tab, autumn)
  expect balances_in(tab, summer) == summer_balances
  expect on_sheets(tab, summer, ".later") == ["", "", "", ""]
  expect numbers_in(tab, autumn) == ["4", "5", "6", "7"]
  expect asked(tab, autumn, alder)
    == ["$3,368.57", "To pay to Kettle Forest Trust $3,368.57", "Balance due $3,368.57"]
  expect asked(tab, autumn, cedar) == [
    "−$583.47",
    "Kettle Forest Trust owes you $583.47",
    "Balance due $12,316.53",
    "Jan 6, 2027 Payment −$13,000.00",
    "Jan 20, 2027 Refund $100.00",
    "Balance after these −$583.47",
  ]

  expect tab.texts(css(".sheet.owner .due")) == ["To collect, on balance $38,371.51"]
  expect tab.texts(css(".balances tbody td:last-child"))[cedar] == "$12,316.53"
  tab.resize(360, 740)
  expect not tab.overflows_horizontally(css("html"))
}

test "a later payment gives a statement no number, but stays listed on it once it's deleted" {
  set_time_limit(120s)
  period = each(summer, "Apr–Jun 2026")
  tab = open_tab("/?screen=accounts")
  record(tab, "Dunmore Timber", "500", date: "2026-10-02")
  tab.click("Statements")
  show_period(tab, summer)
  if period != summer { tab.click("Earlier period") }
  tab.click("Close the period")

  tab.click("Accounts")
  tab.click("Edit the payment of $500.00 on Oct 2, 2026")
  tab.click("Delete")
  tab.click("Statements")
  tab.click(css("[role=tab]", showing: "Dunmore"))
  expect tab.texts(css(":is(.kind, .due, .later tbody tr)")) == [
    "Statement · Kettle Creek Road",
    "Kettle Forest Trust owes you $500.00",
    "Oct 2, 2026 Payment −$500.00",
  ]
}

test "each closed statement has its own list, and reopening a later period leaves it alone" {
  set_time_limit(120s)
  tab = open_tab("/?screen=accounts")
  record(tab, "Alder & Sons", "1000", date: "2026-10-25")
  record(tab, "Alder & Sons", "500", date: "2027-01-05")
  close_period(tab, summer)
  record(tab, "Alder & Sons", "569.24", date: "2027-01-20")
  close_period(tab, autumn)
  expect [summer, autumn].map(it => numbers_in(tab, it)[alder]) == ["1", "4"]
  expect asked(tab, summer, alder) == [
    "$569.24",
    "To pay to Kettle Forest Trust $569.24",
    "Balance due $2,069.24",
    "Oct 25, 2026 Payment −$1,000.00",
    "Jan 5, 2027 Payment −$500.00",
    "Balance after these $569.24",
  ]
  expect asked(tab, autumn, alder) == [
    "$3,368.57",
    "To pay to Kettle Forest Trust $3,368.57",
    "Balance due $4,437.81",
    "Jan 5, 2027 Payment −$500.00",
    "Jan 20, 2027 Payment −$569.24",
    "Balance after these $3,368.57",
  ]

  statement_1 = on_sheets(tab, summer, "> *")[alder]
  reopen(tab, autumn)
  expect on_sheets(tab, summer, "> *")[alder] == statement_1
}

test "when two months close together, just the second lists a payment from the third" {
  set_time_limit(120s)
  (july, august) = ("July 2026", "August 2026")
  tab = open_tab("/?screen=accounts")
  change_cycle(tab, "Every month")
  record(tab, "Alder & Sons", "1000", date: "2026-09-01")
  close_period(tab, august)
  expect numbers_in(tab, july) == ["1", "2", "", ""]
  expect balances_in(tab, july) == ["$925.00", "$925.00", "$0.00", "$0.00"]
  expect on_sheets(tab, july, ".later") == ["", "", "", ""]
  expect numbers_in(tab, august) == ["3", "4", "5", ""]
  expect balances_in(tab, august) == ["$1,275.17", "$2,429.46", "$1,215.37", "$0.00"]
  expect asked(tab, august, alder)[2..]
    == ["Balance due $2,275.17", "Sep 1, 2026 Payment −$1,000.00", "Balance after these $1,275.17"]
}

test "a hauler who's only on a closed list can be deleted, and the other sheets don't change" {
  set_time_limit(120s)
  tab = open_tab("/")
  add_hauler(tab, "Elm")
  record(tab, "Elm", "500", date: "2026-10-02")
  close_period(tab, summer)
  expect balances_in(tab, summer) == summer_balances + ["−$500.00"]
  sent = on_sheets(tab, summer, "> *")

  tab.click("Accounts")
  tab.click("Edit the payment of $500.00 on Oct 2, 2026")
  tab.click("Delete")
  tab.click("Road")
  tab.click("Edit Elm")
  tab.click("Delete")
  tab.reload()
  expect tab.count(css("main :is(.alert, .banner)")) == 0
  expect balances_in(tab, summer) == summer_balances and on_sheets(tab, summer, "> *") == sent
}
