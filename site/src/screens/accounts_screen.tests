// Payments and accounts, on the example.
import json
import test_tabs { BrowserTab, css, open_tab, wait }
import ../example { example_book }
import ../helpers { autumn, autumn_balances, balances_in, change_detail, close_period, numbers_in }
import ../helpers { on_sheets, open_after_summer, open_book, open_copy, owing, record, reopen }
import ../helpers { save_copy, saved, show_period, summer, summer_balances, winter }
import ../rules/creek { checked, creek_records }
import ../rules/records { Records }

with test_tabs

const after_payments: List<Text> = ["$3,368.57", "$19,221.99", "$9,625.32", "$2,464.42"]
const boreals_payment = "Edit the payment of $1,000.00 on Nov 2, 2026"

fn open_after_payments() -> BrowserTab {
  tab = open_after_summer()
  record(tab, "Alder & Sons", "2069.24", date: "2026-10-25")
  record(tab, "Cedar Line", "3000", date: "2026-10-30")
  record(tab, "Boreal Freight", "1000", date: "2026-11-02")
  record(tab, "Cedar Line", "308.79", date: "2026-11-15", is_refund: true)
  tab
}

fn rows_of(tab: BrowserTab, hauler: Str) -> List<Text> {
  tab.click("Accounts")
  tab.click(css("[role=tab]", showing: hauler))
  tab.texts(css("tbody tr"))
}

fn pass_days(tab: BrowserTab, count: Int) {
  tab.hide()
  wait(24h * count)
  tab.show()
}

fn turn_to_winter(tab: BrowserTab) {
  tab.click("Statements")
  show_period(tab, autumn)
  tab.click("Later period")
}

test "closing numbers and dates the statements, and the next drafts bring them forward" {
  tab = open_after_summer()
  expect balances_in(tab, summer) == summer_balances
    and numbers_in(tab, summer) == ["1", "2", "3", ""]
  dates = "Issued Mar 1, 2027 · Due Mar 31, 2027"
  expect on_sheets(tab, summer, ".dates") == [dates, dates, dates, ""]
  expect balances_in(tab, autumn) == autumn_balances
  expect numbers_in(tab, autumn) == ["Draft", "Draft", "Draft", "Draft"]
}

test "payments and refunds come off the drafts and the accounts" {
  set_time_limit(120s)
  tab = open_after_payments()
  expect balances_in(tab, autumn) == after_payments
  expect owing(tab) == ["$0.00", "$1,259.55", "$0.00", "$0.00"]
  expect rows_of(tab, "Cedar Line") == [
    "Statement 3 Jul–Sep 2026 Mar 1, 2027 $2,691.21 $2,691.21 Mar 31, 2027 $0.00",
    "Refund Nov 15, 2026 $308.79",
    "Payment Oct 30, 2026 −$3,000.00",
  ]

  before = saved(tab)
  record(tab, "Alder & Sons", "2069.24", date: "2026-10-25")
  expect tab.is_visible(
    "A payment of $2,069.24 from Alder & Sons is already entered on Oct 25, 2026, with no reference."
  )
  tab.click("Go back")
  tab.type(css("dialog [name=date]"), "2027-03-02")
  tab.click("Save")
  expect tab.has_text(css("dialog"), "That date is in the future") and saved(tab) == before
  tab.type(css("dialog [name=date]"), "2026-10-25")
  tab.click("Save")
  tab.click("Save anyway")
  expect tab.texts(css(".stats div")) == ["In credit by $2,069.24", "Overdue $0.00"]
}

test "each statement is overdue after its own due date, and a payment settles the oldest" {
  set_time_limit(120s)
  tab = open_after_payments()
  change_detail(tab, "Days to pay", "121")
  expect tab.has_text(css("dialog"), "Enter a number of days from 0 to 120.")
  tab.type("Days to pay", "14")
  tab.click("Save")
  pass_days(tab, 19)
  close_period(tab, autumn)
  expect numbers_in(tab, autumn) == ["4", "5", "6", "7"]
  expect on_sheets(tab, autumn, ".dates").all(it => it == "Issued Mar 20, 2027 · Due Apr 3, 2027")
  expect on_sheets(tab, summer, ".dates")[1] == "Issued Mar 1, 2027 · Due Mar 31, 2027"

  pass_days(tab, 11)
  expect owing(tab) == after_payments
  pass_days(tab, 1)
  expect tab.texts(css("[role=tab] .figure"))[1] == "$19,221.99 $1,259.55 overdue"
  expect rows_of(tab, "Boreal") == [
    "Statement 5 Oct–Dec 2026 Mar 20, 2027 $17,962.44 $19,221.99 Apr 3, 2027 $17,962.44",
    "Statement 2 Jul–Sep 2026 Mar 1, 2027 $2,259.55 $2,259.55 Mar 31, 2027 Overdue $1,259.55",
    "Payment Nov 2, 2026 −$1,000.00",
  ]
  record(tab, "Boreal Freight", "2000")
  pass_days(tab, 2)
  expect tab.texts(css(".stats div")) == ["Owes $17,221.99", "Overdue $0.00"]
  pass_days(tab, 1)
  expect tab.texts(css(".stats div")) == ["Owes $17,221.99", "Overdue $17,221.99"]
}

test "a closed payment is refused, and a late one is listed with the next period's" {
  set_time_limit(120s)
  tab = open_after_payments()
  close_period(tab, autumn)
  tab.reload()
  before = saved(tab)
  _ = rows_of(tab, "Boreal")
  tab.click(boreals_payment)
  expect tab.has_text(css(".billed"), "can't be changed or deleted, since {autumn} has billed it")
  tab.type("Amount ($)", "1100")
  tab.click("Save")
  expect tab.has_text(css("dialog"), "{autumn} is closed")
  tab.click("Cancel")
  tab.click("Costs")
  show_period(tab, summer)
  tab.click("Edit Pothole patching")
  tab.type("Amount ($)", "870")
  tab.click("Save")
  expect tab.has_text(css("dialog"), "{summer} is closed, so nothing") and saved(tab) == before
  tab.click("Cancel")

  record(tab, "Dunmore Timber", "500", date: "2026-12-28")
  expect tab.is_visible("Save this payment as late?")
  tab.click("Save as late")
  expect tab.texts(css("tr:has(.late)")) == ["Payment Late Dec 28, 2026 −$500.00"]
  expect owing(tab)[3] == "$1,964.42" and balances_in(tab, autumn) == after_payments
  expect balances_in(tab, winter)[3] == "$1,964.42"
  expect on_sheets(tab, winter, ".payments tbody tr")
    == ["", "", "", "Dec 28, 2026 Payment Entered late −$500.00"]
}

// The example as the page saved it before it had accounts, with both periods closed.
fn old_copy() -> Text {
  records = example_book().records
  [
    `{"details":{"title":"Kettle Creek Road","mill":"Tamarack Mill",`,
    `"owner":"Kettle Forest Trust","cycle":"quarterly"},"road":`,
    json.encode(records.road),
    `,"haulers":`,
    json.encode(records.haulers),
    `,"costs":`,
    json.encode(records.costs).replace(`,"spread_over":1`, ""),
    `,"loads":`,
    json.encode(records.loads),
    `,"closed_through":"2026-12-31"}`,
  ].join("")
}

fn alders_sheets(tab: BrowserTab) -> List<Text> {
  [summer, autumn].map(
    period => on_sheets(tab, period, ":is(.letterhead, .summary, .balance, tr)")[0]
  )
}

test "periods that were closed before there were accounts keep their statements as sent" {
  set_time_limit(120s)
  tab = open_tab("/?screen=statements")
  open_copy(tab, old_copy())
  expect [summer, autumn].map(it => balances_in(tab, it)[0]) == ["$2,069.24", "$3,368.57"]
  expect numbers_in(tab, autumn) == ["", "", "", ""]
    and tab.count(css(".dates, .summary, .balances")) == 0
  expect on_sheets(tab, autumn, ".balance")[0]
    == "$5,818.57 charged, less $2,450.00 credited $3,368.57"
  sent = alders_sheets(tab)
  turn_to_winter(tab)
  expect tab.texts(css(".sheet.hauler-0 .summary tr"))[0] == "Balance brought forward $5,437.81"

  record(tab, "Alder & Sons", "5437.81", date: "2026-12-30")
  tab.click("Save as late")
  expect owing(tab)[0] == "$0.00"
    and rows_of(tab, "Alder") == [
      "Statement Oct–Dec 2026 Dec 31, 2026 $3,368.57 $3,368.57 $0.00",
      "Payment Late Dec 30, 2026 −$5,437.81",
      "Statement Jul–Sep 2026 Sep 30, 2026 $2,069.24 $2,069.24 $0.00",
    ]
  expect alders_sheets(tab) == sent and balances_in(tab, winter)[0] == "$0.00"
}

test "a payment can be edited, deleted and brought back, and another tab and a copy follow" {
  set_time_limit(120s)
  tab = open_after_summer()
  other = open_tab("/?screen=accounts")
  record(tab, "Boreal Freight", "1000", date: "2026-11-02")
  tab.click(boreals_payment)
  tab.type("Reference (optional)", " Check 41 ")
  tab.click("Save")
  expect rows_of(other, "Boreal")[1] == "Payment Check 41 Nov 2, 2026 −$1,000.00"
  tab.click(boreals_payment)
  tab.click("Delete")
  expect owing(other) == summer_balances
  tab.click("Undo the last change")

  fresh = open_tab("/?screen=accounts", browser: "other")
  open_copy(fresh, save_copy(tab))
  expect rows_of(fresh, "Boreal") == rows_of(tab, "Boreal") and owing(fresh)[1] == "$1,259.55"
}

test "undoing a closing frees its numbers, and reopening doesn't" {
  tab = open_after_summer()
  tab.click("Undo the last change")
  close_period(tab, summer)
  expect numbers_in(tab, summer) == ["1", "2", "3", ""]
  reopen(tab, summer)
  expect rows_of(tab, "Alder").is_empty()
  expect tab.is_visible("There are no closed statements or payments yet.")
  close_period(tab, summer)
  expect numbers_in(tab, summer) == ["4", "5", "6", ""]
}

test "a road with no haulers has no accounts" {
  tab = open_book(
    checked(Records { details: creek_records().details }),
    address: "/?screen=accounts",
  )
  expect tab.is_visible("There are no haulers yet. Add them under Road.")
}

test "a statement becomes overdue at midnight, while the screen is showing" {
  tab = open_after_summer()
  pass_days(tab, 30)
  expect owing(tab)[0] == "$2,069.24"
  wait(16h)
  expect tab.texts(css(".stats div")) == ["Owes $2,069.24", "Overdue $2,069.24"]
}
