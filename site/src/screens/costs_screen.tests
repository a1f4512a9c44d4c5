import test_tabs { BrowserTab, css, wait }
import ../helpers { bar_cents, open_creek }

with test_tabs

fn open_costs() -> BrowserTab { open_creek(address: "/?screen=costs") }

fn begin_cost(tab: BrowserTab, work: Str, stretch: Str, amount: Str) {
  tab.click("Add a cost")
  tab.type("Work done", work)
  tab.type(css("dialog [name=stretch]"), stretch)
  tab.type("Amount ($)", amount)
}

fn charges(tab: BrowserTab) -> List<Text> {
  tab.click("Road")
  tab.texts(css(".payers strong"))
}

test "the period's bills are listed by date" {
  tab = open_costs()
  expect tab.is_visible("5 bills, for $2,280.00 in all")
  expect tab.texts(css("tbody tr")) == [
    "Mowing Apr 1 Main Fixed upkeep Creek Estate $100.00",
    "Grading May 10 Main Wear Creek Estate $1,000.00",
    "New deck May 20 Main Bridge upgrade Creek Estate $500.00",
    "Culvert Jun 1 Old Spur Fixed upkeep Creek Estate $80.00",
    "Gravel #C-7 Jun 30 North Wear Cole $600.00",
  ]

  tab.click("Later period")
  expect tab.is_visible("No costs are dated in Jul–Sep 2026.")
}

test "a new bill is dated in the period that's showing, and is split at once" {
  tab = open_costs()
  begin_cost(tab, "Patching", "North", "120.60")
  tab.click("Save")
  expect charges(tab) == ["$1,133.84", "$933.33", "$253.43", "$80.00"]
}

test "a bridge upgrade needs its old limit" {
  tab = open_costs()
  begin_cost(tab, "Piers", "North", "90")
  tab.type("Kind of cost", "Bridge upgrade")
  tab.click("Save")
  expect tab.is_visible("Enter the old limit.")
  tab.type("Old limit for a loaded truck (t)", "40")
  tab.click("Save")
  expect charges(tab) == ["$1,123.34", "$933.33", "$233.33", "$80.00"]
}

test "an amount has to be whole cents, and more than nothing" {
  tab = open_costs()
  begin_cost(tab, "Patching", "North", "")
  for amount in ["", "0", "-5", "12.3456", "lots"] {
    tab.type("Amount ($)", amount)
    tab.click("Save")
    expect tab.count(css("dialog .field-error")) == 1
  }

  tab.click("Cancel")
  expect tab.is_visible("5 bills, for $2,280.00 in all")
}

test "a repair that's entered a second time is refused" {
  tab = open_costs()
  begin_cost(tab, "More gravel", "North", "600")
  tab.type("Already paid by", "Cole")
  tab.click("Save")
  expect tab.has_text(
    css("dialog"),
    "This looks like “Gravel”, which is already entered for $600.00",
  )
}

test "saving a bill unchanged keeps all of it" {
  tab = open_costs()
  for work in ["New deck", "Gravel"] {
    tab.click("Edit {work}")
    tab.click("Save")
    expect tab.count(css("dialog")) == 0 and tab.is_disabled("Undo the last change")
  }
}

test "the page follows a bill to its new period, and stays there when it's deleted" {
  tab = open_costs()
  tab.click("Edit Gravel")
  tab.type(css("dialog [name=date]"), "2026-07-01")
  tab.click("Save")
  expect tab.texts(css(".period output")) == ["Jul–Sep 2026"]
  expect tab.is_visible("1 bill, for $600.00 in all")
  tab.click("Edit Gravel")
  tab.click("Delete")
  expect tab.is_visible("No costs are dated in Jul–Sep 2026.")
}

test "a later change takes away the offer to undo a deletion" {
  tab = open_costs()
  tab.click("Edit Culvert")
  tab.click("Delete")
  expect tab.is_visible("Deleted Culvert.")
  begin_cost(tab, "Patching", "North", "10")
  tab.click("Save")
  expect not tab.is_visible("Deleted Culvert.")
}

test "a bill with a mistyped year can be found again from the list of periods" {
  tab = open_costs()
  begin_cost(tab, "Patching", "North", "1,200.50")
  tab.type(css("dialog [name=date]"), "2062-05-01")
  tab.click("Save")
  expect tab.is_visible("1 bill, for $1,200.50 in all")
  tab.click("Apr–Jun 2062: choose a period")
  expect tab.texts(css("[role=menuitemradio]")) == ["Apr–Jun 2062", "Apr–Jun 2026", "Jan–Mar 2026"]
  tab.click("Apr–Jun 2026")
  expect tab.is_visible("5 bills, for $2,280.00 in all")
}

test "a new repair that a hauler paid for is credited once, even if Save is pressed twice" {
  tab = open_costs()
  begin_cost(tab, "Patching", "South", "75")
  tab.type("Already paid by", "Ash")
  tab.double_click("Save")
  tab.click("Statements")
  expect tab.texts(css(".credits tbody tr")) == ["South Patching Jun 30 $75.00"]

  // That comes to $958.34, and Ash brings a credit of $300 forward from the winter.
  expect tab.texts(css(".due strong")) == ["$658.34"]
}

test "each bill's bar has each payer's part of it" {
  tab = open_costs()
  expect bar_cents(tab, "tbody tr:nth-child(2)") == [50000, 40000, 10000, 0]
  expect bar_cents(tab, "tbody tr:nth-child(4)") == [0, 0, 0, 8000]
}

test "a new bill in a period that's still to come starts on its first day" {
  tab = open_costs()
  for _ in 0..4 { tab.click("Later period") }
  tab.click("Add a cost")
  expect tab.value(css("dialog [name=date]")) == "2027-04-01"
}

test "a bill that's edited into a repeat of a later one is refused by that one's name" {
  tab = open_costs()
  tab.click("Edit Mowing")
  tab.type("Amount ($)", "1000")
  tab.type(css("dialog [name=date]"), "2026-05-10")
  tab.click("Save")
  expect tab.has_text(css("dialog"), "This looks like “Grading”")
}

test "a repair isn't credited again when its invoice is typed as the list of costs shows it" {
  tab = open_costs()
  begin_cost(tab, "Gravel", "North", "600")
  tab.type("Already paid by", "Cole")
  tab.type("Invoice (optional)", "#C-7")
  tab.click("Save")
  expect tab.is_visible("5 bills, for $2,280.00 in all")
  expect tab.has_text(css("dialog"), "This looks like “Gravel”")
}

// A test's clock starts on 2027-03-01.
test "a new bill starts on today's date, in a tab that has been open for days" {
  tab = open_costs()
  for _ in 0..3 { tab.click("Later period") }
  tab.hide()
  wait(48h)
  tab.show()
  tab.click("Add a cost")
  expect tab.value(css("dialog [name=date]")) == "2027-03-03"
}
