// Late bills and loads, on the example.
import test_tabs { BrowserTab, css, open_tab }
import ../helpers { autumn, autumn_balances, autumn_shares, balances_in, close_period, numbers_in }
import ../helpers { on_sheets, open_after_summer, paste_rows, reopen, saved, shares_in }
import ../helpers { show_period, summer, summer_balances, summer_shares, winter }

with test_tabs

const ticket_5001 = "2026-09-28,Dunmore Timber,Fern Gully,17,28,5001"
const with_gravel: List<Text> = ["$4,819.80", "$20,558.88", "$12,597.65", "$2,464.42"]
const with_both: List<Text> = ["$4,652.82", "$20,389.42", "$11,880.73", "$4,892.78"]

fn enter_gravel(tab: BrowserTab, payer: Str = "Alder & Sons") {
  tab.click("Costs")
  tab.click("Add a cost")
  tab.type("Work done", "Spot gravel")
  tab.type(css("dialog [name=date]"), "2026-09-20")
  tab.type("Amount ($)", "900")
  tab.type("Already paid by", payer)
  tab.type("Invoice (optional)", "3001")
  tab.click("Save")
}

fn add_gravel(tab: BrowserTab) {
  enter_gravel(tab)
  tab.click("Save as late")
}

fn import_ticket(tab: BrowserTab) {
  paste_rows(tab, ticket_5001)
  tab.click("Add 1 load")
  tab.click("Save as late")
}

fn edit_in_summer(tab: BrowserTab, screen: Str, entry: Str) {
  tab.click(screen)
  show_period(tab, summer)
  tab.click("Edit {entry}")
}

// The owner's summary has a row for each payer whose part of the bill is adjusted.
fn adjustments_for(tab: BrowserTab, period: Str, bill: Str) -> List<Text> {
  tab.click("Statements")
  show_period(tab, period)
  tab.click("Owner's summary")
  rows = tab.texts(css(".adjustments tbody tr", showing: bill))
  rows.map(row => row.cut_text("{summer} ").1 else "")
}

// All the words on the summer's Road, What if and statements.
fn summers_screens(tab: BrowserTab) -> List<Text> {
  ["Road", "What if", "Statements"].flat_map(screen => {
    tab.click(screen)
    show_period(tab, summer)
    if screen == "Statements" { tab.click("All together") }
    tab.texts(css("main"))
  })
}

test "a late bill is asked about and marked, and the next drafts adjust for it" {
  set_time_limit(120s)
  tab = open_after_summer()
  sent = summers_screens(tab)
  enter_gravel(tab)
  expect tab.is_visible(
    "{summer} is closed, and keeps its figures. The statements for {autumn} will adjust for it."
  )
  tab.click("Save as late")
  expect tab.texts(css("tr:has(.late)"))
    == ["Spot gravel #3001 Late Sep 20 Mill Road Wear Alder & Sons $900.00"]
  expect tab.is_visible("6 bills, for $9,175.00 in all, not counting 1 entered late")
  expect summers_screens(tab) == sent and shares_in(tab, autumn) == autumn_shares
  expect balances_in(tab, autumn) == with_gravel
  expect on_sheets(tab, autumn, ".adjustments tbody tr") == [
    "Spot gravel Mill Road, {summer} 518.8 of 1,655.8 t $900.00 $281.99 $900.00",
    "Spot gravel Mill Road, {summer} 619.8 of 1,655.8 t $900.00 $336.89 –",
    "Spot gravel Mill Road, {summer} 517.2 of 1,655.8 t $900.00 $281.12 –",
    "",
  ]

  edit_in_summer(tab, "Costs", "Spot gravel")
  expect tab.texts(css(".billed")) == ["This is late, and can be changed until {autumn} is closed."]
  tab.click("Delete")
  expect balances_in(tab, autumn) == autumn_balances
  tab.click("Undo the last change")
  expect balances_in(tab, autumn) == with_gravel
}

test "a late load shares its period's bills anew, and importing it again adds nothing" {
  set_time_limit(120s)
  tab = open_after_summer()
  sent = summers_screens(tab)
  tab.click("Loads")
  totals = tab.texts(css("hgroup p"))[0]
  import_ticket(tab)
  expect tab.texts(css("tr:has(.late)"))
    == ["Sep 28 5001 Late Dunmore Timber Fern Gully 17.00 t 28.00 t"]
  expect tab.texts(css("hgroup p")) == ["{totals}, not counting 1 entered late"]
  expect summers_screens(tab) == sent and shares_in(tab, summer) == summer_shares
  expect balances_in(tab, autumn) == ["$5,273.70", "$20,055.95", "$11,602.47", "$4,883.63"]
  expect on_sheets(tab, autumn, ".adjustments tbody td:nth-child(4)") == [
    "−$154.17 | −$9.94",
    "−$154.17 | −$11.87",
    "−$154.16 | −$9.90 | −$550.00",
    "$462.50 | $31.71 | $550.00 | $1,375.00",
  ]
  expect on_sheets(tab, autumn, ".late-loads tbody tr")
    == ["", "", "", "Sep 28, 2026 5001 Fern Gully 17.00 t 28.00 t"]
  expect adjustments_for(tab, autumn, "Reopening the ditches")
    == ["Dunmore Timber $1,375.00 –", "Kettle Forest Trust −$1,375.00 –"]

  paste_rows(tab, ticket_5001)
  expect tab.is_visible("Leaving out 1 ticket already entered.") and tab.is_disabled("Add 0 loads")
}

test "an adjustment shows the whole bill and the hauler's part, which a later load leaves alone" {
  set_time_limit(120s)
  tab = open_after_summer()
  import_ticket(tab)
  rows = on_sheets(tab, autumn, ".adjustments tbody tr")
  expect rows[3].contains("Summer grading Mill Road, {summer} 17 of 1,672.8 t $3,120.00 $31.71 –")
  expect rows[2].contains("Brush cutting South Fork, {summer} 1 of 2 users $1,100.00 −$550.00 –")
  expect rows[3].contains("Moss Hollow, {summer} the only user $1,375.00 $1,375.00 –")

  close_period(tab, autumn)
  paste_rows(tab, "2026-09-29,Dunmore Timber,Fern Gully,20,31,5002")
  tab.click("Add 1 load")
  tab.click("Save as late")
  expect on_sheets(tab, autumn, ".adjustments tbody tr") == rows
  tab.click("Later period")
  expect tab.texts(css(".sheet.hauler-3 .adjustments tbody tr"))
    == ["Summer grading Mill Road, {summer} 37 of 1,692.8 t $3,120.00 $36.49 –"]
}

test "a hauler who paid a late bill that they have no part in is told so" {
  tab = open_after_summer()
  enter_gravel(tab, payer: "Dunmore Timber")
  tab.click("Save as late")
  expect on_sheets(tab, autumn, ".adjustments tbody tr")[3]
    == "Spot gravel Mill Road, {summer} none $900.00 $0.00 $900.00"

  // A phone has no room for the whole bill's column.
  tab.resize(390, 800)
  expect tab.texts(css(".sheet.hauler-3 .adjustments tbody tr"))
    == ["Spot gravel Mill Road, {summer} none Whole bill $900.00 $0.00 $900.00"]
}

test "a billed late entry is closed, a later one adjusts it, and reopening takes both back" {
  set_time_limit(120s)
  tab = open_after_summer()
  add_gravel(tab)
  close_period(tab, autumn)
  import_ticket(tab)
  expect balances_in(tab, autumn) == with_gravel and numbers_in(tab, autumn) == ["4", "5", "6", "7"]
  edit_in_summer(tab, "Costs", "Spot gravel")
  expect tab.has_text(css(".billed"), "can't be changed or deleted, since {autumn} has billed it")
  tab.type("Amount ($)", "950")
  tab.click("Save")
  expect tab.has_text(css("dialog"), "{autumn} is closed, so nothing was changed")
  tab.click("Cancel")
  expect balances_in(tab, winter) == with_both
  expect adjustments_for(tab, winter, "Spot gravel") == [
    "Alder & Sons −$2.87 –",
    "Boreal Freight −$3.42 –",
    "Cedar Line −$2.86 –",
    "Dunmore Timber $9.15 –",
  ]
  expect adjustments_for(tab, winter, "Brush cutting")
    == ["Cedar Line −$550.00 –", "Dunmore Timber $550.00 –"]

  reopen(tab, autumn)
  expect balances_in(tab, autumn) == with_both
  expect adjustments_for(tab, autumn, "Spot gravel") == [
    "Alder & Sons $279.12 $900.00",
    "Boreal Freight $333.47 –",
    "Cedar Line $278.26 –",
    "Dunmore Timber $9.15 –",
  ]
  tab.click("Later period")
  expect tab.count(css(".adjustments")) == 0

  reopen(tab, summer)
  expect balances_in(tab, summer) == ["$1,284.25", "$2,426.98", "$2,255.41", "$2,428.36"]
  expect balances_in(tab, autumn) == with_both and tab.count(css(".adjustments")) == 0
  expect not saved(tab).contains("late_after")
  close_period(tab, summer)
  expect numbers_in(tab, summer) == ["8", "9", "10", "11"]
}

test "an import is asked about once, and only its closed rows are late" {
  tab = open_after_summer()
  row = "Cedar Line,Block 9,30,47"
  paste_rows(tab, "2026-10-01,{row},5002\n{ticket_5001}\n2026-06-30,{row},5003")
  tab.click("Add 3 loads")
  expect tab.is_visible("Save 2 loads as late?")
  expect tab.has_text(css("body"), "Apr–Jun 2026 and {summer} are closed, and keep their figures.")
  tab.click("Save as late")
  expect tab.count(css("dialog")) == 0 and tab.is_visible("89 loads, with 2,647.4 t of timber")
  expect on_sheets(tab, autumn, ".late-loads tbody td:nth-child(2)") == ["", "", "5003", "5001"]
}

test "a late load is edited without a question, and is ordinary once it's redated to an open day" {
  tab = open_after_summer()
  import_ticket(tab)
  tab.click("Edit load 5001")
  tab.type("Timber (t)", "18")
  tab.click("Save")
  expect tab.count(css("dialog")) == 0 and tab.count(css(".late")) == 1
  for date in ["2026-10-01", "2026-09-30"] {
    tab.type(css("[type=search]"), "5001")
    tab.click("Edit load 5001")
    tab.type(css("dialog [name=date]"), date)
    tab.click("Save")
    expect tab.count(css(".late")) == 0
  }

  tab.click("Save as late")
  expect tab.count(css(".late")) == 1
}

test "a closed entry's form says so as it opens, and an open one's doesn't" {
  tab = open_after_summer()
  (screen, closed, open) =
    each(("Costs", "Pothole patching", "Steel girders"), ("Loads", "load 4053", "load 4141"))
  edit_in_summer(tab, screen, closed)
  expect tab.has_text(css(".billed"), "can't be changed or deleted, since {summer} has billed it")
  tab.click("Cancel")
  show_period(tab, autumn)
  tab.click("Edit {open}")
  expect tab.count(css("dialog")) == 1 and tab.count(css(".billed")) == 0
}

test "the question is asked again if another tab closes the period that would carry the entry" {
  tab = open_after_summer()
  enter_gravel(tab)
  other = open_tab("/", browser: "other")
  close_period(other, autumn)
  tab.store(:unsent, "road-book", saved(other), is_heard: each(true, false))
  tab.click("Save as late")
  expect saved(tab) == saved(other)
    and tab.has_text(css("body"), "The statements for {winter} will")
  tab.click("Save as late")
  expect balances_in(tab, autumn) == autumn_balances and balances_in(tab, winter) == with_gravel
  expect balances_in(tab, summer) == summer_balances
}

test "a typed load can be saved late, with another to follow" {
  tab = open_after_summer()
  tab.click("Loads")
  tab.click("Add a load")
  tab.type("Timber (t)", "20")
  tab.type("Loaded truck (t)", "35")
  tab.click("Save and add another")
  tab.click("Save as late")
  expect tab.value("Timber (t)") == "" and tab.value(css("dialog [name=date]")) == "2026-09-30"
  tab.click("Cancel")
  expect tab.texts(css("tr:has(.late)")) == ["Sep 30 Late Alder & Sons Heron Flats 20.00 t 35.00 t"]
}

test "a late bill that's a likely repeat is asked about as both" {
  tab = open_after_summer()
  add_gravel(tab)
  tab.click("Add a cost")
  tab.type("Work done", "More gravel")
  tab.type("Amount ($)", "90")
  tab.type("Invoice (optional)", "3001")
  tab.click("Save")
  tab.click("Save anyway")
  tab.click("Save as late")
  expect tab.count(css(".late")) == 2
}
