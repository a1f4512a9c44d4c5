// A bill or a load that may already be entered is queried, on the example.
import json
import test_tabs { BrowserTab, css, open_tab }
import ../helpers { open_creek, paste_rows }
import ../rules/creek { creek }

with test_tabs

// Fills in fixed upkeep that Alder paid for, and presses Save.
fn add_culvert(tab: BrowserTab, stretch: Str, date: Str, amount: Str, invoice: Str) {
  tab.click("Add a cost")
  tab.type("Work done", "New culvert")
  tab.type(css("dialog [name=stretch]"), stretch)
  tab.type(css("dialog [name=date]"), date)
  tab.type("Amount ($)", amount)
  tab.type("Kind of cost", "Fixed upkeep")
  tab.type("Already paid by", "Alder & Sons")
  tab.type("Invoice (optional)", invoice)
  tab.click("Save")
}

fn alders_credits(tab: BrowserTab) -> List<Text> {
  tab.click("Statements")
  tab.texts(css(".credits tfoot .figure"))
}

const culvert = "“Culvert replacement” on North Fork is already entered for $2,450.00 on Oct 9, 2026, paid by Alder & Sons, with invoice 2659."

test "a likely repeat shows the other bill, and going back leaves the form filled" {
  (stretch, date, amount, invoice) = each(
    ("Raven Ridge", "2026-10-09", "2450", "2659"),
    ("North Fork", "2026-10-09", "2540", "#2659"),
    ("North Fork", "2026-11-09", "2450", ""),
  )
  tab = open_tab("/?screen=costs")
  add_culvert(tab, stretch, date, amount, invoice)
  expect tab.is_visible(culvert)
  tab.click("Go back")
  expect tab.value("Amount ($)") == amount and tab.value("Invoice (optional)") == invoice
  tab.click("Cancel")
  expect alders_credits(tab) == ["$2,450.00"]
}

test "a bill with no number that's 32 days from the other is saved without asking" {
  tab = open_tab("/?screen=costs")
  add_culvert(tab, "North Fork", "2026-11-10", "2450", "")
  expect alders_credits(tab) == ["$4,900.00"]
}

test "a likely repeat can be saved anyway, and its work corrected without another question" {
  tab = open_tab("/?screen=costs")
  add_culvert(tab, "Raven Ridge", "2026-10-09", "2450", "2659")
  tab.click("Save anyway")
  tab.click("Edit New culvert")
  tab.type("Work done", "Second culvert")
  tab.click("Save")
  expect tab.count(css("dialog")) == 0 and tab.is_visible("Edit Second culvert")
  expect alders_credits(tab) == ["$4,900.00"]
}

test "a repeat that another tab enters is asked about, even while the question is open" {
  tab = open_tab("/?screen=costs")
  add_culvert(tab, "Raven Ridge", "2026-10-09", "2450", "2659")
  add_culvert(open_tab("/?screen=costs"), "Lakeshore", "2026-10-12", "2450", "2700")
  saved = tab.stored(:unsent, "road-book") else ""
  tab.store(:unsent, "road-book", saved.replace(`"2700"`, `"2659"`), is_heard: false)
  tab.click("Save anyway")
  expect tab.has_text(css("body"), "“New culvert” on Lakeshore is already entered")
  tab.click("Save anyway")
  expect alders_credits(tab) == ["$7,350.00"]
}

const dunmores_rows = """
  2026-12-18,Dunmore Timber,Fern Gully,17,28,5001
  2026-12-18,Dunmore Timber,Fern Gully,17.5,28,5002
  """

test "an import lists a row that repeats a ticketless load, and leaves it out unless it's ticked" {
  tab = open_tab("/?screen=loads")
  tab.click("Add a load")
  tab.type(css("dialog [name=hauler]"), "Dunmore Timber")
  tab.type(css("dialog [name=start]"), "Fern Gully")
  tab.type(css("dialog [name=date]"), "2026-12-18")
  tab.type("Timber (t)", "17")
  tab.type("Loaded truck (t)", "28")
  tab.click("Save")

  paste_rows(tab, dunmores_rows)
  row = "Ticket 5001: Dec 18, 2026, Dunmore Timber, Fern Gully, 17 t of timber, 28 t loaded"
  expect tab.texts(css(".repeats label")) == [row]
  if each(false, true) {
    tab.click(row)
    tab.click("Add 2 loads")
    expect tab.is_visible("91 loads, with 2,668.9 t of timber")
  } else {
    tab.click("Add 1 load")
    expect tab.is_visible("90 loads, with 2,651.9 t of timber")
  }
}

test "an import doesn't add a row that a tab which it hasn't heard from has entered" {
  tab = open_creek(address: "/?screen=loads")
  paste_rows(tab, "2026-04-15,Bell,Cedar Block,40,58,\n")
  saved = json.encode(creek()).replace("T2", "")
  tab.store(:unsent, "road-book", saved, is_heard: false)
  tab.click("Add 1 load")
  expect tab.texts(css(".repeats label"))
    == ["No ticket: Apr 15, 2026, Bell, Cedar Block, 40 t of timber, 58 t loaded"]
  expect tab.stored(:unsent, "road-book") == saved and tab.is_disabled("Add 0 loads")
}
