import test_tabs { BrowserTab, css, open_tab }
import ../helpers { open_book, open_creek, paste_rows, start_import }
import ../rules/creek { checked, creek_records }
import ../rules/records { Records }

with test_tabs

fn open_loads() -> BrowserTab { open_creek(address: "/?screen=loads") }

fn weigh(tab: BrowserTab, ticket: Str, timber: Str, gross: Str) {
  tab.type("Ticket (optional)", ticket)
  tab.type("Timber (t)", timber)
  tab.type("Loaded truck (t)", gross)
}

test "the period's loads are listed, latest first" {
  tab = open_loads()
  expect tab.is_visible("4 loads, with 100 t of timber")
  expect tab.texts(css("tbody tr")) == [
    "Jun 30 T4 Cole Birch Block 10.00 t 22.00 t",
    "May 2 T3 Ash Birch Block 20.00 t 35.00 t",
    "Apr 15 T2 Bell Cedar Block 40.00 t 58.00 t",
    "Apr 1 T1 Ash Birch Block 30.00 t 45.00 t",
  ]
}

test "the next load keeps the hauler, the site and the date, but not the ticket or the weights" {
  tab = open_loads()
  tab.click("Add a load")
  tab.type(css("dialog [name=hauler]"), "Cole")
  tab.type(css("dialog [name=start]"), "Cedar Block")
  tab.type(css("dialog [name=date]"), "2026-05-20")
  weigh(tab, "T8", "12.5", "30")
  tab.click("Save and add another")
  expect tab.value("Ticket (optional)") == "" and tab.value("Timber (t)") == ""
  expect tab.is_focused("Ticket (optional)")
  weigh(tab, "T9", "14", "31")
  tab.click("Save")
  expect tab.count(css("dialog")) == 0
  expect tab.texts(css("tbody tr"))[1..3]
    == ["May 20 T8 Cole Cedar Block 12.50 t 30.00 t", "May 20 T9 Cole Cedar Block 14.00 t 31.00 t"]
}

test "swapped weights and a used ticket are refused" {
  tab = open_loads()
  tab.click("Add a load")
  weigh(tab, "T8", "45", "30")
  tab.click("Save")
  expect tab.is_visible("A loaded truck has to weigh more than its timber.")
  weigh(tab, "T2", "30", "45")
  tab.click("Save")
  expect tab.is_visible("Ticket T2 is already entered for that year.")
}

test "correcting a truck's weight to over the limit gives its hauler a part in the bridge" {
  tab = open_loads()
  tab.click("Edit load T1")
  tab.type("Loaded truck (t)", "45.01")
  tab.click("Save")
  tab.click("Road")
  expect tab.texts(css(".payers strong")) == ["$1,283.34", "$683.33", "$233.33", "$80.00"]
}

test "several loads can be deleted at once, but never one that's out of sight in another period" {
  tab = open_loads()
  tab.click(css("thead [type=checkbox]"))
  expect tab.is_visible("Delete 4 loads")
  tab.click("Earlier period")
  tab.click(css("thead [type=checkbox]"))
  tab.click("Delete 1 load")
  expect tab.is_visible("No loads are dated in Jan–Mar 2026.")
  tab.click("Later period")
  expect tab.is_visible("4 loads, with 100 t of timber")
}

test "a road with no haulers says what a load needs" {
  tab = open_book(checked(Records { details: creek_records().details }), address: "/?screen=loads")
  tab.click("Add a load")
  expect tab.is_visible("A load needs a hauler and a cutting site, so first add those under Road.")
}

test "importing a file twice adds its loads once" {
  tab = open_loads()
  rows = "date,hauler,site,timber,gross,ticket\n2026-05-05,Bell,Cedar Block,12.5,30,A\n2026-05-06,Ash,Birch Block,7,20,B"
  tab.add_file("may.csv", "text/csv", rows.bytes)
  start_import(tab)
  tab.drop_files(css(".drop-zone"), ["may.csv"])
  tab.click("Add 2 loads")
  expect tab.is_visible("6 loads, with 119.5 t of timber")

  start_import(tab)
  tab.drop_files(css(".drop-zone"), ["may.csv"])
  expect tab.texts(css(".findings li")) == ["Leaving out 2 tickets already entered."]
  expect tab.is_disabled("Add 0 loads")
}

test "nothing is imported while a row has a mistake" {
  tab = open_loads()
  rows = "2026-05-05,Bell,Cedar Block,12,30\n2026-05-05,Bel,Cedar Block,12,30"
  paste_rows(tab, rows, columns: "date,hauler,site,timber,gross")
  expect tab.texts(css(".findings li")) == [
    "Line 3: No hauler is named “Bel”.",
    "1 load without a ticket can't be checked for repeats.",
  ]
  expect tab.is_disabled("Add 1 load")
}

test "ditto marks in a column that isn't used can't make an import drop a load" {
  rows = """
    date,hauler,site,timber,gross,ticket,species
    2026-11-01,Alder & Sons,Heron Flats,26,41,9001,Spruce
    2026-11-02,Alder & Sons,Heron Flats,26,41,9002,"
    2026-11-03,Alder & Sons,Heron Flats,26,41,9003,"
    """.replace(",", each(",", "\t"))

  tab = open_tab("/?screen=loads")
  start_import(tab)
  tab.type(css("textarea"), rows)
  expect tab.texts(css(".findings li")) == [
    `Line 3: A quotation mark (") on this line isn't closed, and a row can't run over more than one line.`,
  ]
  expect tab.is_disabled("Add 1 load")

  tab.type(css("textarea"), rows.replace(`"`, `"Spruce, pine"`))
  expect tab.count(css(".findings li")) == 0 and tab.is_enabled("Add 3 loads")
}

test "a row that can't be split into cells hides the mistakes below it, but not those above" {
  rows = """
    2026-11-01,Elm,Heron Flats,26,41,9001,Spruce
    2026-11-02,Alder & Sons,Heron Flats,26,41,9002,logs of 12"
    2026-11-03,Alder & Sons,Nowhere,26,41,9003,Fir
    """

  columns = "date,hauler,site,timber,gross,ticket,species"
  no_elm = "Line 2: No hauler is named “Elm”."
  tab = open_tab("/?screen=loads")
  paste_rows(tab, rows, columns: columns)
  expect tab.texts(css(".findings li"))
    == [no_elm, "Line 3: This can't be read: an unquoted cell contains a quote."]
  expect tab.is_disabled("Add 0 loads")

  tab.type(css("textarea"), "{columns}\n{rows.replace(`logs of 12"`, "Fir")}")
  expect tab.texts(css(".findings li")) == [no_elm, "Line 4: No cutting site is named “Nowhere”."]
  expect tab.is_disabled("Add 1 load")
}

test "saving a load unchanged keeps all of it" {
  tab = open_loads()
  tab.click("Edit load T2")
  tab.click("Save")
  expect tab.count(css("dialog")) == 0 and tab.is_disabled("Undo the last change")
}

test "a ticket that's just a no-break space is warned of as missing" {
  tab = open_loads()
  paste_rows(tab, "2026-05-05,Bell,Cedar Block,12,30,\u{a0}")
  expect tab.texts(css(".findings li")) == ["1 load without a ticket can't be checked for repeats."]
}

fn one_ticket(ticket: Str) -> Text {
  "date,hauler,site,timber,gross,ticket\n2026-05-05,Bell,Cedar Block,12.5,30,{ticket}"
}

// Opens Import, on a device that has two lists of tickets and a file that isn't text.
fn open_import() -> BrowserTab {
  tab = open_loads()
  for name in ["A", "B"] { tab.add_file(name, "text/csv", one_ticket(name).bytes) }
  tab.add_file("sheet.xlsx", "application/zip", [80, 75, 255, 254])
  start_import(tab)
  tab
}

test "the second of two dropped files isn't left out without a word" {
  tab = open_import()
  tab.drop_files(css(".drop-zone"), ["A", "B"])
  expect tab.texts(css("dialog .alert")) == ["Drop one file at a time."]
  expect tab.is_disabled("Add 0 loads")
}

test "a file that can't be read leaves the rows that were typed" {
  tab = open_import()
  tab.type(css("textarea"), one_ticket("C"))
  tab.drop_files(css(".drop-zone"), ["sheet.xlsx"])
  expect tab.texts(css("dialog .alert")) == ["That file isn't text. Save it as CSV in UTF-8."]
  expect tab.value(css("textarea")) == one_ticket("C")
}

test "a drop is read whole, or else is refused and changes nothing" {
  set_time_limit(120s)
  names = [each("A", "sheet.xlsx"), each("", "B", "sheet.xlsx")].filter(it => not it.is_empty())
  tab = open_import()
  tab.type(css("textarea"), "typed")
  tab.drop_files(css(".drop-zone"), names)
  is_read = names == ["A"]
  expect tab.value(css("textarea")) == if is_read { one_ticket("A") } else { "typed" }
  expect tab.count(css("dialog .alert")) == if is_read { 0 } else { 1 }
}
