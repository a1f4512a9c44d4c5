// The walk through the example that README.md begins with.
import test_tabs { css, open_tab }
import ./helpers { numbers_in, owing, paste_rows, record, summer }

with test_tabs

const rows = """
  2026-09-25,Alder & Sons,Heron Flats,26,41,5001
  2026-09-28,Dunmore Timber,Fern Gully,17,28,5002
  2026-09-29,Dunmore Timber,Fern Gully,18,29,5003
  """

test "a bill, an import, a closing and a payment give the figures that README.md shows" {
  set_time_limit(120s)
  tab = open_tab("/")
  tab.click("Costs")
  tab.click("Add a cost")
  tab.type("Work done", "Spot gravel")
  tab.type(css("dialog [name=stretch]"), "Mill Road")
  tab.type(css("dialog [name=date]"), "2026-09-20")
  tab.type("Amount ($)", "900")
  tab.type("Kind of cost", "Wear")
  tab.type("Already paid by", "Alder & Sons")
  tab.click("Save")
  expect tab.texts(css(".period output")) == [summer]
  expect tab.is_visible("7 bills, for $10,075.00 in all")

  paste_rows(tab, rows)
  tab.click("Add 3 loads")
  expect tab.is_visible("56 loads, with 1,716.8 t of timber")

  tab.click("Statements")
  tab.click("Close the period")
  expect tab.texts(css(".kind, .due"))
    == ["Statement 1 · Kettle Creek Road", "To pay to Kettle Forest Trust $1,313.18"]
  expect tab.texts(css(".charges tr", showing: "Spot gravel"))
    == ["Mill Road Spot gravel Wear, Sep 20 544.8 of 1,716.8 t $900.00 $285.60"]
  expect tab.is_enabled("Print") and numbers_in(tab, summer) == ["1", "2", "3", "4"]
  expect tab.texts(css(".accounts tbody tr"))[..4] == [
    "Alder & Sons $2,213.18 $900.00 $1,313.18",
    "Boreal Freight $3,168.80 $780.00 $2,388.80",
    "Cedar Line $2,223.56 $0.00 $2,223.56",
    "Dunmore Timber $2,469.46 $0.00 $2,469.46",
  ]

  record(tab, "Alder & Sons", "1313.18")
  expect owing(tab) == ["$0.00", "$2,388.80", "$2,223.56", "$2,469.46"]
}
