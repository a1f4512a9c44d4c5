import test_tabs { css, role }
import ../helpers { bar_cents, open_book, open_creek, percent_as_wide }
import ../rules/creek { busy_creek }

with test_tabs

test "the outline has each stretch with its cost, in order from the mill" {
  tab = open_creek()
  expect tab.texts(css(".outline .name"))
    == ["Main", "North to Birch Block", "South to Cedar Block", "Old Spur"]
  expect tab.texts(css(".outline .figure")) == ["$1,600.00", "$600.00", "$0.00", "$80.00"]
}

test "a stretch shows how each of its bills is split, and why" {
  tab = open_creek()
  expect tab.texts(css(".traffic")) == ["4 loads crossed it, with 100 t of timber."]
  expect tab.texts(css(".bill h3")) == ["Mowing $100.00", "Grading $1,000.00", "New deck $500.00"]
  expect tab.texts(css(".bill li")) == [
    "Ash 1 of 3 users $33.34",
    "Bell 1 of 3 users $33.33",
    "Cole 1 of 3 users $33.33",
    "Ash 50 of 100 t $500.00",
    "Bell 40 of 100 t $400.00",
    "Cole 10 of 100 t $100.00",
    "Bell 1 of 1 load over 45 t $500.00",
  ]

  expect tab.texts(css(".stretch .total")) == ["Cost of the stretch $1,600.00"]
  tab.click(css(".outline .name", text: "North to Birch Block"))
  expect tab.texts(css(".facts")) == ["Wear · Jun 30 · paid by Cole"]
}

test "an unused stretch is shown as left to the owner" {
  tab = open_creek()
  tab.click(css(".outline .name", text: "Old Spur"))
  expect tab.is_visible("No loads crossed it in Apr–Jun 2026.")
  expect tab.texts(css(".bill li")) == ["Creek Estate nobody used it $80.00"]
}

test "the map has each stretch's cost and each hauler's ribbons, and a click selects a stretch" {
  tab = open_creek()
  expect tab.texts(css(".leg .name")) == ["Main", "North", "South", "Old Spur"]
  expect tab.texts(css(".leg .cost")) == ["$1,600.00", "$600.00", "$0.00", "$80.00"]
  expect tab.count(css(".ribbon.hauler-1")) == 2 and tab.count(css(".ribbon")) == 6
  expect tab.count(css(".rails")) == 1

  tab.click(css(".leg .name", text: "North"))
  expect tab.texts(css(".stretch h2")) == ["North"]
  tab.click("Earlier period")
  expect tab.count(css(".ribbon.hauler-1")) == 2 and tab.count(css(".ribbon")) == 2
  expect tab.texts(css(".site.idle")) == ["Cedar Block"]
}

test "the bars and the map's ribbons are drawn in proportion, in each hauler's color" {
  tab = open_creek()
  grading = ".bill:nth-of-type(2)"
  ash = "{grading} .share-bar .hauler-0"
  expect percent_as_wide(tab, "{grading} .share-bar .hauler-1", ash) == "80"
  expect percent_as_wide(tab, "{grading} .share-bar .hauler-2", ash) == "20"
  expect tab.texts(css("{grading} li:has(.hauler-1)")) == ["Bell 40 of 100 t $400.00"]

  // Bell's ribbon on Main is the second, and has 40% of a band that's 52 wide, centered on 152.
  expect tab.attribute(css("svg > .ribbon.hauler-0 + .trucks + .ribbon.hauler-1"), "d")
    == "M100.0 152.0C139.0 152.0 139.0 152.0 178.0 152.0L368.0 152.0L368.0 172.8L178.0 172.8C139.0 172.8 139.0 172.8 100.0 172.8Z"
}

test "a stretch's bills are listed by date, however they were entered" {
  tab = open_book(busy_creek())
  expect tab.texts(css(".bill h3"))
    == ["Mowing $100.00", "Brushing $30.00", "Grading $1,000.00", "New deck $500.00"]
}

test "the outline's bars have each payer's part of each stretch" {
  tab = open_creek()
  expect bar_cents(tab, ".outline .line.selected") == [53334, 93333, 13333, 0]
  tab.click(css(".outline .name", text: "North to Birch Block"))
  expect bar_cents(tab, ".outline .line.selected") == [50000, 0, 10000, 0]
  tab.click(css(".outline .name", text: "Old Spur"))
  expect bar_cents(tab, ".outline .line.selected") == [0, 0, 0, 8000]
}
