import json
import test_tabs { BrowserTab, css, open_tab, wait }
import ../helpers { move_by_form, open_creek, percent_as_wide, start_road }
import ../rules/creek { creek }

with test_tabs

fn open_what_if() -> BrowserTab { open_creek(address: "/?screen=what_if") }

fn open_site(tab: BrowserTab) {
  tab.click("Open a new cutting site")
  tab.type("On a spur beyond", "Old Spur")
  tab.type("Loads in the period", "2")
  tab.type("Timber on each", "50")
  tab.type("Upkeep of the new spur ($)", "40")
}

test "losing a hauler shows what everyone else would pay, and where" {
  tab = open_what_if()
  tab.click("Without Bell")
  expect tab.texts(css(".shifts li")) == [
    "Ash $1,033.34 → $1,383.33 +$349.99 Main +$349.99",
    "Bell $933.33 → $0.00 −$933.33 Main −$933.33",
    "Cole $233.33 → $316.67 +$83.34 Main +$83.34",
    "Creek Estate $80.00 → $580.00 +$500.00 Main +$500.00",
  ]

  expect tab.is_visible("The road would still cost $2,280.00.")
  expect tab.count(css(".ribbon.hauler-1")) == 0 and tab.count(css(".ribbon")) == 4
  tab.click("Wear bills follow the tonnage")
  expect tab.is_visible("The road would cost $1,880.00, in place of $2,280.00.")
  tab.click("Reset")
  expect tab.texts(css(".shifts .change")) == ["No change", "No change", "No change", "No change"]
}

test "a new site is drawn on the map and shares the road, but isn't saved" {
  tab = open_what_if()
  open_site(tab)
  expect tab.texts(css(".shifts .change"))
    == ["−$258.34", "−$541.66", "−$58.33", "+$978.33", "−$80.00"]
  expect tab.texts(css(".shifts h3"))[3] == "Newcomer"
  expect tab.texts(css(".site")) == ["Birch Block", "Cedar Block", "New site"]
  expect tab.stored(:unsent, "road-book") == json.encode(creek())
}

test "the new site's trucks share the bridge only if they're over its limit" {
  tab = open_what_if()
  open_site(tab)
  tab.type("Timber on each", "25")
  tab.type("Empty truck", "20")
  expect tab.texts(css(".shifts .change"))[3] == "+$478.33"
  tab.type("Empty truck", "21")
  expect tab.texts(css(".shifts .change"))[3] == "+$811.66"
}

test "if the new site's hauler leaves, a newcomer takes it" {
  tab = open_what_if()
  open_site(tab)
  tab.type("Hauled by", "Cole")
  expect tab.texts(css(".shifts h3")) == ["Ash", "Bell", "Cole", "Creek Estate"]
  tab.click("Without Cole")
  expect tab.texts(css(".shifts h3")) == ["Ash", "Bell", "Cole", "Newcomer", "Creek Estate"]
}

test "a scenario carries on when the road under it is replaced" {
  tab = open_what_if()
  open_site(tab)
  start_road(tab, "Pine")
  expect tab.is_visible("There's no road to try yet. Add its stretches under Road.")
  tab.click("Undo")
  expect tab.texts(css(".shifts .change"))[3] == "+$978.33"
}

test "the bars show each share before and after, on one scale" {
  tab = open_what_if()
  tab.click("Without Bell")
  wait(1s)
  longest = ".shifts .hauler-0 .after"
  expect percent_as_wide(tab, ".shifts .hauler-0 .before", longest) == "75"
  expect percent_as_wide(tab, ".shifts .owner .before", longest) == "6"
  expect percent_as_wide(tab, ".shifts .owner .after", longest) == "42"
}

test "two haulers can leave, one can come back, and Reset closes the new site too" {
  tab = open_what_if()
  tab.click("Without Bell")
  tab.click("Without Cole")
  expect tab.texts(css(".shifts .change")) == ["+$666.66", "−$933.33", "−$233.33", "+$500.00"]
  tab.click("Without Cole")
  expect tab.texts(css(".shifts .change")) == ["+$349.99", "−$933.33", "+$83.34", "+$500.00"]
  open_site(tab)
  tab.click("Reset")
  expect tab.texts(css(".shifts .change")) == ["No change", "No change", "No change", "No change"]
}

test "a new spur's loads take the road as it is on the period's last day" {
  tab = open_tab("/")
  move_by_form(tab, "Lakeshore", "South Fork", from: "2026-12-31")
  tab.click("What if")
  tab.click("Open a new cutting site")
  tab.type("On a spur beyond", "Lakeshore")
  reasons = tab.texts(css(".shifts .hauler-4 .reasons")).join("")
  expect reasons.contains("South Fork") and not reasons.contains("Kettle Bridge")
}
