import test_tabs { css, open_tab }
import ./helpers { open_creek }

with test_tabs

test "a first visit opens the example, at its latest period" {
  tab = open_tab("/")
  expect tab.texts(css("h1")) == ["Kettle Creek Road"]
  expect tab.texts(css(".period output")) == ["Oct–Dec 2026"]
  expect tab.is_visible("$42,670.75 of road work, and 88 loads to Tamarack Mill")
}

test "each hauler's card has their charges and their loads, for the period that's chosen" {
  tab = open_creek()
  expect tab.texts(css(".payers li")) == [
    "Ash $1,033.34 2 loads · 50 t",
    "Bell $933.33 1 load · 40 t",
    "Cole $233.33 1 load · 10 t",
    "Creek Estate $80.00 Left to the owner",
  ]

  tab.click("Earlier period")
  expect tab.texts(css(".period output")) == ["Jan–Mar 2026"]
  expect tab.texts(css(".payers strong")) == ["$0.00", "$300.00", "$0.00", "$0.00"]
}
