import test_tabs { css, open_blank_tab, open_tab }
import ./helpers { open_creek }

with test_tabs

test "a first visit opens the example, at its latest period" {
  tab = open_tab("/")
  expect tab.texts(css("h1")) == ["Kettle Creek Road"]
  expect tab.texts(css(".period output")) == ["Oct–Dec 2026"]
  expect tab.is_visible("$42,670.75 of road work, and 88 loads to Tamarack Mill")
}

test "each hauler's card has their charges and their loads, for the period that's chosen" {
  tab = open_creek()
  expect tab.texts(css(".payers li")) == [
    "Ash $1,033.34 share 2 loads · 50 t",
    "Bell $933.33 share 1 load · 40 t",
    "Cole $233.33 share 1 load · 10 t",
    "Creek Estate $80.00 Left to the owner",
  ]

  tab.click("Earlier period")
  expect tab.texts(css(".period output")) == ["Jan–Mar 2026"]
  expect tab.texts(css(".payers strong")) == ["$0.00", "$300.00", "$0.00", "$0.00"]
}

test "the example says that it's one, and a person's own road doesn't" {
  tab = open_tab("/")
  tab.click("Start your own")
  for field in ["Name of the road", "Mill", "Owner"] { tab.type(field, "Pine") }
  tab.click("Save")
  expect tab.texts(css("h1")) == ["Pine"] and not tab.is_visible("Start your own")
}

test "a saved road that can't be read is reported, and isn't passed off as the example" {
  tab = open_blank_tab()
  tab.store(:local, "road-book", `{"details":`)
  tab.visit("/")
  expect tab.has_text(css("main .alert"), "The road that this browser had saved can't be read")
}

test "every screen fits a phone" {
  tab = open_tab("/")
  tab.resize(360, 740)
  for screen in ["Road", "Costs", "Loads", "Statements", "Accounts", "What if"] {
    tab.click(screen)
    expect not tab.overflows_horizontally(css("html"))
  }
}

test "nothing that's clicked or typed at random makes the page panic" {
  set_time_limit(120s)
  tab = open_creek(
    address: "/?screen={each("road", "costs", "loads", "statements", "accounts", "what_if")}"
  )
  tab.run_random_steps(40)
}
