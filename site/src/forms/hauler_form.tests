import test_tabs { css }
import ../helpers { add_hauler, open_creek }

with test_tabs

test "a hauler can be added, renamed and deleted, and pays nothing without loads" {
  tab = open_creek()
  add_hauler(tab, "Dale")
  expect tab.texts(css(".payers li"))[3] == "Dale $0.00 share 0 loads · 0 t"

  tab.click("Edit Dale")
  tab.type("Company", "Dell")
  tab.click("Save")
  tab.click("Edit Dell")
  tab.click("Delete")
  expect tab.texts(css(".payers h2")) == ["Ash", "Bell", "Cole", "Creek Estate"]
}

test "a hauler who has loads stays in the book" {
  tab = open_creek()
  tab.click("Edit Bell")
  tab.click("Delete")
  expect tab.has_text(css("dialog .alert"), "they stay in the book")
  tab.press("escape")
  expect tab.texts(css(".payers h2")) == ["Ash", "Bell", "Cole", "Creek Estate"]
}
