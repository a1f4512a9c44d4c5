import test_tabs { BrowserTab, css, open_tab }
import ../helpers { autumn, change_cycle, close_period, from_menu, load_example, numbers_in }
import ../helpers {
  open_book, open_copy, open_creek, record, rename_road, save_copy, saved, summer,
}
import ../rules/creek { checked, creek, creek_records }

with test_tabs

test "billing by the year takes in both quarters" {
  tab = open_creek()
  change_cycle(tab, "Every year")
  expect tab.texts(css(".period output")) == ["2026"]
  expect tab.is_visible("$2,580.00 of road work, and 5 loads to Creek Mill")
}

test "a new road starts empty, and Undo brings the old one back" {
  tab = open_creek()
  from_menu(tab, "Start a new road")
  tab.type("Name of the road", "Pine Road")
  tab.type("Mill", "Pine Mill")
  tab.type("Owner", "The Crown")
  tab.click("Save")
  expect tab.is_visible("Begin at Pine Mill")
  expect tab.texts(css(".payers li")) == ["The Crown $0.00 Left to the owner"]
  tab.click("Undo")
  expect tab.texts(css("h1")) == ["Creek Road"]
}

test "a saved copy opens again, but a damaged one changes nothing" {
  tab = open_creek()
  text = save_copy(tab)
  load_example(tab)

  open_copy(tab, text.first_bytes(text.size - 9))
  expect tab.has_text(css("dialog .alert"), "Nothing was changed.")
  expect tab.texts(css("h1")) == ["Kettle Creek Road"]
  tab.add_file("good.json", "application/json", text.bytes)
  tab.drop_files(css(".drop-zone"), ["good.json"])
  expect tab.stored(:unsent, "road-book") == json.encode(creek())
}

test "renaming the road keeps its billing cycle and its other details" {
  var records = creek_records()
  records.details.cycle = :monthly
  tab = open_book(checked(records))
  rename_road(tab, "Pine Road")
  records.details.title = "Pine Road"
  expect tab.stored(:unsent, "road-book") == json.encode(records)
}

test "when two copies are dropped at once, neither replaces the road" {
  tab = open_creek(address: "/?screen=costs")
  for name in ["Pine", "Fir"] {
    tab.add_file(name, "application/json", json.encode(creek()).replace("Creek", name).bytes)
  }

  from_menu(tab, "Open a copy")
  tab.drop_files(css(".drop-zone"), ["Pine", "Fir"])
  expect tab.title() == "Costs · Creek Road"
  expect tab.texts(css("dialog .alert")) == ["Drop one file at a time."]
}

test "opening a copy that matches the road offers no Undo, and one that differs does" {
  set_time_limit(120s)
  tab = open_tab("/?screen=statements")
  close_period(tab, autumn)
  text = save_copy(tab)
  open_copy(tab, text)
  expect tab.is_visible("Opened Kettle Creek Road.") and not tab.is_visible("Undo")
  expect numbers_in(tab, summer) + numbers_in(tab, autumn)
    == ["1", "2", "3", "", "4", "5", "6", "7"]

  closed = saved(tab)
  record(tab, "Alder & Sons", "2069.24")
  paid = saved(tab)
  open_copy(tab, text)
  expect saved(tab) == closed
  tab.click("Undo")
  expect saved(tab) == paid and paid != closed
}

test "loading the example a second time offers no Undo" {
  tab = open_creek(address: "/?screen=statements")
  for is_first in [true, false] {
    load_example(tab)
    expect tab.is_visible("Loaded the example.") and tab.is_visible("Undo") == is_first
  }
}
