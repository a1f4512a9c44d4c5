// A road that has every kind of record, made from the example.
import test_tabs { BrowserTab, open_tab }
import ./helpers { autumn, balances_in, close_period, move_by_form, numbers_in, open_copy, owing }
import ./helpers { paste_rows, record, save_copy, saved, summer }

with test_tabs

// The page saved this in January 2027, after the first test's steps. It stands for the copies that
// people keep, so it's never made anew.
const kept_copy: Str = embed "whole_road.json"

fn expect_autumns_figures(tab: BrowserTab) {
  asked: List<Text> = ["$3,052.55", "$12,570.59", "$8,342.38", "$4,680.99"]
  expect numbers_in(tab, autumn) == ["4", "5", "6", "7"]
  expect balances_in(tab, autumn) == asked and owing(tab) == asked
}

test "a move, a spread, a late load and a later payment all count in one period's statements" {
  set_time_limit(120s)
  tab = open_tab("/")
  move_by_form(tab, "Lakeshore", "South Fork", from: "2026-11-16")
  tab.click("Costs")
  tab.click("Edit Steel girders")
  tab.type("Periods to spread it over", "4")
  tab.click("Save")
  close_period(tab, summer)
  paste_rows(tab, "2026-09-28,Dunmore Timber,Fern Gully,17,28,5001")
  tab.click("Add 1 load")
  tab.click("Save as late")
  record(tab, "Alder & Sons", "2069.24", date: "2027-01-05")
  close_period(tab, autumn)
  expect_autumns_figures(tab)
}

test "a copy that was kept opens with the same figures, and is saved again as the same text" {
  set_time_limit(120s)
  tab = open_tab("/?screen=statements")
  open_copy(tab, kept_copy)
  expect_autumns_figures(tab)
  expect save_copy(tab) == kept_copy and saved(tab) == kept_copy
}
