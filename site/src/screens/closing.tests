// Closing and reopening periods, on the example. A test's clock starts on 2027-03-01.
import test_tabs { BrowserTab, css, open_tab }
import ../helpers { show_period }

with test_tabs

fn close_period(tab: BrowserTab, period: Str) {
  tab.click("Statements")
  show_period(tab, period)
  tab.click("Close the period")
}

fn credits_in(tab: BrowserTab, period: Str, hauler: Str) -> List<Text> {
  tab.click("Statements")
  show_period(tab, period)
  tab.click(css("[role=tab]", showing: hauler))
  tab.texts(css(".credits tfoot .figure"))
}

fn redate(tab: BrowserTab, period: Str, work: Str, date: Str) {
  tab.click("Costs")
  show_period(tab, period)
  tab.click("Edit {work}")
  tab.type(css("dialog [name=date]"), date)
  tab.click("Save")
}

test "a repair that's on a closed statement can't be credited again on the next" {
  tab = open_tab("/")
  close_period(tab, "Jul–Sep 2026")
  redate(tab, "Jul–Sep 2026", "Pothole patching", "2026-10-02")
  expect tab.has_text(css("dialog"), "Jul–Sep 2026 is closed")
  tab.click("Cancel")
  expect credits_in(tab, "Jul–Sep 2026", "Boreal") == ["$780.00"]
  expect credits_in(tab, "Oct–Dec 2026", "Boreal") == ["$3,900.00"]
}
