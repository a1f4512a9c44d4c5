import test_tabs { css, open_tab }
import ../helpers { move_by_form, rerouted_shares, shares_in, summer_shares }

with test_tabs

test "a new route leaves the loads before its date on the old one, also after a reload" {
  tab = open_tab("/")
  move_by_form(tab, "Lakeshore", "South Fork", from: "2026-11-16")
  tab.reload()
  expect shares_in(tab, "Jul–Sep 2026") == summer_shares
  expect shares_in(tab, "Oct–Dec 2026") == rerouted_shares
}
