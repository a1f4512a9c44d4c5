// The notices that offer to undo a change.
import json
import test_tabs { BrowserTab, css }
import ./helpers { drag, load_example, move_by_form, open_copy, open_creek }
import ./helpers { paste_rows, reopen, saved, start_road }
import ./rules/creek { creek }

with test_tabs

// Those that are repeatable change nothing when they're done a second time.
table Deed      | notice: Str                              | is_repeatable: Bool {
  start_anew    | "Started Pine."                          | true
  load_example  | "Loaded the example."                    | true
  open_copy     | "Opened Creek Road."                     | true
  reorder       | "Moved North."                           | true
  reroute       | "Moved South."                           | false
  delete_move   | "Deleted the move of May 1, 2026."       | false
  delete_bill   | "Deleted Gravel."                        | false
  delete_loads  | "Deleted 4 loads."                       | false
  import_rows   | "Added 1 load."                          | false
  close_period  | "Closed Apr–Jun 2026 and all before it." | false
  reopen_period | "Reopened Apr–Jun 2026."                 | false
}

fn perform(tab: BrowserTab, deed: Deed) {
  match deed {
    :start_anew => start_road(tab, "Pine")
    :load_example => load_example(tab)
    :open_copy => open_copy(tab, json.encode(creek()))
    :reorder => drag(tab, "North", "Main")
    :reroute => {
      drag(tab, "South", "Old Spur")
      tab.click("It corrects a mistake")
      tab.click("Move")
    }
    :delete_move => tab.click("Delete the move of May 1, 2026")
    :delete_bill => {
      tab.click("Costs")
      tab.click("Edit Gravel")
      tab.click("Delete")
    }
    :delete_loads => {
      tab.click("Loads")
      tab.click(css("thead [type=checkbox]"))
      tab.click("Delete 4 loads")
    }
    :import_rows => {
      paste_rows(tab, "2026-05-05,Bell,Cedar Block,12,30,T9")
      tab.click("Add 1 load")
    }
    :close_period => {
      tab.click("Statements")
      tab.click("Close the period")
    }
    :reopen_period => reopen(tab, "Apr–Jun 2026")
  }
}

test "a notice offers Undo just if the road changed, and that takes back just what it reports" {
  set_time_limit(120s)
  deed = Deed.all[each(0..Deed.all.size)]
  tab = open_creek()

  // This is there to be undone by mistake.
  move_by_form(tab, "Old Spur", "Creek Mill", from: "2026-05-01")
  if deed == :reopen_period { perform(tab, :close_period) }
  if deed.is_repeatable and each(false, true) {
    perform(tab, deed)

    // The outline ignores a drop in the same place, which would leave this notice standing.
    if deed == :reorder { tab.click("Dismiss") }
  }

  before = saved(tab)
  perform(tab, deed)
  expect tab.is_visible("Undo") == (saved(tab) != before)
  if saved(tab) != before {
    expect tab.is_visible(deed.notice)
    tab.click("Undo")
  }

  expect saved(tab) == before
}

test "a notice offers no Undo once another tab has saved over this one's unsaved changes" {
  tab = open_creek(address: "/?screen=costs")
  tab.set_storage_full(true)
  perform(tab, :delete_bill)
  expect tab.is_visible("Undo")
  tab.set_storage_full(false)
  tab.store(:unsent, "road-book", saved(tab).replace("Ash", "Aspen"))
  expect not tab.is_visible("Undo")
  perform(tab, :delete_loads)
  expect tab.is_visible("Deleted 4 loads.") and not tab.is_visible("Undo")
}
