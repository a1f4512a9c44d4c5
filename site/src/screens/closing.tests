// Closing and reopening periods, on the example. A test's clock starts on 2027-03-01.
import test_tabs { BrowserTab, css, open_tab, wait }
import ../helpers { autumn, autumn_shares, balances_in, change_cycle, close_period, load_example }
import ../helpers { move_by_form, numbers_in, open_after_summer, open_copy, paste_rows, reopen }
import ../helpers { rerouted_shares, save_copy, saved, shares_in, show_period, summer }
import ../helpers { summer_shares }

with test_tabs

fn credits_in(tab: BrowserTab, period: Str, hauler: Str) -> List<Text> {
  tab.click("Statements")
  show_period(tab, period)
  tab.click(css("[role=tab]", showing: hauler))
  tab.texts(css(".credits tfoot .figure"))
}

fn redate(tab: BrowserTab, period: Str, work: Str, date: Str) {
  tab.click("Costs")
  show_period(tab, period)
  tab.click("Edit {work}")
  tab.type(css("dialog [name=date]"), date)
  tab.click("Save")
}

test "a repair that's on a closed statement can't be credited again on the next" {
  tab = open_tab("/")
  close_period(tab, "Jul–Sep 2026")
  redate(tab, "Jul–Sep 2026", "Pothole patching", "2026-10-02")
  expect tab.has_text(css("dialog"), "Jul–Sep 2026 is closed")
  tab.click("Cancel")
  expect credits_in(tab, "Jul–Sep 2026", "Boreal") == ["$780.00"]
  expect credits_in(tab, "Oct–Dec 2026", "Boreal") == ["$3,900.00"]
}

fn is_shown_closed(tab: BrowserTab, period: Str) -> Bool {
  show_period(tab, period)
  tab.texts(css(".heading .closed")) == ["Closed"]
}

// Some of these are asked about, and saved only as late.
table Try          | period: Str    | is_asked: Bool {
  redate_in        | summer         | true
  delete_load      | summer         | false
  delete_all_loads | summer         | false
  add_bill         | "Apr–Jun 2026" | true
  import_rows      | summer         | true
  change_cycle     | summer         | false
  correct_route    | summer         | false
  date_route       | summer         | false
}

fn attempt(tab: BrowserTab, it: Try) {
  if it is :delete_load | :delete_all_loads { tab.click("Loads") }
  if it is :correct_route | :date_route { tab.click("Road") }
  show_period(tab, summer)
  match it {
    :redate_in => redate(tab, autumn, "Steel girders", "2026-09-30")
    :delete_load => {
      tab.click("Edit load 4053")
      tab.click("Delete")
    }
    :delete_all_loads => {
      tab.click(css("thead [type=checkbox]"))
      tab.click(css("button.danger"))
    }
    :add_bill => {
      tab.click("Costs")
      tab.click("Add a cost")
      tab.type("Work done", "Mowing")
      tab.type(css("dialog [name=date]"), "2026-06-30")
      tab.type("Amount ($)", "100")
      tab.click("Save")
    }
    :import_rows => {
      row = "Cedar Line,Block 9,30,47"
      paste_rows(tab, "2026-10-01,{row},5001\n2026-09-30,{row},5002")
      tab.click("Add 2 loads")
    }
    :change_cycle => change_cycle(tab, "Every year")
    :correct_route => move_by_form(tab, "Lakeshore", "South Fork")
    :date_route => move_by_form(tab, "Lakeshore", "South Fork", from: "2026-09-30")
  }
}

test "after a reload, a change to a closed period is refused or asked about, and names the period" {
  set_time_limit(120s)
  it = Try.all[each(0..Try.all.size)]
  tab = open_tab("/")
  close_period(tab, summer)
  tab.reload()
  before = saved(tab)
  attempt(tab, it)
  expect tab.has_text(css("body"), "{it.period} is closed")
  expect tab.is_visible("Save as late") == it.is_asked
  if it.is_asked { tab.click("Go back") }
  expect saved(tab) == before and tab.is_disabled("Undo the last change")
}

test "names can be corrected, and a later load or route added, while a period is closed" {
  tab = open_tab("/")
  close_period(tab, summer)
  tab.click("Road")
  tab.click("Edit Boreal Freight")
  tab.type("Company", "Boreal Haulage")
  tab.click("Save")
  tab.click("Edit Mill Road")
  tab.type("Name", "Main Road")
  tab.click("Save")
  expect tab.is_visible("Edit Boreal Haulage") and tab.is_visible("Edit Main Road")
  move_by_form(tab, "Lakeshore", "South Fork", from: "2026-11-16")
  expect shares_in(tab, autumn) == rerouted_shares

  tab.click("Loads")
  tab.click("Add a load")
  tab.type(css("dialog [name=date]"), "2026-10-01")
  tab.type("Timber (t)", "20")
  tab.type("Loaded truck (t)", "35")
  tab.click("Save")
  expect tab.is_visible("89 loads, with 2,637.4 t of timber")
  expect shares_in(tab, summer) == summer_shares
}

test "a move with a closed date can't be deleted, but its stretch can be renamed" {
  tab = open_tab("/")
  move_by_form(tab, "Lakeshore", "South Fork", from: "2026-12-31")
  close_period(tab, autumn)
  tab.click("Road")
  tab.click("Delete the move of Dec 31, 2026")
  expect tab.has_text(css("body"), "{autumn} is closed") and tab.count(css(".moves button")) == 1
  tab.click("Edit Lakeshore")
  tab.type("Name", "Shore Road")
  tab.click("Save")
  expect tab.texts(css(".stretch h2")) == ["Shore Road"]
}

test "every screen shows when its period is closed" {
  tab = open_tab("/")
  close_period(tab, summer)
  tab.resize(360, 740)
  for screen in ["Road", "Costs", "Loads", "Statements", "What if"] {
    tab.click(screen)
    expect not is_shown_closed(tab, autumn) and is_shown_closed(tab, summer)
    expect not tab.overflows_horizontally(css("html"))
  }
}

test "closing a period closes the earlier ones, which reopen in turn and can then be corrected" {
  tab = open_tab("/")
  close_period(tab, autumn)
  expect is_shown_closed(tab, summer)
  tab.click("Reopen the period")
  expect tab.is_visible("Oct–Dec 2026 is closed too, and has to be reopened first.")
  reopen(tab, autumn)
  expect not is_shown_closed(tab, autumn) and is_shown_closed(tab, summer)
  tab.click("Reopen the period")
  tab.click("Cancel")
  expect is_shown_closed(tab, summer)
  reopen(tab, summer)

  tab.click("Costs")
  tab.click("Edit Pothole patching")
  tab.type("Amount ($)", "870")
  tab.click("Save")
  expect shares_in(tab, summer)[1] == "$3,129.55" and shares_in(tab, autumn) == autumn_shares
  expect credits_in(tab, summer, "Boreal") == ["$870.00"]
}

test "the empty periods before the first entry reopen together, and the cycle can then change" {
  tab = open_tab("/")
  close_period(tab, summer)
  reopen(tab, summer)
  tab.click("Earlier period")
  tab.click("Reopen the period")
  expect tab.has_text(css("dialog"), "the empty periods just before it reopen too")
  tab.click("Reopen")
  change_cycle(tab, "Every year")
  expect tab.texts(css(".period output")) == ["2026"]
}

test "numbers that were canceled aren't used again in another billing cycle" {
  set_time_limit(120s)
  tab = open_after_summer()
  expect numbers_in(tab, summer) == ["1", "2", "3", ""]
  reopen(tab, summer)
  tab.click("Earlier period")
  tab.click("Reopen the period")
  tab.click("Reopen")
  change_cycle(tab, "Every year")
  close_period(tab, "2026")
  expect numbers_in(tab, "2026") == ["4", "5", "6", "7"]
  expect balances_in(tab, "2026") == ["$5,755.84", "$20,991.59", "$10,884.92", "$4,183.40"]
}

test "the period that has today in it can't be closed until it ends, even if the tab stays open" {
  tab = open_tab("/?screen=statements")
  tab.click("Later period")
  tab.click("Close the period")
  expect tab.is_visible("Jan–Mar 2027 hasn't ended, so it can't be closed yet.")
  expect tab.is_disabled("Undo the last change")
  tab.hide()
  wait(24h * 31)
  tab.show()
  tab.click("Close the period")
  expect tab.is_visible("Closed")
}

test "Undo covers closing and reopening" {
  tab = open_tab("/")
  close_period(tab, summer)
  reopen(tab, summer)
  tab.click("Undo the last change")
  expect is_shown_closed(tab, summer)
  tab.click("Undo the last change")
  expect not is_shown_closed(tab, summer)
}

test "a closing binds a form that's open in another tab, heard of or not" {
  tab = open_tab("/?screen=costs")
  tab.click("Edit Steel girders")
  tab.type("Amount ($)", "15000")
  other = open_tab("/", browser: "other")
  close_period(other, autumn)
  tab.store(:unsent, "road-book", saved(other), is_heard: each(true, false))
  tab.click("Save")
  expect tab.has_text(css("dialog"), "{autumn} is closed") and saved(tab) == saved(other)
}

test "a copy keeps its closings and moves, and opening one replaces a closed road" {
  tab = open_tab("/")
  move_by_form(tab, "Lakeshore", "South Fork", from: "2026-11-16")
  close_period(tab, summer)
  text = save_copy(tab)
  load_example(tab)
  expect not is_shown_closed(tab, summer)

  close_period(tab, autumn)
  open_copy(tab, text)
  expect is_shown_closed(tab, summer) and not is_shown_closed(tab, autumn)
  expect shares_in(tab, autumn) == rerouted_shares
}
