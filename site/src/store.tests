import json
import test_tabs { BrowserTab, css, open_blank_tab, open_tab, wait }
import ./helpers { add_hauler, close_period, load_example, numbers_in, open_copy, open_creek }
import ./helpers { owing, record, rename_road, saved, summer }
import ./rules/creek { creek_records }
import ./rules/records { Hauler, HaulerId, Records }

with test_tabs

fn saved_haulers(tab: BrowserTab) -> List<Text> {
  json.decode<Records>(saved(tab)).haulers.map(it => it.name)
}

// Another tab adds Elm. This one may not be told, as when the browser has frozen it.
fn add_elm_elsewhere(tab: BrowserTab, is_heard: Bool = false) {
  var records = json.decode<Records>(tab.stored(:unsent, "road-book") else "")
  records.haulers.push(Hauler { id: HaulerId(9), name: "Elm" })
  tab.store(:unsent, "road-book", json.encode(records), is_heard: is_heard)
}

test "Undo can't erase another tab's change that this one hasn't heard of" {
  tab = open_creek()
  add_hauler(tab, "Dale")
  add_elm_elsewhere(tab)
  tab.click("Undo the last change")
  expect saved_haulers(tab) == ["Ash", "Bell", "Cole", "Dale", "Elm"]
  expect tab.is_disabled("Undo the last change") and tab.is_disabled("Redo")
}

test "Redo can't erase another tab's change that this one hasn't heard of" {
  tab = open_creek()
  add_hauler(tab, "Dale")
  tab.click("Undo the last change")
  add_elm_elsewhere(tab)
  tab.click("Redo")
  expect saved_haulers(tab) == ["Ash", "Bell", "Cole", "Elm"]
}

test "an edit keeps a change that this tab hasn't heard of, and Undo stops there" {
  tab = open_creek()
  add_hauler(tab, "Dale")
  add_elm_elsewhere(tab)
  add_hauler(tab, "Fir")
  expect saved_haulers(tab) == ["Ash", "Bell", "Cole", "Dale", "Elm", "Fir"]
  tab.click("Undo the last change")
  expect saved_haulers(tab) == ["Ash", "Bell", "Cole", "Dale", "Elm"]
  expect tab.is_disabled("Undo the last change")
}

test "Undo goes back 50 changes" {
  set_time_limit(120s)
  tab = open_creek(address: "/?screen=statements")
  for number in 1..=51 { rename_road(tab, "{number}") }
  for _ in 0..50 { tab.click("Undo the last change") }
  expect tab.title() == "Statements · 1" and tab.is_disabled("Undo the last change")
}

test "a change that can't be saved is reported, can be undone, and is saved with the next one" {
  tab = open_creek()
  tab.set_storage_full(true)
  add_hauler(tab, "Dale")
  expect tab.has_text(css("[role=alert]"), "Your changes couldn't be saved on this device.")
  add_hauler(tab, "Elm")
  tab.click("Undo the last change")
  expect tab.texts(css(".payers h2")) == ["Ash", "Bell", "Cole", "Dale", "Creek Estate"]
  expect saved_haulers(tab) == ["Ash", "Bell", "Cole"]
  tab.set_storage_full(false)
  add_hauler(tab, "Fir")
  expect saved_haulers(tab) == ["Ash", "Bell", "Cole", "Dale", "Fir"]
}

// Opens the example, and adds Elm while there's no room to save.
fn open_with_elm_unsaved() -> BrowserTab {
  tab = open_tab("/")
  tab.set_storage_full(true)
  add_hauler(tab, "Elm")
  tab.set_storage_full(false)
  tab
}

test "after a failed save, Undo can't erase another tab's closing and payment" {
  set_time_limit(120s)
  first = open_with_elm_unsaved()
  second = open_tab("/")
  close_period(second, summer)
  record(second, "Alder & Sons", "2069.24", date: "2026-10-25")
  seconds_work = saved(second)
  for button in ["Undo the last change", "Redo"] {
    if first.is_enabled(button) { first.click(button) }
    expect saved(first) == seconds_work and first.is_disabled(button)
  }

  expect first.texts(css("main .alert")) == [
    "Your latest changes couldn't be saved, and another tab has changed the road since. A copy from this tab lacks that tab's changes. Reloading shows them, and drops your unsaved ones.",
  ]
  for tab in [first, second] {
    tab.reload()
    expect numbers_in(tab, summer) == ["1", "2", "3", ""] and owing(tab)[0] == "$0.00"
    expect tab.count(css("main .alert")) == 0
  }
}

test "after a failed save, replacing the whole road can't erase another tab's closing" {
  set_time_limit(120s)
  first = open_with_elm_unsaved()
  second = open_tab("/")
  close_period(second, summer)
  seconds_work = saved(second)
  for notice in ["Opened Creek Road.", "Loaded the example."] {
    if notice.starts_with("Opened") {
      open_copy(first, json.encode(creek_records()))
    } else {
      load_example(first)
    }

    expect first.is_visible(notice) and not first.is_visible("Undo")
    expect saved(first) == seconds_work
    expect first.has_text(css("main .alert"), "another tab has changed the road")
  }

  first.reload()
  expect numbers_in(first, summer) == ["1", "2", "3", ""]
}

test "after a failed save, Undo still works if another tab has only looked" {
  first = open_with_elm_unsaved()
  second = open_tab("/")
  second.click("Statements")
  expect first.has_text(css("main .alert"), "To keep them, save a copy")
  expect first.is_visible("Edit Elm")
  first.click("Undo the last change")
  expect not first.is_visible("Edit Elm") and first.count(css("main .alert")) == 0
}

test "a form that was left open can't take away a credit that another tab has given" {
  first = open_creek(address: "/?screen=costs")
  second = open_tab("/?screen=costs")
  first.click("Edit Grading")
  first.type("Invoice (optional)", "G-1")
  second.click("Edit Grading")
  second.type("Already paid by", "Ash")
  second.click("Save")
  first.click("Save")
  expect second.texts(css("tbody tr"))[1] == "Grading May 10 Main Wear Ash $1,000.00"
  expect first.has_text(css("dialog"), "This has been changed since you opened it")
  expect first.value("Invoice (optional)") == "G-1"
}

test "a form that was left open can't bring back a bill that another tab has deleted" {
  first = open_creek(address: "/?screen=costs")
  second = open_tab("/?screen=costs")
  first.click("Edit Gravel")
  second.click("Edit Gravel")
  second.click("Delete")
  first.click("Save")
  expect second.is_visible("4 bills, for $1,680.00 in all")
}

// Another tab corrects the first record of every kind.
fn correct_elsewhere(tab: BrowserTab, is_heard: Bool) -> Text {
  text = json.encode(creek_records())
    .replace("Creek Road", "Pine Road")
    .replace("Main", "Trunk")
    .replace("Ash", "Aspen")
    .replace("Mowing", "Brushing")
    .replace("T1", "T100")
  tab.store(:unsent, "road-book", text, is_heard: is_heard)
  text
}

test "no form saves over a correction that was made elsewhere, heard of or not" {
  set_time_limit(120s)
  (screen, steps) = each(
    ("costs", "Road menu/Road details"),
    ("road", "Edit Main"),
    ("road", "Edit Ash"),
    ("costs", "Edit Mowing"),
    ("loads", "Edit load T1"),
  )
  tab = open_creek(address: "/?screen={screen}")
  for step in steps.split('/') { tab.click(step) }
  corrected = correct_elsewhere(tab, each(true, false))
  tab.click("Save")
  expect tab.stored(:unsent, "road-book") == corrected
  expect tab.has_text(css("dialog"), "This has been changed since you opened it")
}

test "a load isn't deleted while a correction to it is unheard of, but can be once that shows" {
  tab = open_creek(address: "/?screen=loads")
  tab.click(css("thead [type=checkbox]"))
  corrected = correct_elsewhere(tab, false)
  tab.click("Delete 4 loads")
  expect tab.stored(:unsent, "road-book") == corrected and tab.is_visible("T100")
  tab.click("Delete 4 loads")
  expect tab.is_visible("No loads are dated in Apr–Jun 2026.")
}

test "a form saves if another tab has only changed other records" {
  tab = open_creek(address: "/?screen=costs")
  tab.click("Edit Grading")
  _ = correct_elsewhere(tab, true)
  tab.type("Amount ($)", "900")
  tab.click("Save")
  expect tab.is_visible("5 bills, for $2,180.00 in all") and tab.is_visible("Brushing")
}

// A test can't kill the browser, so this just checks the area.
test "a change is saved in the one area of storage that outlasts a crash" {
  tab = open_creek()
  add_hauler(tab, "Dale")
  expect (tab.stored(:unsent, "road-book") else "").contains("Dale")
}

fn blank_tab_with_old_save(text: Str) -> BrowserTab {
  tab = open_blank_tab()
  tab.store(:local, "road-book", text)
  tab
}

test "what the first version saved is moved whole, even if it can't be read" {
  text = each(json.encode(creek_records()), Text(`{"details":`))
  tab = blank_tab_with_old_save(text)
  tab.visit("/?screen=costs")
  expect tab.stored(:unsent, "road-book") == text and tab.stored(:local, "road-book") is none
  expect tab.is_visible("5 bills, for $2,280.00 in all") == text.contains("Creek")
}

test "what the first version saved never replaces a later book" {
  tab = open_creek(address: "/?screen=costs")
  tab.store(:local, "road-book", json.encode(Records { ..creek_records(), costs: [] }))
  tab.reload()
  expect tab.is_visible("5 bills, for $2,280.00 in all")
}

test "a book that there's no room to move is used where it is" {
  tab = blank_tab_with_old_save(json.encode(creek_records()))
  tab.set_storage_full(true)
  tab.visit("/")
  tab.set_storage_full(false)
  add_hauler(tab, "Dale")
  tab.reload()
  expect saved_haulers(tab) == ["Ash", "Bell", "Cole", "Dale"]
}

test "a second change that can't be saved is reported, though the first notice was dismissed" {
  tab = open_creek()
  tab.set_storage_full(true)
  add_hauler(tab, "Dale")
  tab.click("Dismiss")
  add_hauler(tab, "Elm")
  expect tab.has_text(css("body"), "couldn't be saved")
}

type Step = rename | undo | redo | fill_storage | free_storage

fn take_step(tab: BrowserTab, step: Step, new_title: Str) {
  match step {
    :rename => rename_road(tab, new_title)
    :undo => if tab.is_enabled("Undo the last change") { tab.click("Undo the last change") }
    :redo => if tab.is_enabled("Redo") { tab.click("Redo") }
    :fill_storage => tab.set_storage_full(true)
    :free_storage => tab.set_storage_full(false)
  }

  if tab.count("Dismiss") > 0 { tab.click("Dismiss") }
}

test "the page warns for as long as what it shows isn't what's saved" (steps: [Step; 6]) {
  set_time_limit(120s)
  tab = open_creek(address: "/?screen=statements")
  for at, step in steps {
    take_step(tab, step, "{at}")
    is_saved = tab.title() == "Statements · {json.decode<Records>(saved(tab)).details.title}"
    expect is_saved or tab.has_text(css("body"), "couldn't be saved")
  }

  take_step(tab, :free_storage, "")
  take_step(tab, :rename, "Last")
  expect not tab.has_text(css("body"), "couldn't be saved")
}

test "whatever was or wasn't saved, Undo and Redo never erase what another tab has saved" (
  earlier: [Step; 2],
  is_heard: Bool,
  later: [Step; 3],
) {
  set_time_limit(120s)
  tab = open_creek(address: "/?screen=statements")
  for at, step in [Step.rename, :fill_storage, :rename][..] + earlier[..] + [Step.free_storage] {
    take_step(tab, step, "Earlier {at}")
  }

  add_elm_elsewhere(tab, is_heard: is_heard)
  for at, step in later[..] + [Step.free_storage, :undo, :redo] {
    take_step(tab, step, "Later {at}")
    expect saved_haulers(tab).has("Elm")
  }

  // Unless the page shows the other tab's work, it says that it doesn't.
  take_step(tab, :rename, "Last")
  expect tab.is_visible("Elm") != tab.has_text(css("main"), "another tab has changed the road")
}

test "each form offers the device's date at the moment that it opens" {
  set_time_limit(120s)
  (screen, button) = each(("costs", "Add a cost"), ("loads", "Add a load"))

  // The clock starts at 01:00 on March 1 in Los Angeles.
  (hours, expected) = each((22, "2027-03-01"), (23, "2027-03-02"), (240, "2027-03-11"))
  tab = blank_tab_with_old_save(json.encode(Records { ..creek_records(), costs: [], loads: [] }))
  tab.set_time_zone("America/Los_Angeles")
  tab.visit("/?screen={screen}")
  tab.hide()
  wait(1h * hours)
  tab.show()
  tab.click(button)
  expect tab.value(css("dialog [name=date]")) == expected
}
