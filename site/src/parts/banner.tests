import test_tabs { BrowserTab, css, open_blank_tab, open_tab, wait }
import ../helpers { add_hauler, from_menu, rename_road }

with test_tabs

const damaged = `{"details":`

fn downloaded(tab: BrowserTab) -> List<Text> { tab.downloads().map(it => it.body.utf8_lossy()) }

test "a road that can't be read can be downloaded, also after a change and a reload" {
  tab = open_tab("/")
  tab.store(:unsent, "road-book", damaged)
  tab.reload()
  expect tab.has_text(css("main .alert"), "The road that this browser had saved can't be read")
  tab.click("Download its text")
  expect downloaded(tab) == [damaged]

  add_hauler(tab, "Elm")
  tab.reload()
  from_menu(tab, "Download the unreadable road")
  expect downloaded(tab) == [damaged, damaged]
}

// Presses each of the menu's offers of an unreadable road, and returns the files' texts.
fn on_offer(tab: BrowserTab) -> List<Text> {
  offers = "[role=menuitem].unreadable"
  earlier = tab.downloads().size
  tab.click("Road menu")
  labels = tab.texts(css(offers))
  tab.press("escape")
  for label in labels {
    tab.click("Road menu")
    tab.click(label)
  }

  // A browser only begins so many downloads each second.
  wait(2s)
  downloaded(tab)[earlier..].sorted()
}

type Step = damage | damage_unheard | rename | reload | fill_storage

test "every road that couldn't be read stays on offer, whatever happens next" {
  set_time_limit(120s)
  tab = open_tab("/?screen=statements")
  var texts = List<Text>()
  for at, step in [Step.all[each(0..5)], Step.all[each(0..5)], :damage, :reload, :rename] {
    is_damaged = texts.has(tab.stored(:unsent, "road-book") else "")
    if step is :damage | :damage_unheard and not is_damaged {
      texts.push("{damaged} é{at}\n")
      tab.set_storage_full(false)
      tab.store(:unsent, "road-book", texts[texts.size - 1], is_heard: step == :damage)
    }

    if step == :reload { tab.reload() }
    if step == :fill_storage { tab.set_storage_full(true) }
    if step is :rename | :damage_unheard {
      rename_road(tab, "{at}")
      if tab.count("Cancel") > 0 { tab.click("Cancel") }
    }

    expect on_offer(tab) == texts
  }
}

test "a road that the page's first version set aside is on offer too" {
  tab = open_blank_tab()
  tab.store(:local, "road-book.unread", damaged)
  tab.visit("/?screen=statements")
  expect on_offer(tab) == [damaged]
}

test "a road that there's no room to set aside is still on offer after a change" {
  tab = open_tab("/")
  tab.store(:unsent, "road-book", damaged)
  tab.set_storage_full(true)
  add_hauler(tab, "Elm")
  expect on_offer(tab) == [damaged]
}

test "the banner offers the road that's damaged now, even if that text was set aside before" {
  tab = open_tab("/?screen=statements")
  tab.store(:unsent, "road-book.unread", damaged)
  tab.store(:unsent, "road-book.unread.2", "another")
  tab.store(:unsent, "road-book", damaged)
  tab.click("Download its text")
  expect downloaded(tab) == [damaged]
}
