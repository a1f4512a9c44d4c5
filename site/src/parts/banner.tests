import test_tabs { BrowserTab, css, open_tab }

with test_tabs

const damaged = `{"details":`

fn add_hauler(tab: BrowserTab, name: Str) {
  tab.click("Add a hauler")
  tab.type("Company", name)
  tab.click("Save")
}

fn downloaded(tab: BrowserTab) -> List<Text> { tab.downloads().map(it => it.body.utf8_lossy()) }

test "a road that can't be read can be downloaded, also after a change and a reload" {
  tab = open_tab("/")
  tab.store(:unsent, "road-book", damaged)
  tab.reload()
  expect tab.has_text(css("main .alert"), "The road that this browser had saved can't be read")
  tab.click("Download its text")
  expect downloaded(tab) == [damaged]

  add_hauler(tab, "Elm")
  tab.reload()
  tab.click("Road menu")
  tab.click("Download the unreadable road")
  expect downloaded(tab) == [damaged, damaged]
}
