import test_tabs { BrowserTab, css, open_tab, role }
import ../helpers { open_creek }

with test_tabs

fn outline(tab: BrowserTab) -> List<Text> { tab.texts(css(".outline .name")) }

fn add_top(tab: BrowserTab) {
  tab.click("Add a stretch")
  tab.type("Name", " Top ")
  tab.type("Branches from", "North")
  tab.type("Cutting site", "Fir Block")
  tab.click("Save")
}

test "a new stretch is nested under its parent, and is still there after a reload" {
  tab = open_creek()
  add_top(tab)
  tab.reload()
  expect outline(tab)[1..3] == ["North to Birch Block", "Top to Fir Block"]
  expect tab.texts(css(".site")) == ["Birch Block", "Fir Block", "Cedar Block"]
}

test "a blank or repeated name is refused, and what was typed stays" {
  tab = open_creek()
  tab.click("Add a stretch")
  tab.type("Cutting site", "Fir Block")
  tab.click("Save")
  expect tab.is_visible("This can't be blank.")
  tab.type("Name", "north")
  tab.click("Save")
  expect tab.is_visible("The name “north” is already taken.")
  expect tab.value("Cutting site") == "Fir Block"
  tab.click("Cancel")
  expect outline(tab).size == 4 and tab.is_disabled("Undo the last change")
}

test "a stretch that's in use can't be deleted, or be made a branch of its own branches" {
  tab = open_creek()
  tab.click("Edit Main")
  expect tab.texts(css("dialog option")) == ["Creek Mill"]
  tab.click("Delete")
  expect tab.has_text(css("dialog .alert"), "This stretch has branches, costs or loads")
}

test "deleting a stretch can be undone and redone" {
  tab = open_creek()
  add_top(tab)
  tab.click(css(".outline .name", text: "Top to Fir Block"))
  tab.click("Edit Top")
  tab.click("Delete")
  expect outline(tab).size == 4 and tab.texts(css(".stretch h2")) == ["Main"]
  tab.click("Undo")
  expect outline(tab).size == 5
  tab.click("Redo")
  expect outline(tab).size == 4
}

test "moving a site beyond the spur makes its haulers pay for the spur" {
  tab = open_creek()
  tab.drag(
    css(".outline .name", text: "South to Cedar Block"),
    css(".outline .name", text: "Old Spur"),
  )
  tab.click("It corrects a mistake")
  tab.click("Move")
  expect tab.is_visible("Moved South.")
  expect tab.texts(css(".payers strong")) == ["$1,033.34", "$1,013.33", "$233.33", "$0.00"]
}

test "two tabs keep each other's changes, and Undo can't erase the other's" {
  first = open_creek()
  second = open_tab("/")
  second.click("Add a stretch")
  second.type("Name", "East")
  add_top(first)
  second.click("Save")
  expect outline(first).size == 6 and outline(second) == outline(first)
  expect first.is_disabled("Undo the last change")
}

test "the next new stretch carries on from the one that was just added" {
  tab = open_creek()
  add_top(tab)
  tab.click("Add a stretch")
  tab.type("Name", "Summit")
  tab.click("Save")
  expect outline(tab)[2..4] == ["Top to Fir Block", "Summit"]
  expect tab.texts(css(".stretch h2")) == ["Summit"]
}

test "saving a stretch unchanged keeps its site and its place" {
  tab = open_creek()
  tab.click(css(".outline .name", text: "North to Birch Block"))
  tab.click("Edit North")
  tab.click("Save")
  expect tab.count(css("dialog")) == 0 and tab.is_disabled("Undo the last change")
}

test "a stretch that's dropped above a sibling goes before it" {
  tab = open_creek()
  tab.hover(css(".outline .name", text: "Old Spur"))
  tab.pointer_down()
  for y in [8.0, 1.0] {
    tab.point_at(css(".outline [role=treeitem]", showing: "Cedar Block"), 120.0, y)
  }

  tab.pointer_up()
  expect outline(tab) == ["Main", "North to Birch Block", "Old Spur", "South to Cedar Block"]
}
