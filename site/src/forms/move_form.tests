import json
import test_tabs { BrowserTab, css, open_tab }
import ../helpers { autumn, autumn_shares, balances_in, drag, move_by_form, on_sheets, open_book }
import ../helpers { paste_rows, rerouted_shares, saved, shares_in, show_period, summer_shares }
import ../rules/creek { checked, creek, creek_records, day, north, south, spur }
import ../rules/network { Move, Network }
import ../rules/records { Records }

with test_tabs

test "a new route leaves the loads before its date on the old one, also after a reload" {
  tab = open_tab("/")
  move_by_form(tab, "Lakeshore", "South Fork", from: "2026-11-16")
  tab.reload()
  expect shares_in(tab, "Jul–Sep 2026") == summer_shares
  expect shares_in(tab, "Oct–Dec 2026") == rerouted_shares
}

// The stretch that's above Lakeshore on the map, and the one that its form says it branches from.
fn lakeshores_place(tab: BrowserTab, period: Str) -> (Text, Text) {
  show_period(tab, period)
  names = tab.texts(css(".leg .name"))
  tab.click(css(".outline .name", showing: "Lakeshore"))
  tab.click("Edit Lakeshore")
  parent = tab.texts(css("dialog option[value='{tab.value("Branches from")}']")).join("")
  tab.click("Cancel")
  (names[(names.find("Lakeshore") else panic("it's on the map")) - 1], parent)
}

test "a drag asks too, and each period is drawn as the road was on its last day" {
  tab = open_tab("/")
  drag(tab, "Lakeshore", "South Fork")
  tab.click("Move")
  expect tab.is_visible("Choose one of these.")
  tab.click("It's a new route")
  tab.click("Move")
  expect tab.is_visible("Enter the date.") and tab.is_disabled("Undo the last change")
  tab.type("First day of the new route", "2026-11-16")
  tab.click("Move")
  expect tab.texts(css(".payers strong")) == rerouted_shares
  expect lakeshores_place(tab, "Oct–Dec 2026") == ("Moss Hollow", "South Fork")
  expect lakeshores_place(tab, "Jul–Sep 2026") == ("Burnt Spur", "Kettle Bridge")
}

test "a correction reroutes past loads too" {
  tab = open_tab("/")
  move_by_form(tab, "Lakeshore", "South Fork")
  expect shares_in(tab, "Jul–Sep 2026")
    == ["$2,544.24", "$3,114.55", "$2,141.21", "$0.00", "$1,375.00"]
}

test "a move that was recorded wrongly is corrected or replaced, and the first route stays" {
  tab = open_tab("/")
  move_by_form(tab, "Lakeshore", "Mill Road", from: "2026-11-16")
  move_by_form(tab, "Lakeshore", "South Fork", from: each(none, some("2026-11-16")))
  expect shares_in(tab, "Jul–Sep 2026") == summer_shares
  expect shares_in(tab, "Oct–Dec 2026") == rerouted_shares
}

test "renaming a stretch that has moved leaves its routes alone" {
  tab = open_tab("/")
  move_by_form(tab, "Lakeshore", "South Fork", from: "2026-11-16")
  show_period(tab, each("Jul–Sep 2026", "Oct–Dec 2026"))
  tab.click("Edit Lakeshore")
  tab.type("Name", "Shore Road")
  tab.click("Save")
  expect tab.texts(css(".stretch h2")) == ["Shore Road"]
  expect shares_in(tab, "Jul–Sep 2026") == summer_shares
  expect shares_in(tab, "Oct–Dec 2026") == rerouted_shares
}

test "a move is refused if a later one would then leave no way to the mill" {
  tab = open_tab("/")
  move_by_form(tab, "Lakeshore", "South Fork", from: "2026-11-16")
  show_period(tab, "Jul–Sep 2026")
  move_by_form(tab, "South Fork", "Lakeshore", from: "2026-11-01")
  expect tab.is_visible("That would cut the stretch off from the mill on Nov 16, 2026.")
  tab.click("Cancel")
  expect shares_in(tab, "Oct–Dec 2026") == rerouted_shares
}

test "a move can be dated before its loads are in, and an earlier load takes the old route" {
  is_dated = each(true, false)
  tab = open_tab("/")
  tab.click(css(".outline .name", showing: "Burnt Spur"))
  tab.click("Edit Burnt Spur")
  tab.type("Cutting site", "Block 20")
  tab.type("Branches from", "South Fork")
  expect tab.is_visible("Why is it moving?")
  tab.click(if is_dated { "It's a new route" } else { "It corrects a mistake" })
  if is_dated { tab.type("First day of the new route", "2026-11-16") }
  tab.click("Save")

  paste_rows(tab, "2026-10-05,Dunmore Timber,Block 20,35,50,9001")
  tab.click("Add 1 load")
  if is_dated {
    expect shares_in(tab, autumn) == ["$5,370.87", "$21,073.80", "$9,483.66", "$6,742.42", "$0.00"]
    expect balances_in(tab, autumn)[3] == "$5,102.42"
    expect on_sheets(tab, autumn, ".routes tbody tr")[3]
      .starts_with("Block 20 Burnt Spur → North Fork → Kettle Bridge → Mill Road 1 |")
  } else {
    expect shares_in(tab, autumn) == ["$5,755.27", "$21,827.78", "$9,560.03", "$5,527.67", "$0.00"]
  }
}

// What a road has besides its stretches and haulers. None of it has to do with Old Spur.
type Contents = nothing | a_bill | a_load | a_move

fn creek_with(contents: Contents) -> Records {
  all = creek_records()
  bare = Records { ..all, costs: [], loads: [] }
  match contents {
    :nothing => bare
    :a_bill => Records { ..bare, costs: all.costs[..1] }
    :a_load => Records { ..bare, loads: all.loads[..1] }
    :a_move => {
      moves = [Move { stretch: north, date: day("2026-05-01"), parent: none }]
      road = Network.of(all.road.stretches, moves) else panic("that's a road")
      Records { ..bare, road }
    }
  }
}

test "no stretch is moved unasked, but by a drag on a road that has nothing on it" {
  set_time_limit(120s)
  (contents, is_dragged) = (Contents.all[each(0..Contents.all.size)], each(true, false))
  tab = open_book(checked(creek_with(contents)))
  before = saved(tab)
  if is_dragged {
    drag(tab, "Old Spur", "South")
  } else {
    tab.click(css(".outline .name", showing: "Old Spur"))
    tab.click("Edit Old Spur")
    tab.type("Branches from", "South")
    tab.click("Save")
  }

  is_asked = not is_dragged or contents != :nothing
  expect tab.is_visible("Why is it moving?") == is_asked
  if is_asked {
    expect saved(tab) == before
    tab.click("It's a new route")
    tab.type("First day of the new route", "2026-06-01")
    tab.click(if is_dragged { "Move" } else { "Save" })
  }

  // A load that's entered later takes the route of its own date.
  road = json.decode<Records>(saved(tab)).road
  expect ["2026-05-31", "2026-06-01"].map(it => road.on(day(it)).way_from(spur).has(south))
    == [not is_asked, true]
}

test "a drag to another parent is asked about, but not one among the same branches" {
  tab = open_tab("/")
  drag(tab, "Burnt Spur", "South Fork")
  expect tab.is_visible("Why is it moving?")
  tab.click("Cancel")

  tab.hover(css(".outline .name", showing: "Burnt Spur"))
  tab.pointer_down()
  for y in [8.0, 1.0] {
    tab.point_at(css(".outline [role=treeitem]", showing: "Raven Ridge"), 120.0, y)
  }

  tab.pointer_up()
  expect tab.is_visible("Moved Burnt Spur.") and tab.texts(css(".payers strong")) == autumn_shares
  expect tab.texts(css(".outline .name"))[3..5] == ["Burnt Spur", "Raven Ridge to Block 14"]
}

test "a move is asked about if a tab that this one hasn't heard from has added loads" {
  tab = open_book(checked(creek_with(:nothing)))
  tab.store(:unsent, "road-book", json.encode(creek()), is_heard: false)
  if each(true, false) {
    drag(tab, "South", "Old Spur")
  } else {
    tab.click(css(".outline .name", showing: "South"))
    tab.click("Edit South")
    tab.type("Branches from", "Old Spur")
    tab.click("Save")
  }

  expect tab.is_visible("It's a new route")
  expect tab.stored(:unsent, "road-book") == json.encode(creek())
}

test "a form that was left open can't undo another tab's move" {
  first = open_tab("/")
  first.click(css(".outline .name", showing: "Lakeshore"))
  first.click("Edit Lakeshore")
  second = open_tab("/")
  move_by_form(second, "Lakeshore", "South Fork", from: "2026-11-16")
  first.click("Save")
  expect first.has_text(css("dialog"), "This has been changed since you opened it")
  expect second.texts(css(".payers strong")) == rerouted_shares
}

test "a stretch's panel lists its moves by date, and deleting them brings back the old figures" {
  tab = open_tab("/")
  move_by_form(tab, "Lakeshore", "Tamarack Mill", from: "2027-02-01")
  show_period(tab, "Oct–Dec 2026")
  move_by_form(tab, "Lakeshore", "South Fork", from: "2026-11-16")
  expect tab.texts(css(".moves li")) == [
    "At first it branched from Kettle Bridge.",
    "From Nov 16, 2026, it branches from South Fork.",
    "From Feb 1, 2027, it branches from Tamarack Mill.",
  ]

  tab.click("Delete the move of Nov 16, 2026")
  expect tab.texts(css(".payers strong")) == autumn_shares and tab.count(css(".moves li")) == 2
  tab.click("Undo")
  expect tab.texts(css(".payers strong")) == rerouted_shares
}

test "a move can't be deleted if a later one needs it" {
  tab = open_tab("/")
  move_by_form(tab, "Lakeshore", "South Fork", from: "2026-11-16")
  move_by_form(tab, "Kettle Bridge", "Lakeshore", from: "2026-12-01")
  tab.click(css(".outline .name", showing: "Lakeshore"))
  tab.click("Delete the move of Nov 16, 2026")
  expect tab.is_visible("That would cut the stretch off from the mill on Dec 1, 2026.")
  expect tab.count(css(".moves li")) == 2
}
