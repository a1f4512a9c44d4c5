import test_tabs { BrowserTab, css, open_tab, wait }
import ../helpers { move_by_form, open_book }
import ../rules/book { Book }
import ../rules/changes { changed }
import ../rules/creek { checked, cost, creek, creek_records, day, north, south, spur, trunk }
import ../rules/network { Network }
import ../rules/records { Records }
import ../rules/road { Stretch }

with test_tabs

// The creek, with spurs that bring it to 40 stretches.
fn forty_stretches() -> Book {
  records = creek_records()
  spurs = List.filled_by(36, at => Stretch {
    id: StretchId(10 + at),
    name: "Spur {at}",
    parent: if at % 3 == 0 { trunk } else { StretchId(10 + at - at % 3) },
    site: if at % 3 == 0 { none } else { "Block {at}" },
  })

  checked(Records { ..records, road: Network { stretches: records.road.stretches + spurs } })
}

fn open_road(is_large: Bool, address: Str = "/") -> BrowserTab {
  if is_large { open_book(forty_stretches(), address: address) } else { open_tab(address) }
}

test "the map fits the window's height, and its labels can be read" {
  set_time_limit(120s)
  tab = open_road(each(false, true), address: each("/", "/?screen=what_if"))
  for (width, height) in [(1280, 800), (360, 740), (740, 360)] {
    tab.resize(width, height)
    wait(1s)
    map = tab.bounding_box(css(".map"))
    expect map.height < F64(height) - 50.0 and not tab.overflows_horizontally(css("html"))
    expect tab.bounding_boxes(css(".leg text")).all(label => label.height >= 11.0)
    expect tab.bounding_box(css(".map .building")).overlaps(tab.bounding_box(css(".map .frame")))
  }
}

fn shows_every_name(tab: BrowserTab) -> Bool {
  frame = tab.bounding_box(css(".map .frame"))
  tab.bounding_boxes(css(".leg .name")).all(label => label.overlaps(frame))
}

test "a map that starts enlarged can be shown whole" {
  tab = open_road(true)
  expect not shows_every_name(tab)
  tab.press_in("Map of the road", "0")
  wait(1s)
  expect shows_every_name(tab)
}

// Every stretch has a bridge, a long name and a large bill.
fn all_bridges() -> Book {
  var records = creek_records()
  for at, stretch in copy records.road.stretches {
    records.costs.push(cost(10 + at, "2026-04-01", stretch.id, "Deck", :bridge(40), 12_345_678))
  }

  stretches = records.road.stretches.map(it => Stretch { ..it, name: "HAMMOND MEADOW {it.id}" })
  checked(Records { ..records, road: Network { stretches } })
}

test "no label is on a bridge's rails or its river" {
  tab = if each(true, false) { open_book(all_bridges()) } else { open_tab("/") }
  parts = tab.bounding_boxes(css(".rails, .creek"))
  expect parts.size >= 2
  for label in tab.bounding_boxes(css(".map text")) {
    expect not parts.any(part => part.overlaps(label))
  }
}

test "a ribbon that stops short is explained, in the period of the move and no other" {
  tab = open_tab("/")
  move_by_form(tab, "Lakeshore", "South Fork", from: "2026-11-16")
  note = "Lakeshore moved on Nov 16. The map has the road as on Dec 31, so a ribbon may stop short where earlier loads went the old way."
  expect tab.texts(css(".moved")) == [note]
  tab.click("What if")
  expect tab.texts(css(".moved")) == [note]
  tab.click("Earlier period")
  expect tab.count(css(".map")) == 1 and tab.count(css(".moved")) == 0
}

test "a move needs no explaining unless one of the period's loads went the old way" {
  (date, count) = each(("2026-04-15", 0), ("2026-04-16", 1))
  tab = open_book(changed(creek(), :move_stretch(south, spur, none, day(date))))
  expect tab.count(css(".moved")) == count
}

test "many moves are counted, and not all named" {
  var book = creek()
  for (stretch, parent, date) in [
    (north, spur, "2026-06-01"),
    (south, spur, "2026-05-01"),
    (north, south, "2026-06-10"),
  ] {
    book = changed(book, :move_stretch(stretch, parent, none, day(date)))
  }

  expect open_book(book).has_text(css(".moved"), "South moved on May 1, and 2 more moves followed.")
}
