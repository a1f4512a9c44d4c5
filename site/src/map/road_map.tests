import test_tabs { BrowserTab, css, open_tab, wait }
import ../helpers { open_book }
import ../rules/book { Book }
import ../rules/creek { checked, cost, creek_records, trunk }
import ../rules/network { Network }
import ../rules/records { Records }
import ../rules/road { Stretch }

with test_tabs

// The creek, with spurs that bring it to 40 stretches.
fn forty_stretches() -> Book {
  records = creek_records()
  spurs = List.filled_by(36, at => Stretch {
    id: StretchId(10 + at),
    name: "Spur {at}",
    parent: if at % 3 == 0 { trunk } else { StretchId(10 + at - at % 3) },
    site: if at % 3 == 0 { none } else { "Block {at}" },
  })

  checked(Records { ..records, road: Network { stretches: records.road.stretches + spurs } })
}

fn open_road(is_large: Bool, address: Str = "/") -> BrowserTab {
  if is_large { open_book(forty_stretches(), address: address) } else { open_tab(address) }
}

test "the map fits the window's height, and its labels can be read" {
  set_time_limit(120s)
  tab = open_road(each(false, true), address: each("/", "/?screen=what_if"))
  for (width, height) in [(1280, 800), (360, 740), (740, 360)] {
    tab.resize(width, height)
    wait(1s)
    map = tab.bounding_box(css(".map"))
    expect map.height < F64(height) - 50.0 and not tab.overflows_horizontally(css("html"))
    expect tab.bounding_boxes(css(".leg text")).all(label => label.height >= 11.0)
    expect tab.bounding_box(css(".map .building")).overlaps(tab.bounding_box(css(".map .frame")))
  }
}

fn shows_every_name(tab: BrowserTab) -> Bool {
  frame = tab.bounding_box(css(".map .frame"))
  tab.bounding_boxes(css(".leg .name")).all(label => label.overlaps(frame))
}

test "a map that starts enlarged can be shown whole" {
  tab = open_road(true)
  expect not shows_every_name(tab)
  tab.press_in("Map of the road", "0")
  wait(1s)
  expect shows_every_name(tab)
}

// Every stretch has a bridge, a long name and a large bill.
fn all_bridges() -> Book {
  var records = creek_records()
  for at, stretch in copy records.road.stretches {
    records.costs.push(cost(10 + at, "2026-04-01", stretch.id, "Deck", :bridge(40), 12_345_678))
  }

  stretches = records.road.stretches.map(it => Stretch { ..it, name: "HAMMOND MEADOW {it.id}" })
  checked(Records { ..records, road: Network { stretches } })
}

test "no label is on a bridge's rails or its river" {
  tab = if each(true, false) { open_book(all_bridges()) } else { open_tab("/") }
  parts = tab.bounding_boxes(css(".rails, .creek"))
  expect parts.size >= 2
  for label in tab.bounding_boxes(css(".map text")) {
    expect not parts.any(part => part.overlaps(label))
  }
}
