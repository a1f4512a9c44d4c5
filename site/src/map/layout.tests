import ../example { example_book }
import ../rules/creek { checked, creek, day, spring }
import ../rules/network { Network }
import ../rules/period { Period }
import ../rules/records { Records }
import ../rules/settlement { settle }

fn is_near(a: F64, b: F64) -> Bool { (a - b).abs() < 0.001 }

test "a ribbon is as wide as its hauler's share of all the timber" {
  layout = lay_out(settle(creek(), spring()))
  percents = layout.legs.map(
    leg => leg.ribbons
      .map(it => "{it.hauler}:{(it.width / full_width * 100.0).to_fixed(0)}")
      .join(" ")
  )
  expect percents == ["0:50 1:40 2:10", "0:50 2:10", "1:40", ""]
}

test "each branch's ribbon starts inside the same hauler's ribbon, and together they fill it" {
  layout = lay_out(settle(example_book(), Period.around(day("2026-10-01"), :quarterly)))
  for at, trunk in layout.legs {
    if not trunk.has_branches { continue }
    for whole in trunk.ribbons {
      var edge = whole.far_top
      for branch in layout.legs.filter(leg => leg.parent == at) {
        part = branch.ribbons.first_where(it => it.hauler == whole.hauler) else continue
        expect branch.near == trunk.far and is_near(part.near_top, edge)
        edge += part.width
      }

      expect is_near(edge, whole.far_top + whole.width)
    }
  }
}

test "every site has a row to itself, even on a stretch that carries on" {
  layout = lay_out(settle(example_book(), spring()))
  ends = layout.legs.filter(leg => not leg.has_branches)
  expect ends.filter_map(leg => leg.site())
    == ["Heron Flats", "Block 14", "Loon Lake", "Block 9", "Fern Gully"]
  for at in 1..ends.size { expect ends[at].far.y - ends[at - 1].far.y == row_height }
}

test "a road with no forks runs through the middle of the map" {
  road = Network { stretches: [Stretch { id: StretchId(1), name: "Main" }] }
  layout = lay_out(settle(checked(Records { details: creek().records.details, road }), spring()))
  expect layout.mill.y == layout.height / 2.0 and layout.legs[0].far.y == layout.mill.y
}
