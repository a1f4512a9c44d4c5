// The SVG paths that the map is drawn with.
import random
import ./layout { Layout, Leg, Point, Ribbon, bend_width }

fn at(x: F64, y: F64) -> Text { "{x.to_fixed(1)} {y.to_fixed(1)}" }

// A line along a leg, from the junction outward, between two heights.
pub fn line_along(leg: Leg, near_y: F64, far_y: F64) -> Text {
  (x, mid) = (leg.near.x, leg.near.x + bend_width / 2.0)
  "M{at(x, near_y)}C{at(mid, near_y)} {at(mid, far_y)} {at(x + bend_width, far_y)}L{at(leg.far.x, far_y)}"
}

pub fn center_line(leg: Leg) -> Text { line_along(leg, leg.near.y, leg.far.y) }

pub fn ribbon_middle(leg: Leg, ribbon: Ribbon) -> Text {
  line_along(leg, ribbon.near_top + ribbon.width / 2.0, ribbon.far_top + ribbon.width / 2.0)
}

pub fn ribbon_outline(leg: Leg, ribbon: Ribbon) -> Text {
  (x, mid) = (leg.near.x, leg.near.x + bend_width / 2.0)
  (near_y, far_y) = (ribbon.near_top + ribbon.width, ribbon.far_top + ribbon.width)
  back = "L{at(x + bend_width, far_y)}C{at(mid, far_y)} {at(mid, near_y)} {at(x, near_y)}Z"
  "{line_along(leg, ribbon.near_top, ribbon.far_top)}L{at(leg.far.x, far_y)}{back}"
}

pub const tree_shades = 3

// However large the map is, it has no more trees than this.
const most_trees = 1500.0

// Returns a path for each shade of tree. The same road always gets the same forest.
pub fn forest(layout: Layout) -> List<Text> {
  spacing = max(21.0, (layout.width * layout.height / most_trees).sqrt())
  var rng = random.new(7), paths = List.filled(tree_shades, Text(""))
  var y = 8.0
  while y < layout.height + spacing {
    var x = 0.0
    while x < layout.width {
      foot = Point { x: x + rng.float() * spacing, y: y + rng.float() * spacing }
      (size, shade, is_gap) = (4.5 + rng.float() * 3.0, rng.below(tree_shades), rng.below(5) == 0)
      if not is_gap and not is_cleared(layout, foot) { paths[shade].add(tree(foot, size)) }
      x += spacing
    }

    y += spacing
  }

  paths
}

fn tree(foot: Point, size: F64) -> Text {
  (x, y) = (foot.x, foot.y + size)
  lower = "M{at(x - size, y)}L{at(x, y - size * 1.9)}L{at(x + size, y)}Z"
  "{lower}M{at(x - size * 0.75, y - size)}L{at(x, y - size * 2.7)}L{at(x + size * 0.75, y - size)}Z"
}

// Trees keep off the road, its labels, its sites and the mill yard.
fn is_cleared(layout: Layout, point: Point) -> Bool {
  is_in_yard = point.x < layout.mill.x + 20.0 and (point.y - layout.mill.y).abs() < 72.0
  is_in_yard or layout.legs.any(leg => {
    end = leg.far.x + if leg.site() is none { 10.0 } else { 124.0 }
    progress = min(1.0, max(0.0, (point.x - leg.near.x) / bend_width))
    y = leg.near.y + (leg.far.y - leg.near.y) * progress
    leg.near.x - 10.0 < point.x < end and (point.y - y).abs() < leg.width() / 2.0 + 30.0
  })
}
