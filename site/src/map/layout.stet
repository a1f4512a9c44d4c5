// Lays the road out from left to right, with a ribbon on each stretch for each hauler's timber.
import ../rules/road { Road, Stretch, StretchId }
import ../rules/settlement { Settlement, timber_of }
import ../rules/records { Load }

pub const mill_x = 100.0
const column_width = 184.0
const row_height = 86.0
const top_margin = 66.0
const site_margin = 136.0

// A leg bends for this far after it leaves its junction, and then runs level under its label.
pub const bend_width = 78.0

// A leg that has a bridge is this much longer, so that the bridge stands clear of its label.
const bridge_width = 84.0

// How wide all of the period's timber is, where it reaches the mill.
pub const full_width = 52.0

pub data Point { x: F64, y: F64 }

// `near_top` and `far_top` are the ribbon's upper edge at the two ends of its leg.
pub data Ribbon { hauler: Size, width: F64, near_top: F64, far_top: F64 }

// A piece of road on the map. A site on a stretch that carries on is drawn at the end of a short
// leg of its own, which `is_landing`.
pub data Leg {
  stretch: Stretch,
  is_landing: Bool,
  has_branches: Bool,
  has_bridge: Bool = false,
  parent: Size?,
  near: Point,
  far: Point,
  widths: List<F64>,
  ribbons: List<Ribbon> = [],
}

pub data Layout { width: F64, height: F64, mill: Point, legs: List<Leg> }

pub fn Leg.width(self) -> F64 { total(@widths) }

// The site at the end of this leg, if there is one.
pub fn Leg.site(self) -> Text? {
  if @has_branches { none } else { @stretch.site }
}

// The middle of the leg's level part.
pub fn Leg.middle(self) -> Point {
  Point { x: (@near.x + bend_width + @far.x) / 2.0, y: @far.y }
}

pub fn Leg.bridge(self) -> Point? {
  if @has_bridge { Point { x: @far.x - 36.0, y: @far.y } } else { none }
}

fn total(widths: [F64]) -> F64 {
  var sum = 0.0
  for width in widths { sum += width }

  sum
}

type Planner {
  settlement: read Settlement,
  road: Road,
  scale: F64,
  legs: List<Leg> = [],
  rows: Int = 0,
}

pub fn lay_out(settlement: Settlement) -> Layout {
  loads = settlement.loads()
  scale = full_width / F64(max(1, timber_of(loads).units))
  var planner = Planner { settlement, road: settlement.road(), scale }
  mill_y = planner.add_branches(none, none, mill_x)

  // The map is at least two rows high, so a road that has only one goes between them.
  drop = if planner.rows == 1 { row_height / 2.0 } else { 0.0 }
  for edit leg in planner.legs { leg.far.y += drop }

  mill = Point { x: mill_x, y: mill_y + drop }
  mill_widths = planner.widths_of(loads)

  var legs = planner.legs, right = mill_x
  join(edit legs, none, mill, mill_widths)
  for at in 0..legs.size {
    right = max(right, legs[at].far.x)
    join(edit legs, at, copy legs[at].far, copy legs[at].widths)
  }

  // A short road gets as much forest round it as a longer one would.
  Layout {
    width: max(right + site_margin, 900.0),
    height: 2.0 * top_margin + F64(max(planner.rows, 2) - 1) * row_height,
    mill,
    legs,
  }
}

fn Planner.widths_of(self, loads: [Load]) -> List<F64> {
  haulers = @settlement.book.records.haulers
  haulers.map(hauler => F64(timber_of(loads, hauler: hauler.id).units) * @scale)
}

fn Planner.next_row(edit self) -> F64 {
  @rows += 1
  top_margin + F64(@rows - 1) * row_height
}

// Adds all that lies beyond a junction, and returns the junction's height on the map, which is
// midway between its first branch and its last.
fn Planner.add_branches(edit self, from: Stretch?, parent: Size?, x: F64) -> F64 {
  branches = @road.branches(from?.id)
  var heights = List<F64>()
  if from is some(stretch) and stretch.site is not none and not branches.is_empty() {
    heights.push(@add_landing(stretch, parent, x))
  }

  for stretch in branches { heights.push(@add_stretch(stretch, parent, x)) }

  if heights.is_empty() { @next_row() } else { (heights[0] + heights[heights.size - 1]) / 2.0 }
}

fn Planner.add_stretch(edit self, stretch: Stretch, parent: Size?, x: F64) -> F64 {
  at = @legs.size
  has_bridge =
    @settlement.book.records.costs.any(it => it.stretch == stretch.id and it.kind is :bridge(_))
  far = Point { x: x + column_width + if has_bridge { bridge_width } else { 0.0 }, y: 0.0 }
  widths = @widths_of(@settlement.loads_over(stretch.id))
  has_branches = not @road.branches(stretch.id).is_empty()
  @legs.push(Leg {
    stretch,
    is_landing: false,
    has_branches,
    has_bridge,
    parent,
    near: far,
    far,
    widths,
  })

  y = @add_branches(stretch, at, far.x)
  @legs[at].far.y = y
  y
}

fn Planner.add_landing(edit self, stretch: Stretch, parent: Size?, x: F64) -> F64 {
  far = Point { x: x + bend_width + 14.0, y: @next_row() }
  widths = @widths_of(@settlement.loads().filter(load => load.start == stretch.id))
  @legs.push(Leg { stretch, is_landing: true, has_branches: false, parent, near: far, far, widths })
  far.y
}

// The upper edges of ribbons that lie side by side, centered on `y`.
fn stack(y: F64, widths: [F64]) -> List<F64> {
  List.filled_by(widths.size, at => y - total(widths) / 2.0 + total(widths[..at]))
}

// Joins a junction's branches to it, so that each hauler's ribbon divides among them.
fn join(edit legs: List<Leg>, parent: Size?, junction: Point, widths: [F64]) {
  var near_tops = stack(junction.y, widths)
  for edit leg in legs {
    if leg.parent != parent { continue }
    leg.near = junction
    far_tops = stack(leg.far.y, leg.widths)
    for hauler, width in copy leg.widths {
      if width == 0.0 { continue }
      leg.ribbons.push(Ribbon {
        hauler,
        width,
        near_top: near_tops[hauler],
        far_top: far_tops[hauler],
      })

      near_tops[hauler] += width
    }
  }
}
