// A map of the road, where each hauler's timber flows to the mill in their color.
import page { Rect }
import extra/zoomable { Zoomable }
import extra/zoomable/zoom { Zoom }
import ../parts/colors { color_class }
import ../rules/road { StretchId }
import ../rules/routes { moves_after_loads }
import ../rules/settlement { Settlement }
import ../words { dollars, short_date, shortened }
import ./landmarks { Bridge, Creek, Mill, Site }
import ./framing
import ./layout { Leg, lay_out }
import ./shapes

// The outline does all that a click on the map does, so the map is left out of the tab order.
pub view RoadMap(settlement: Settlement, selected: StretchId? = none, on.select: StretchId) {
  live layout = lay_out(settlement)
  live stretches = @layout.legs.filter(leg => not leg.is_landing)
  var frame: Rect? = none
  var zoom = Zoom.new()
  live first_zoom = framing.first_zoom(@layout, @frame)

  task measure {
    await page.watch_rect(".map .frame", box => @frame =
      box.map(it => Rect { ..it, x: 0.0, y: 0.0 }))
  }

  task start_at_the_mill {
    restart on @first_zoom

    @zoom = @first_zoom
  }

  <div class="map" class.selectable={selected is not none}>
    <div class="frame" style.--map-width="{@layout.width}" style.--map-height="{@layout.height}">
      <Zoomable
        label="Map of the road"
        zoom={edit @zoom}
        most={max(8.0, 2.0 * @first_zoom.scale)}
        fills
      >
        <svg
          viewBox="0 0 {@layout.width} {@layout.height}"
          role="img"
          aria-label="The road, and each hauler's timber on it"
        >
          for shade, path in shapes.forest(@layout) key shade {
            <path class="trees shade-{shade}" d={path}/>
          }
          for leg in @stretches key leg.stretch.id {
            if leg.bridge() is some(at) { <Creek at={at} span={leg.width()}/> }
          }
          for leg in @stretches if selected == leg.stretch.id key leg.stretch.id {
            <g class="glow"><Bed leg={leg}/></g>
          }
          for at, leg in @layout.legs key at { <g class="gravel"><Bed leg={leg}/></g> }
          for at, leg in @layout.legs key at { <Traffic leg={leg}/> }
          for leg in @stretches key leg.stretch.id {
            <g
              class="leg"
              role="presentation"
              class.selected={selected == leg.stretch.id}
              on.click={on.select(leg.stretch.id)}
            >
              <path class="target" d={shapes.center_line(leg)} stroke-width={leg.width() + 30.0}/>
              if leg.bridge() is some(at) { <Bridge at={at} span={leg.width()}/> }
              <Label leg={leg} cost={dollars(settlement.tally_on(leg.stretch.id).cost)}/>
            </g>
          }
          for at, leg in @layout.legs key at {
            if leg.site() is some(name) {
              <Site at={leg.far} name={name} is_active={not leg.ribbons.is_empty()}/>
            }
          }
          <Mill at={@layout.mill} name={settlement.book.records.details.mill}/>
        </svg>
      </Zoomable>
    </div>
    <p class="caption">
      "Each ribbon is one hauler's timber, and the wider it is, the more they hauled."
      <span class="narrow-only">" Drag or pinch the map to look around."</span>
      if selected is not none { " Choose a stretch to see how its bills are split." }
      <MovesNote settlement={settlement}/>
    </p>
  </div>
}

const most_moves_named = 2

// Says why a ribbon stops short.
view MovesNote(settlement: Settlement) {
  live moves = moves_after_loads(settlement)

  if @moves.is_empty() { return }

  road = settlement.road()
  named = @moves.map(it => "{road.find(it.stretch)?.name else ""} moved on {short_date(it.date)}")
  news = if named.size <= most_moves_named {
    named.join(", and ")
  } else {
    "{named[0]}, and {named.size - 1} more moves followed"
  }

  <span class="moved">
    "{news}. The map has the road as on {short_date(settlement.period.last_day())}, so a ribbon may stop short where earlier loads went the old way."
  </span>
}

// The road's surface is the outline of its ribbons, or a narrow track if it has none.
view Bed(leg: Leg) {
  if leg.ribbons.is_empty() { <path class="track" d={shapes.center_line(leg)}/> }
  for ribbon in leg.ribbons key ribbon.hauler { <path d={shapes.ribbon_outline(leg, ribbon)}/> }
}

view Traffic(leg: Leg) {
  for ribbon in leg.ribbons key ribbon.hauler {
    <path class="ribbon {color_class(ribbon.hauler)}" d={shapes.ribbon_outline(leg, ribbon)}/>
    if ribbon.width > 4.0 {
      <path class="trucks" d={shapes.ribbon_middle(leg, ribbon)}/>
    }
  }
}

// Beside a bridge the words end short of its rails, however long they are.
view Label(leg: Leg, cost: Str) {
  x = if leg.bridge() is some(bridge) { bridge.x - 35.0 } else { leg.middle().x }
  edge = leg.width() / 2.0

  <g class.beside-bridge={leg.has_bridge}>
    <text class="name" x={x} y={leg.far.y - edge - 12.0}>{shortened(leg.stretch.name, 16)}</text>
    <text class="cost" x={x} y={leg.far.y + edge + 21.0}>{cost}</text>
  </g>
}
