// The small pictures on the map. Each is drawn round the point `at`.
import ../words { shortened }
import ./layout { Point }

pub view Mill(at: Point, name: Str) {
  <g transform="translate({at.x - 4.0} {at.y}) scale(1.15)">
    <circle class="smoke" cx="-58" cy="-56" r="5"/>
    <circle class="smoke" cx="-49" cy="-65" r="7"/>
    <path class="building" d="M-72 32V-18h6v-30h10v30l20 -14v14l20 -14v14l20 -14V32z"/>
    <path
      class="windows"
      d="M-62 -4h11v11h-11zM-42 -4h11v11h-11zM-22 -4h11v11h-11zM-43 16h13v16h-13z"
    />
    <text class="mill" x="-36" y="52">{shortened(name, 15)}</text>
  </g>
}

// A pile of logs, which is faded if nothing was hauled from it in the period.
pub view Site(at: Point, name: Str, is_active: Bool) {
  <g class="site" class.idle={not is_active} transform="translate({at.x + 7.0} {at.y})">
    <circle class="landing" cx="8" r="19"/>
    for log, (x, y) in [(-1, 6), (8, 6), (17, 6), (3, -2), (13, -2), (8, -10)] key log {
      <circle class="log" cx={x} cy={y} r="4.2"/>
    }
    <text x="33" y="4.5">{shortened(name, 13)}</text>
  </g>
}

// `span` is the width of the road that crosses it. It stops short of the next row's labels.
pub view Creek(at: Point, span: F64) {
  <path
    class="creek"
    transform="translate({at.x} {at.y}) scale(1 {(span / 2.0 + 32.0) / 62.0})"
    d="M14 -62C-14 -42 -16 -22 -12 0S-6 40 -20 62C8 44 16 22 13 0S2 -40 14 -62z"
  />
}

pub view Bridge(at: Point, span: F64) {
  edge = span / 2.0 + 4.0

  <path
    class="rails"
    transform="translate({at.x} {at.y})"
    d="M-27 {-edge - 4.0}l5 4h44l5 -4M-27 {edge + 4.0}l5 -4h44l5 4"
  />
}
