// How much of the map shows at first.
import page { Rect }
import extra/zoomable/zoom { Zoom }
import ./layout { Layout }

// In pixels for each of the map's units. The whole map shows if its names are then over 8 pixels
// high, and otherwise it's enlarged until they're 12.
const least_scale = 0.6
const easy_scale = 0.85

// An enlarged map starts at its left edge, level with the mill.
pub fn first_zoom(layout: Layout, frame: Rect?) -> Zoom {
  box = frame else return Zoom.new()
  fit = min(box.width / layout.width, box.height / layout.height)
  if fit <= 0.0 or fit >= least_scale { return Zoom.new() }
  half_width = min(0.5, box.width / 2.0 / (easy_scale * layout.width))
  half_height = min(0.5, box.height / 2.0 / (easy_scale * layout.height))
  Zoom.new(
    scale: easy_scale / fit,
    x: half_width,
    y: (layout.mill.y / layout.height).clamp(half_height, 1.0 - half_height),
  )
}
