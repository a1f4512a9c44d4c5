// Each hauler has a color, which goes by their place in the book. style.css has the colors.
import ../store

const color_count = 8

pub fn color_class(position: Size) -> HtmlName { "hauler-{position % color_count}" }

pub view Swatch(position: Size) {
  <span class="swatch {color_class(position)}" aria-hidden="true"></span>
}

// The key to the colors, for a screen that doesn't name the haulers beside them.
pub view Legend() {
  <ul class="legend" aria-label="Colors">
    for position, hauler in store.haulers { <li><Swatch position={position}/>{hauler.name}</li> }
    <li><span class="swatch owner"></span>"Left to the owner"</li>
  </ul>
}
