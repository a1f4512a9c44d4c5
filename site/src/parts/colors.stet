// Each hauler has a color, which goes by their place in the book. style.css has the colors.
const color_count = 8

pub fn color_class(position: Size) -> HtmlName { "hauler-{position % color_count}" }

pub view Swatch(position: Size) {
  <span class="swatch {color_class(position)}" aria-hidden="true"></span>
}
