// A bar that shows how a cost is divided. The figures are always given in words nearby.
import ../rules/records { Money }
import ./colors { color_class }

pub view ShareBar(charges: [Money], left_to_owner: Money) {
  <span class="share-bar" aria-hidden="true">
    for position, charge in charges if charge > 0 key position {
      <span class={color_class(position)} style.flex-grow="{charge.units}"></span>
    }
    if left_to_owner > 0 {
      <span class="owner" style.flex-grow="{left_to_owner.units}"></span>
    }
  </span>
}
