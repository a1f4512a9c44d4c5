// A card for each hauler and for the owner, with what the period costs them.
import icons { Icon }
import ../forms/editor
import ../parts/colors { color_class }
import ../rules/settlement { timber_of }
import ../state/showing
import ../store
import ../words { dollars, load_count, tonnes }

pub view Payers() {
  live tally = showing.settlement.whole_tally()
  live loads = showing.settlement.loads()

  <ul class="payers" aria-label="Who pays">
    for position, hauler in store.haulers {
      count = @loads.count(load => load.hauler == hauler.id)
      <li class={color_class(position)}>
        <h2>{hauler.name}</h2>
        <button
          class="ghost icon small"
          aria-label="Edit {hauler.name}"
          on.click={editor.open(:hauler(hauler))}
        >
          <Icon name={icons.pencil}/>
        </button>
        <p>
          <strong>{dollars(@tally.charges.get(position) else 0)}</strong> <small>" share"</small>
        </p>
        <small>"{load_count(count)} · {tonnes(timber_of(@loads, hauler: hauler.id))}"</small>
      </li>
    }
    <li class="owner">
      <h2>{store.details.owner}</h2>
      <strong>{dollars(@tally.left_to_owner)}</strong>
      <small>"Left to the owner"</small>
    </li>
  </ul>
}
