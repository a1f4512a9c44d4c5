// The first screen: who pays what, the map, the outline of the road, and one stretch in detail.
import ../parts/heading { Heading }
import ../store
import ../words { dollars, load_count }
import ./payers { Payers }

pub view RoadScreen() {
  live total = dollars(store.settlement.whole_tally().cost)
  live loads = load_count(store.settlement.loads().size)

  <Heading
    title={store.details.title}
    subtitle="{@total} of road work, and {@loads} to {store.details.mill}"
  />
  <Payers/>
}
