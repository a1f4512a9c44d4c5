// The first screen: who pays what, the map, the outline of the road, and one stretch in detail.
import icons { Icon }
import ../forms/editor
import ../map/road_map { RoadMap }
import ../parts/heading { Heading }
import ../state/showing
import ../store
import ../words { dollars, load_count }
import ./outline { Outline }
import ./payers { Payers }
import ./stretch_panel { StretchPanel }

pub view RoadScreen() {
  live total = dollars(showing.settlement.whole_tally().cost)
  live loads = load_count(showing.settlement.loads().size)

  <Heading
    title={store.details.title}
    subtitle="{@total} of road work, and {@loads} to {store.details.mill}"
  >
    <button on.click={editor.add_hauler()}><Icon name={icons.truck}/>"Add a hauler"</button>
  </Heading>
  <Payers/>
  if showing.selected is some(stretch) {
    <div class="road">
      <div class="overview">
        <RoadMap
          settlement={showing.settlement}
          selected={stretch.id}
          on.select={showing.select(value)}
        />
        <Outline selected={stretch.id} on.select={showing.select(value)}/>
      </div>
      <StretchPanel stretch={stretch}/>
    </div>
  } else {
    <div class="panel empty">
      <Icon name={icons.signpost}/>
      <h2>"Begin at {store.details.mill}"</h2>
      <p>
        "Add the stretch that leaves the mill, and then the ones that branch from it, out to each cutting site."
      </p>
      <button class="primary" on.click={editor.add_stretch(none)}>"Add the first stretch"</button>
    </div>
  }
}
