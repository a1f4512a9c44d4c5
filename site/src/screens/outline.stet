// The stretches, nested outward from the mill, each with its cost and how that's divided.
import extra/tree_view
import extra/viewers/trees
import ../parts/share_bar { ShareBar }
import ../rules/road { Stretch, StretchId }
import ../store
import ../words { dollars }

fn item_for(stretch: Stretch) -> trees.Item {
  trees.Item {
    id: "{stretch.id}",
    label: stretch.name,
    detail: stretch.site else "",
    starts_open: true,
  }
}

fn stretch_id(item_id: Str) -> StretchId {
  StretchId(item_id.to_int() else panic("an item's id is its stretch's"))
}

pub view Outline(selected: StretchId, on.select: StretchId) {
  // The tree scrolls the page to its own selection, which would take the map out of sight. So it's
  // only told of a stretch that was picked here.
  var picked: StretchId? = none

  live content =
    trees.from_records(store.road.stretches, it => item_for(it), it => it.parent.map(id => "{id}"))
  live tree = tree_view.tree(
    @content,
    selected: if @picked == selected { "{selected}" } else { none },
    selects_branches: true,
    on.select: pick(stretch_id(value)),
  )

  fn pick(id: StretchId) {
    @picked = id
    on.select(id)
  }

  <section class="panel outline">
    <header><h2>"Outward from {store.details.mill}"</h2></header>
    <tree_view.Rows tree={@tree} label="Stretches">
      view row(it) {
        <tree_view.TreeRow tree={@tree} row={it}>
          <Line row={it} is_selected={stretch_id(it.id) == selected}/>
        </tree_view.TreeRow>
      }
    </tree_view.Rows>
  </section>
}

view Line(row: tree_view.Row, is_selected: Bool) {
  live tally = store.settlement.tally_on(stretch_id(row.id))

  <span class="line" class.selected={is_selected}>
    <span class="name">
      {row.label} if not row.detail.is_empty() { <small>" to {row.detail}"</small> }
    </span>
    <ShareBar charges={@tally.charges} left_to_owner={@tally.left_to_owner}/>
    <span class="figure">{dollars(@tally.cost)}</span>
  </span>
}
