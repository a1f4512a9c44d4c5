// The stretches, nested outward from the mill, each with its cost and how that's divided.
import icons { Icon }
import extra/tree_view
import extra/tree_view/movable
import extra/viewers/trees
import ../forms/editor
import ../forms/move_form { shown_since }
import ../parts/share_bar { ShareBar }
import ../rules/changes { Change }
import ../rules/road { Stretch, StretchId }
import ../state/names { stretch_name }
import ../state/saving
import ../state/showing
import ../store
import ../words { dollars }

fn item_for(stretch: Stretch) -> trees.Item {
  trees.Item {
    id: "{stretch.id}",
    label: stretch.name,
    detail: stretch.site else "",
    starts_open: true,
  }
}

fn stretch_id(item_id: Str) -> StretchId {
  StretchId(item_id.to_int() else panic("an item's id is its stretch's"))
}

// A road with no bills, loads or moves is still being laid out, so a drag needs no question.
fn is_in_use() -> Bool {
  records = store.book.records
  not (records.costs.is_empty() and records.loads.is_empty() and records.road.moves.is_empty())
}

fn move_stretch(move: movable.Move) {
  id = stretch_id(move.id)
  (parent, before) = (move.parent.map(it => stretch_id(it)), move.before.map(it => stretch_id(it)))
  change = Change.move_stretch(id, parent, before, shown_since(id))
  (seen, has_new_parent) = (copy store.book, showing.road.find(id)?.parent != parent)
  saving.catch_up()
  if has_new_parent and is_in_use() { return editor.open(:move(id, parent, before)) }
  editor.make_at_once(change, seen, "Moved {stretch_name(id)}.")
}

pub view Outline(selected: StretchId, on.select: StretchId) {
  // The tree scrolls the page to its own selection, which would take the map out of sight. So it's
  // only told of a stretch that was picked here.
  var picked: StretchId? = none

  live content = trees.from_records(
    showing.road.stretches,
    it => item_for(it),
    it => it.parent.map(id => "{id}"),
  )
  live tree = tree_view.tree(
    @content,
    selected: if @picked == selected { "{selected}" } else { none },
    selects_branches: true,
    on.select: pick(stretch_id(value)),
  )

  fn pick(id: StretchId) {
    @picked = id
    on.select(id)
  }

  <section class="panel outline">
    <header>
      <h2>"Outward from {store.details.mill}"</h2>
      <button class="small" on.click={editor.add_stretch(selected)}>
        <Icon name={icons.plus}/>"Add a stretch"
      </button>
    </header>
    <movable.Movable tree={@tree} label="Stretches" into_leaves on.move={move_stretch(value)}>
      view text(row) {
        <Line row={row} is_selected={stretch_id(row.id) == selected}/>
      }
    </movable.Movable>
    <p class="hint">"Drag a stretch onto another to make it a branch of that one."</p>
  </section>
}

view Line(row: tree_view.Row, is_selected: Bool) {
  live tally = showing.settlement.tally_on(stretch_id(row.id))

  <span class="line" class.selected={is_selected}>
    <span class="name">
      {row.label} if not row.detail.is_empty() { <small>" to {row.detail}"</small> }
    </span>
    <ShareBar charges={@tally.charges} left_to_owner={@tally.left_to_owner}/>
    <span class="figure">{dollars(@tally.cost)}</span>
  </span>
}
