// One stretch in detail: its traffic, and how each of its bills is split.
import icons { Icon }
import locale
import ../forms/editor
import ../parts/colors { Swatch }
import ../parts/installment_note { InstallmentNote }
import ../parts/share_bar { ShareBar }
import ../rules/network { Move }
import ../rules/road { Stretch, StretchId }
import ../rules/settlement { timber_of }
import ../rules/sharing { Split }
import ../state/names { hauler_name, junction_name }
import ../state/showing
import ../store
import ../words { basis, bill_date, dollars, kind_name, load_count, tonnes, why_unshared }

pub view StretchPanel(stretch: Stretch) {
  live loads = showing.settlement.loads_over(stretch.id)
  live splits =
    showing.settlement.splits_on(stretch.id).sorted_by(it => it.installment.cost.date.day_number())
  live traffic = if @loads.is_empty() {
    "No loads crossed it in {showing.period.title()}."
  } else {
    "{load_count(@loads.size)} crossed it, with {tonnes(timber_of(@loads))} of timber."
  }

  <section class="panel stretch" aria-label="Selected stretch">
    <header>
      <h2>{stretch.name}</h2>
      <button
        class="ghost small"
        aria-label="Edit {stretch.name}"
        on.click={editor.open(:stretch(stretch))}
      >
        <Icon name={icons.pencil}/>"Edit"
      </button>
    </header>
    <p class="traffic">{@traffic}</p>
    for it in @splits key it.installment.cost.id { <Bill split={it}/> }
    if @splits.is_empty() {
      <p class="nothing">"It had no costs in this period."</p>
    } else {
      <p class="total">
        <span>"Cost of the stretch"</span>
        <span class="figure">{dollars(showing.settlement.tally_on(stretch.id).cost)}</span>
      </p>
    }
    <button class="add" on.click={editor.add_cost(place: stretch.id)}>
      <Icon name={icons.plus}/>"Add a cost here"
    </button>
    <Moves id={stretch.id}/>
  </section>
}

fn delete_move(move: Move) {
  news = "Deleted the move of {locale.date(move.date)}."
  editor.make_at_once(:remove_move(move.stretch, move.date), store.book, news)
}

// All of a stretch's moves, whichever period is showing.
view Moves(id: StretchId) {
  live moves = store.book.records.road.moves.filter(it => it.stretch == id).sorted_by(it => it.date)

  if @moves.is_empty() { return }

  <div class="moves">
    <h3>"Moves"</h3>
    <ul>
      <li>
        "At first it branched from {junction_name(store.book.records.road.find(id)?.parent)}."
      </li>
      for move in @moves key move.date.day_number() {
        day = locale.date(move.date)
        <li>
          "From {day}, it branches from {junction_name(move.parent)}."
          <button
            class="ghost icon small"
            aria-label="Delete the move of {day}"
            on.click={delete_move(move)}
          >
            <Icon name={icons.trash_2}/>
          </button>
        </li>
      }
    </ul>
  </div>
}

view Bill(split: Split) {
  cost = split.installment.cost

  <article class="bill">
    <h3>
      <button class="link" on.click={editor.edit_cost(cost)}>
        {cost.work}
      </button> <span class="figure">{dollars(split.amount)}</span>
    </h3>
    <p class="facts">
      "{kind_name(cost.kind)} · {bill_date(cost.date, showing.period)}"
      if cost.paid_by is some(payer) { " · paid by {hauler_name(payer)}" }
      <InstallmentNote installment={split.installment}/>
    </p>
    <ShareBar
      charges={split.shares.map(share => share.amount)}
      left_to_owner={split.left_to_owner}
    />
    <ul>
      for position, share in split.shares if share.weight > 0 key share.hauler {
        <li>
          <span>
            <Swatch position={position}/>
            "{hauler_name(share.hauler)} "
            <small>{basis(cost.kind, share.weight, split.total_weight())}</small>
          </span>
          <span class="figure">{dollars(share.amount)}</span>
        </li>
      }
      if split.left_to_owner > 0 {
        <li>
          <span>
            <span class="swatch owner"></span>
            "{store.details.owner} "
            <small>{why_unshared(cost.kind)}</small>
          </span>
          <span class="figure">{dollars(split.left_to_owner)}</span>
        </li>
      }
    </ul>
  </article>
}
