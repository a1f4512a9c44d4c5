// Follows one load from its site to the mill, with what it paid on each stretch.
import locale
import widgets/dialog
import ../parts/installment_note { InstallmentNote }
import ../rules/statement { Statement }
import ../rules/trips { Trip }
import ../state/names { site_name }
import ../store
import ../words { dollars, tonnes }

pub view Journey(statement: Statement, trip: Trip, on.close) {
  load = trip.load
  title = if load.ticket.is_empty() { "A load's way to the mill" } else { "Ticket {load.ticket}" }

  <dialog.Dialog class="form-dialog" aria-label={title} on.close={on.close()}>
    <h2>{title}</h2>
    <p class="muted">
      "{locale.date(load.date)} · {tonnes(load.timber)} of timber · {tonnes(load.gross)} with the truck"
    </p>
    <ol class="journey">
      <li class="stop"><strong>{site_name(load.start)}</strong></li>
      for stretch in store.book.records.road.on(load.date).route(load.start) {
        <li>
          <p>
            <span>{stretch.name}</span>
            <span class="figure">
              {dollars(trip.total_for(statement, cost => cost.stretch == stretch.id))}
            </span>
          </p>
          for at, charge in statement.charges
              if charge.installment.cost.stretch == stretch.id and trip.parts[at] > 0
              key charge.installment.cost.id {
            <p class="part">
              <span>
                {charge.installment.cost.work}<InstallmentNote installment={charge.installment}/>
              </span>
              <span class="figure">{dollars(trip.parts[at])}</span>
            </p>
          }
        </li>
      }
      <li class="stop">
        <p>
          <strong>{store.details.mill}</strong><strong class="figure">{dollars(trip.total)}</strong>
        </p>
      </li>
    </ol>
    <div class="row"><button class="end" on.click={on.close()}>"Close"</button></div>
  </dialog.Dialog>
}
