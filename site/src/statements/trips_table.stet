// The last part of a statement, which has each of the hauler's loads and what it cost.
import ../rules/records { Kind, LoadId }
import ../rules/settlement { timber_of }
import ../rules/statement { Statement }
import ../rules/trips { Trip, trips }
import ../state/names { site_name }
import ../state/showing
import ../words { dollars, load_name, scale_weight, short_date }
import ./journey { Journey }

pub view TripsTable(statement: Statement) {
  var followed: LoadId? = none
  live all = trips(showing.settlement, statement).sorted_by(trip => trip.load.date.day_number())

  if @all.is_empty() { return }

  <h3>"What each load cost"</h3>
  <p class="hint no-print">"Choose a date to follow that load to the mill."</p>
  <table class="trips">
    <thead>
      <tr>
        <th>"Date"</th>
        <th class="optional">"Ticket"</th>
        <th>"From"</th>
        <th class="figure">"Timber"</th>
        for heading in ["Truck", "Upkeep", "Wear", "Bridge"] {
          <th class="figure optional">{heading}</th>
        }
        <th class="figure">"Cost"</th>
      </tr>
    </thead>
    <tbody>
      for trip in @all key trip.load.id {
        load = trip.load
        <tr>
          <td>
            <button
              class="link"
              aria-label="Follow load {load_name(load.ticket, load.date, load.timber)}"
              on.click={@followed = load.id}
            >
              {short_date(load.date)}
            </button>
          </td>
          <td class="optional">{load.ticket}</td>
          <td>{site_name(load.start)}</td>
          <td class="figure">{scale_weight(load.timber)}</td>
          <td class="figure optional">{scale_weight(load.gross)}</td>
          <Amounts statement={statement} trips={[trip]}/>
        </tr>
      }
    </tbody>
    <tfoot>
      <tr>
        <th>"All"</th>
        <td class="optional"></td>
        <td></td>
        <td class="figure">{scale_weight(timber_of(@all.map(trip => trip.load)))}</td>
        <td class="optional"></td>
        <Amounts statement={statement} trips={@all}/>
      </tr>
    </tfoot>
  </table>
  if @all.first_where(trip => @followed == trip.load.id) is some(trip) {
    <Journey statement={statement} trip={trip} on.close={@followed = none}/>
  }
}

// The cells for what some loads cost: in upkeep, in wear, in bridge upgrades and in all.
view Amounts(statement: Statement, trips: [Trip]) {
  upkeep = trips.sum(trip => trip.total_for(statement, cost => cost.kind is :upkeep))
  wear = trips.sum(trip => trip.total_for(statement, cost => cost.kind is :wear))
  bridge = trips.sum(trip => trip.total_for(statement, cost => cost.kind is :bridge(_)))

  for at, amount in [upkeep, wear, bridge] key at {
    <td class="figure optional">
      {if amount == 0 { "–" } else { dollars(amount) }}
    </td>
  }
  <td class="figure">{dollars(trips.sum(trip => trip.total))}</td>
}
