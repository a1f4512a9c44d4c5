// The part of a statement that has every route that the hauler's loads took.
import ../rules/records { HaulerId }
import ../rules/routes { Run, runs_of }
import ../state/names { site_name, stretch_name }
import ../state/showing
import ../store
import ../words { short_date }

fn dates_of(run: Run) -> Text {
  if run.first == run.last { return short_date(run.first) }
  "{short_date(run.first)} to {short_date(run.last)}"
}

pub view RoutesTable(hauler: HaulerId) {
  live runs = runs_of(showing.settlement, hauler).sorted_by(run => site_name(run.start))

  if @runs.is_empty() { return }

  <h3>"The routes that your loads took"</h3>
  <table class="routes">
    <thead>
      <tr>
        <th>"From"</th><th>"Route to {store.details.mill}"</th><th class="figure">"Loads"</th>
      </tr>
    </thead>
    <tbody>
      for at, run in @runs key at {
        <tr>
          <td>
            "{site_name(run.start)} "
            if @runs.count(other => other.start == run.start) > 1 { <small>{dates_of(run)}</small> }
          </td>
          <td>{run.route.map(id => stretch_name(id)).join(" → ")}</td>
          <td class="figure">{run.count}</td>
        </tr>
      }
    </tbody>
  </table>
}
