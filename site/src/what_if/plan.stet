// The scenario that's being tried, and the controls for it. None of this is saved.
import ../parts/colors { Swatch }
import ../rules/records { Amount, HaulerId, Tonnes }
import ../rules/road { StretchId }
import ../rules/what_if { Opening, Scenario }
import ../state/showing
import ../store
import ../words { load_count }

type Count = Int where 1 <= it <= 300
type Payload = Int where 5 <= it <= 100
type Tare = Int where 5 <= it <= 50

var gone: List<HaulerId> = []
var is_opening = false
var wear_follows_traffic = false
var chosen_junction: StretchId? = none
var chosen_hauler: HaulerId? = none
var count: Count = 30
var payload: Payload = 32
var tare: Tare = 17
var spur_upkeep: Amount? = none

live staying = store.haulers.filter(it => not @gone.has(it.id))

// What was chosen may since have been deleted. The junction is then the one that's farthest out,
// and the hauler is a newcomer.
live junction = (showing.road.stretches.first_where(it => @chosen_junction == it.id)
  else showing.road.stretches.max_by(it => showing.road.route(it.id).size))?.id

live hauler = @staying.first_where(it => @chosen_hauler == it.id)?.id

live opening: Opening? = if @is_opening and @junction is some(junction) {
  Opening {
    junction,
    hauler: @hauler,
    count: @count,
    timber: Tonnes.units(100 * @payload),
    gross: Tonnes.units(100 * (@payload + @tare)),
    spur_upkeep: @spur_upkeep,
  }
} else {
  none
}

pub live scenario = Scenario {
  gone: store.haulers.map(it => it.id).filter(id => @gone.has(id)),
  opening: @opening,
  wear_follows_traffic: @wear_follows_traffic,
}

pub live is_blank = @scenario.gone.is_empty() and @opening is none

fn set_gone(id: HaulerId, is_gone: Bool) {
  @gone.retain(it => it != id)
  if is_gone { @gone.push(id) }
}

pub fn clear() {
  (@gone, @is_opening, @wear_follows_traffic) = ([], false, false)
}

pub view Controls() {
  <section class="panel controls" aria-label="Scenario">
    <div class="group">
      <h2>"A hauler leaves"</h2>
      for position, it in store.haulers {
        <label>
          <input type="checkbox" checked={@gone.has(it.id)} on.change={set_gone(it.id, checked)}/>
          <span><Swatch position={position}/>"Without {it.name}"</span>
        </label>
      }
    </div>
    <div class="group">
      <h2>"A site opens"</h2>
      <label>
        <input type="checkbox" role="switch" checked={edit @is_opening}/> "Open a new cutting site"
      </label>
      if @is_opening { <OpeningFields/> }
    </div>
    <div class="group">
      <label>
        <input type="checkbox" role="switch" checked={edit @wear_follows_traffic}/>
        "Wear bills follow the tonnage"
      </label>
      <p class="hint">
        if @wear_follows_traffic {
          "Each wear bill grows or shrinks with the timber on its stretch."
        } else {
          "Every bill stays as it was, and only its split changes."
        }
      </p>
    </div>
  </section>
}

view OpeningFields() {
  <div class="pair">
    <label>
      "On a spur beyond"
      <select value={@junction} on.change={@chosen_junction = value}>
        for it in showing.road.stretches { <option value="{it.id}">{it.name}</option> }
      </select>
    </label>
    <label>
      "Hauled by"
      <select value={@hauler} on.change={@chosen_hauler = value}>
        <option value="">"A newcomer"</option>
        for it in @staying { <option value="{it.id}">{it.name}</option> }
      </select>
    </label>
  </div>
  <label>
    <span class="reading">"Loads in the period" <b>{load_count(@count)}</b></span>
    <input type="range" aria-label="Loads in the period" min="1" max="300" value={edit @count}/>
  </label>
  <label>
    <span class="reading">"Timber on each" <b>"{@payload} t"</b></span>
    <input type="range" aria-label="Timber on each" min="5" max="100" value={edit @payload}/>
  </label>
  <label>
    <span class="reading">"Empty truck" <b>"{@tare} t, so {@payload + @tare} t loaded"</b></span>
    <input type="range" aria-label="Empty truck" min="5" max="50" value={edit @tare}/>
  </label>
  <label>
    "Upkeep of the new spur ($)"
    <input inputmode="decimal" placeholder="None" value={edit @spur_upkeep}/>
  </label>
}
