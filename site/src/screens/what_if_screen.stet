// Tries the period again with a hauler gone or a site opened, without touching the book.
import icons { Icon }
import ../map/road_map { RoadMap }
import ../parts/heading { Heading }
import ../rules/comparison { compare }
import ../rules/what_if { imagine }
import ../state/showing
import ../what_if/plan { Controls }
import ../what_if/shifts { Shifts }
import ../words { dollars }

pub view WhatIfScreen() {
  <Heading
    title="What if"
    subtitle="Try the period another way. Nothing here changes your records."
  >
    <button disabled={plan.is_blank} on.click={plan.clear()}>
      <Icon name={icons.rotate_ccw}/>"Reset"
    </button>
  </Heading>
  if showing.road.stretches.is_empty() {
    <p class="panel empty">"There's no road to try yet. Add its stretches under Road."</p>
  } else {
    <div class="what-if"><Controls/><Outcome/></div>
  }
}

view Outcome() {
  live imagined = imagine(showing.settlement, plan.scenario)
  live shifts = compare(showing.settlement, @imagined)
  live before = @shifts.sum(it => it.before)
  live after = @shifts.sum(it => it.after)

  <div class="outcome">
    <section class="panel">
      <header>
        <h2>
          if plan.is_blank { "Everyone's share today" } else { "Everyone's share would be" }
        </h2>
        <p class="muted summary" role="status">
          if plan.is_blank {
            "Take a hauler away or open a site to see it change."
          } else if @before == @after {
            "The road would still cost {dollars(@after)}."
          } else {
            "The road would cost {dollars(@after)}, in place of {dollars(@before)}."
          }
        </p>
      </header>
      <Shifts shifts={@shifts} haulers={@imagined.book.records.haulers}/>
      <p class="hint">
        "These are shares of the cost, before credit for repairs that a hauler paid for."
      </p>
    </section>
    <RoadMap settlement={@imagined}/>
  </div>
}
