import calls
import time { Date }
import ../rules/records { Amount, Cost, CostId, HaulerId, Kind, Spread, Weight }
import ../rules/road { StretchId }
import ../state/showing
import ../store
import ./editor
import ./form_parts { BilledNotice, Buttons, FormDialog, Name }
import ./questions { confirmed }

table Purpose | label: Str       | rule: Str {
  upkeep      | "Fixed upkeep"   | "Shared equally by the haulers who crossed the stretch in the period."
  wear        | "Wear"           | "Shared by the tonnes of timber that crossed the stretch in the period."
  bridge      | "Bridge upgrade" | "Shared by the period's loads that were too heavy for the old bridge."
}

table purpose_of(kind: Kind) -> Purpose {
  :upkeep    => :upkeep
  :wear      => :wear
  :bridge(_) => :bridge
}

fn kind_of(purpose: Purpose, old_limit: Weight?) -> Kind {
  match purpose {
    :upkeep => :upkeep
    :wear => :wear
    :bridge =>
      :bridge(old_limit else fail calls.invalid("Enter the old limit.", field: "old_limit"))
  }
}

fn spread_of(purpose: Purpose, periods: Spread?) -> Spread {
  if purpose != :bridge { return 1 }
  periods else fail calls.invalid("Enter the number of periods.", field: "periods")
}

// `saved` is none for a new cost, which starts out on the stretch `place`.
pub view CostForm(saved: Cost?, place: StretchId) {
  var id = saved?.id else CostId(store.fresh_id())
  var purpose = purpose_of(saved?.kind else :wear)
  live saved_limit: Weight? = if saved?.kind is some(:bridge(limit)) { limit } else { none }

  fn save(
    work: Name,
    date: Date,
    stretch: StretchId,
    amount: Amount,
    old_limit: Weight?,
    periods: Spread?,
    paid_by: HaulerId?,
    invoice: Text,
  ) {
    kind = kind_of(@purpose, old_limit)
    cost = Cost {
      id: @id,
      date,
      stretch,
      work: work.trim(),
      kind,
      amount,
      paid_by,
      invoice: invoice.trim(),
      spread_over: spread_of(@purpose, periods),
    }

    editor.commit(await confirmed(:put_cost(cost)) else return)

    // The page follows a bill to its date, unless it was opened from an installment that it keeps.
    is_staying =
      saved?.date == date and not showing.period.has(date) and cost.falls_in(showing.period)
    if not is_staying { showing.show_day(date) }
  }

  <FormDialog title={if saved is none { "Add a cost" } else { "Edit the cost" }}>
    <form on.submit={await save(form)}>
      if saved is some(it) {
        <BilledNotice
          number={it.billed_in(store.details.cycle)}
          is_late={it.late_after is not none}
        />
      }
      <label>"Work done" <input name="work" value={saved?.work else ""} autofocus/></label>
      <div class="pair">
        <label>
          "Stretch"
          <select name="stretch" value={place}>
            for stretch in showing.road.stretches {
              <option value="{stretch.id}">{stretch.name}</option>
            }
          </select>
        </label>
        <label>
          "Date" <input name="date" type="date" value={saved?.date else showing.usual_date}/>
        </label>
        <label>"Amount ($)" <input name="amount" inputmode="decimal" value={saved?.amount}/></label>
        <label>
          "Kind of cost"
          <select value={edit @purpose}>
            for choice in Purpose.all { <option value={choice.name}>{choice.label}</option> }
          </select>
        </label>
      </div>
      <p class="hint">{@purpose.rule}</p>
      if @purpose == :bridge {
        <label>
          "Old limit for a loaded truck (t)"
          <input name="old_limit" inputmode="decimal" value={@saved_limit}/>
        </label>
        <label>
          "Periods to spread it over"
          <input name="periods" inputmode="numeric" value={saved?.spread_over else 1}/>
        </label>
        <p class="hint">
          "Each period has an equal installment, starting with the period of its date."
        </p>
      }
      <div class="pair">
        <label>
          "Already paid by"
          <select name="paid_by" value={saved?.paid_by}>
            <option value="">"{store.details.owner} (owner)"</option>
            for hauler in store.haulers { <option value="{hauler.id}">{hauler.name}</option> }
          </select>
        </label>
        <label>"Invoice (optional)" <input name="invoice" value={saved?.invoice else ""}/></label>
      </div>
      <p class="hint">
        "A hauler who paid is credited the whole bill, and still bears their share of it."
      </p>
      <Buttons is_new={saved is none} removal={:remove_cost(@id)} name={saved?.work else ""}/>
    </form>
  </FormDialog>
}
