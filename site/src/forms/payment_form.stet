import time { Date }
import ../rules/records { Amount, Direction, HaulerId, Payment, PaymentId }
import ../state/calendar
import ../state/showing
import ../store
import ./editor
import ./form_parts { BilledNotice, Buttons, FormDialog }
import ./questions { confirmed }

// `saved` is none for a new payment, which starts out as `payer`'s.
pub view PaymentForm(saved: Payment?, payer: HaulerId) {
  var id = saved?.id else PaymentId(store.fresh_id())

  // This stays put at midnight, which would otherwise wipe out a date that's been typed.
  var first_date = saved?.date else calendar.today

  fn save(hauler: HaulerId, direction: Direction, date: Date, amount: Amount, reference: Text) {
    payment = Payment { id: @id, date, hauler, direction, amount, reference: reference.trim() }
    editor.commit(await confirmed(:put_payment(payment, calendar.local_date())) else return)
    showing.show_account(hauler)
  }

  <FormDialog
    title={if saved is some(it) { "Edit the {it.direction.name}" } else { "Record a payment" }}
  >
    <form on.submit={await save(form)}>
      if saved is some(it) {
        <BilledNotice
          number={it.billed_in(store.details.cycle)}
          is_late={it.late_after is not none}
        />
      }
      <div class="pair">
        <label>
          "Hauler"
          <select name="hauler" value={payer}>
            for hauler in store.haulers { <option value="{hauler.id}">{hauler.name}</option> }
          </select>
        </label>
        <label>
          "Direction"
          <select name="direction" value={saved?.direction else Direction.payment}>
            <option value="payment">"Payment from them"</option>
            <option value="refund">"Refund to them"</option>
          </select>
        </label>
        <label>"Date" <input name="date" type="date" value={@first_date}/></label>
        <label>
          "Amount ($)" <input name="amount" inputmode="decimal" value={saved?.amount} autofocus/>
        </label>
      </div>
      <label>
        "Reference (optional)" <input name="reference" value={saved?.reference else ""}/>
      </label>
      <Buttons
        is_new={saved is none}
        removal={:remove_payment(@id)}
        name="the {saved?.direction.name else ""}"
      />
    </form>
  </FormDialog>
}
