// Marks an entry that's dated in a closed period as late, without which it would be refused.
import time { Date }
import ./changes { Change }
import ./period { Period }
import ./records { Cost, Load, Payment, Records, billing_number }

fn mark_for(records: Records, date: Date) -> Date? {
  spec cycle = records.details.cycle
  claim (result is none) == not records.is_closed(date)

  // The earliest open period carries a late entry, and any other is billed in its own.
  claim billing_number(date, result, cycle)
    == max(Period.around(date, cycle).number, records.first_open())

  if records.is_closed(date) { records.closed_through } else { none }
}

pub fn marked(records: Records, change: Change) -> Change {
  match change {
    :put_cost(it) => :put_cost(Cost { ..it, late_after: mark_for(records, it.date) })
    :put_loads(loads) =>
      :put_loads(loads.map(it => Load { ..it, late_after: mark_for(records, it.date) }))
    :put_payment(it, today) =>
      :put_payment(Payment { ..it, late_after: mark_for(records, it.date) }, today)
    else => change
  }
}

// The period of each entry that a change adds to a closed period, or redates into one. Those are
// what the person is asked about.
pub fn late_arrivals(records: Records, change: Change) -> List<Period> {
  match change {
    :put_cost(cost) =>
      arrival(records, cost.date, records.costs.first_where(it => it.id == cost.id)?.date)
    :put_loads(loads) => {
      ids = Set.of(loads.map(it => it.id))
      saved = Map.of(records.loads.filter(it => ids.has(it.id)), it => (it.id, it.date))
      loads.flat_map(load => arrival(records, load.date, saved.get(load.id)))
    }
    :put_payment(payment, _) =>
      arrival(records, payment.date, records.payments.first_where(it => it.id == payment.id)?.date)
    else => []
  }
}

fn arrival(records: Records, date: Date, saved_date: Date?) -> List<Period> {
  period = Period.around(date, records.details.cycle)
  was_there = saved_date is some(saved) and period.has(saved)
  if records.is_closed(date) and not was_there { [period] } else { [] }
}
