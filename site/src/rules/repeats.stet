// Finds entries that repeat others. Bills and tickets are each compared in two ways.
//
// The `in_book` way goes by a number's spelling, and every book has to pass it. It can't be made
// stricter, since a saved book that failed it could no longer be read. The `on_entry` way also sees
// through other spellings, and is only for what's being added or edited.
import unicode
import ./book { Problem }
import ./records { Cost, Load, LoadId, Payment }

// Whether two entries look like one bill: the same amount on the same stretch, with the same
// invoice number, or on the same day if either has no number.
pub fn is_same_bill_in_book(a: Cost, b: Cost) -> Bool {
  // A second copy of an entry is never missed, whoever is said to have paid and for what work.
  claim if a.stretch == b.stretch
      and a.amount == b.amount
      and a.date == b.date
      and a.invoice == b.invoice {
    result
  }

  if a.stretch != b.stretch or a.amount != b.amount { return false }
  if a.invoice.is_blank() or b.invoice.is_blank() { return a.date == b.date }
  unicode.name_key(a.invoice) == unicode.name_key(b.invoice)
}

// What tells one scale ticket from another. It has the year, since a mill may start its numbers
// again each January.
pub fn ticket_key_in_book(load: Load) -> Text? {
  if load.ticket.is_blank() { none } else { "{load.date.year} {unicode.name_key(load.ticket)}" }
}

// What's left of an invoice's or a ticket's number without its case, spaces, punctuation and
// leading zeros. Each run of digits begins with a #, which keeps 1-23 apart from 12-3.
fn plain_number(written: Str) -> Text {
  var plain = "", was_digit = false, is_padding = false
  for char in unicode.name_key(written).chars {
    if char.is_digit() and not was_digit { plain.push('#') }
    is_padding = char == '0' and (is_padding or not was_digit)
    was_digit = char.is_digit()
    is_gap = char.is_space() or unicode.is_punctuation_or_symbol(char)
    if not is_padding and not is_gap { plain.push_char(char) }
  }

  if plain.is_empty() { written } else { plain }
}

fn plain_bill(cost: Cost) -> Cost { Cost { ..cost, invoice: plain_number(cost.invoice) } }

pub fn repeats_bill_on_entry(cost: Cost, other: Cost) -> Bool {
  other.id != cost.id and is_same_bill_in_book(plain_bill(other), plain_bill(cost))
}

pub fn check_new_bill(costs: [Cost], cost: Cost) {
  if costs.first_where(other => repeats_bill_on_entry(cost, other)) is some(entered) {
    fail Problem.repeated_bill(entered)
  }
}

// Two loads have the same ticket if this is the same for both. It's none for a load without one.
pub fn ticket_key_on_entry(load: Load) -> Text? {
  ticket_key_in_book(Load { ..load, ticket: plain_number(load.ticket) })
}

// `all` already has the loads that were `added`.
pub fn check_new_loads(all: [Load], added: [Load]) {
  var uses = Map<Text, Int>()
  for ticket in all.filter_map(ticket_key_on_entry) { uses.get_or_insert(ticket, 0) += 1 }

  for load in added {
    ticket = ticket_key_on_entry(load) else continue
    if (uses.get(ticket) else 0) > 1 { fail Problem.repeated_ticket(load.ticket) }
  }
}

// Bills that have no invoice numbers to tell them apart are queried if they're this close.
const most_days_apart = 31

fn is_missing(number: Str) -> Bool { unicode.trim(number).is_empty() }

// The other bills that `cost` may repeat, which the person is shown before it's saved.
pub fn bills_to_query(costs: [Cost], cost: Cost) -> List<Cost> {
  // It's new, or an edit has changed more than its work, its stretch, its kind and its spread.
  spec is_news = not any saved in costs {
    cost == Cost {
      ..saved,
      work: cost.work,
      stretch: cost.stretch,
      kind: cost.kind,
      spread_over: cost.spread_over,
      late_after: cost.late_after,
    }
  }

  claim every other in result { is_news and costs.has(other) and other.id != cost.id }

  // No other difference lets a repair be credited again without a word.
  claim every other in costs {
    if is_news and other.id != cost.id {
      result.has(other)
        == if is_missing(cost.invoice) or is_missing(other.invoice) {
          other.amount == cost.amount
            and other.paid_by == cost.paid_by
            and -31 <= other.date.day_number() - cost.date.day_number() <= 31
        } else {
          plain_number(other.invoice) == plain_number(cost.invoice)
        }
    }
  }

  if costs.any(saved => saved.id == cost.id and has_same_facts(saved, cost)) { return [] }
  costs.filter(other => other.id != cost.id and looks_like(cost, other))
}

fn has_same_facts(a: Cost, b: Cost) -> Bool {
  a.invoice == b.invoice and a.amount == b.amount and a.paid_by == b.paid_by and a.date == b.date
}

fn looks_like(a: Cost, b: Cost) -> Bool {
  if not is_missing(a.invoice) and not is_missing(b.invoice) {
    return plain_number(a.invoice) == plain_number(b.invoice)
  }

  days_apart = (a.date.day_number() - b.date.day_number()).abs()
  a.amount == b.amount and a.paid_by == b.paid_by and days_apart <= most_days_apart
}

// The rows of an import that may be loads which were entered without their tickets.
pub fn rows_to_query(loads: [Load], rows: [Load]) -> List<Load> {
  claim every row in result { rows.has(row) }
  claim every row in rows {
    result.has(row) == any load in loads {
      is_missing(load.ticket)
        and row == Load { ..load, id: row.id, ticket: row.ticket, late_after: row.late_after }
    }
  }

  ticketless = Set.of(loads.filter(load => is_missing(load.ticket)).map(unnumbered))
  rows.filter(row => ticketless.has(unnumbered(row)))
}

fn unnumbered(load: Load) -> Load { Load { ..load, id: LoadId(0), ticket: "", late_after: none } }

// The other payments that `payment` may repeat. An edit to just its reference repeats none.
pub fn payments_to_query(payments: [Payment], payment: Payment) -> List<Payment> {
  spec is_news = not any saved in payments { saved.id == payment.id and is_like(saved, payment) }
  claim every other: Payment {
    result.has(other) == (is_news and payments.has(other) and is_like(other, payment))
  }

  alike = payments.filter(other => is_like(other, payment))
  if alike.any(saved => saved.id == payment.id) { [] } else { alike }
}

fn is_like(a: Payment, b: Payment) -> Bool {
  a.hauler == b.hauler and a.direction == b.direction and a.amount == b.amount and a.date == b.date
}
