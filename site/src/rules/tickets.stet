// Reads loads from a mill's list of scale tickets, as CSV or as pasted from a spreadsheet.
import csv
import time { Date }
import unicode
import ./book { Book }
import ./records { Load, LoadId, Tonnes, Weight }
import ./repeats { ticket_key_on_entry }
import ./rows { Mistake, Rows }

pub const heading = "date,hauler,site,timber,gross,ticket"

// `known` counts the rows that were left out because their ticket is already entered.
pub data Reading { loads: List<Load> = [], known: Size = 0, mistakes: List<Mistake> = [] }

// The new loads get the unused ids from `first_id` on.
pub fn read_tickets(book: Book, text: Str, first_id: Int) -> Reading {
  // No row can take the place of a load that's in the book, or of another row.
  claim every load in result.loads { not book.records.loads.any(it => it.id == load.id) }
  claim every later, load in result.loads {
    every earlier in 0..later { result.loads[earlier].id != load.id }
  }

  var reading = Reading {}
  _ = add_rows(edit reading, book, text) catch mistake { reading.mistakes.push(mistake) }
  give_ids(edit reading.loads, Set.of(book.records.loads.map(it => it.id)), first_id)
  reading
}

fn give_ids(edit loads: List<Load>, taken: Set<LoadId>, first_id: Int) {
  claim every load in loads { not taken.has(load.id) }
  claim every later, load in loads {
    every earlier in 0..later { loads[earlier].id != load.id }
  }

  var next = first_id
  for at in 0..loads.size {
    invariant every done in 0..at { Int(loads[done].id) < next and not taken.has(loads[done].id) }

    while taken.has(LoadId(next)) { next += 1 }

    loads[at].id = LoadId(next)
    next += 1
  }
}

// A mistake in a row is listed, and the rest are still read. One in the heading fails.
fn add_rows(edit reading: Reading, book: Book, text: Str) {
  var rows = Rows.of(text)
  check_heading(rows)
  var by_ticket = entered_tickets(book)
  loop {
    _ = {
      if not rows.next() { return }
      add_load(edit reading, edit by_ticket, read_load(book, rows))
    } catch problem {
      reading.mistakes.push(match problem {
        Mistake(it) => it
        BadRow(it) => Mistake { line: rows.line(), message: it.message }
      })
    }
  }
}

fn check_heading(rows: Rows) {
  for name in heading.split(',') {
    if name != "ticket" and not rows.has_column(name) {
      fail Mistake { line: 1, message: "No column is headed “{name}”." }
    }
  }
}

fn entered_tickets(book: Book) -> Map<Text, Load> {
  var by_ticket = Map<Text, Load>()
  for load in book.records.loads { by_ticket[ticket_key_on_entry(load) else continue] = load }

  by_ticket
}

data BadRow { message: Text }

fn add_load(edit reading: Reading, edit by_ticket: Map<Text, Load>, load: Load) {
  key = ticket_key_on_entry(load) else return reading.loads.push(load)
  if by_ticket.get(key) is some(entered) {
    if (Load { ..entered, id: load.id, ticket: load.ticket, late_after: none }) != load {
      fail BadRow { message: "Ticket {load.ticket} is already entered, with other details." }
    }

    reading.known += 1
  } else {
    by_ticket[key] = load
    reading.loads.push(load)
  }
}

// The load has no id of its own yet.
fn read_load(book: Book, row: Rows) -> Load {
  (day, company, place) = (row.cell("date"), row.cell("hauler"), row.cell("site"))
  date = Date.parse(day) else fail BadRow { message: "“{day}” isn't a date like 2026-10-31." }
  hauler = book.records.haulers.first_where(it => is_same_name(it.name, company))
    else fail BadRow { message: "No hauler is named “{company}”." }
  start = book.records.road.stretches.first_where(
    it => it.site is some(site) and is_same_name(site, place)
  ) else fail BadRow { message: "No cutting site is named “{place}”." }
  timber = read_weight(row.cell("timber"), row.separator)
  gross = read_weight(row.cell("gross"), row.separator)
  if gross <= timber {
    fail BadRow { message: "The gross weight has to be more than the timber's." }
  }

  Load {
    id: LoadId(0),
    date,
    hauler: hauler.id,
    start: start.id,
    timber,
    gross,
    ticket: row.cell("ticket"),
  }
}

fn is_same_name(a: Str, b: Str) -> Bool { unicode.name_key(a) == unicode.name_key(b) }

// A comma is a decimal mark, but before three digits it may mark thousands of pounds. There's no
// such doubt between semicolons, which a spreadsheet only writes where decimals have commas.
fn read_weight(text: Str, separator: csv.Separator) -> Weight {
  (_, after_comma) = text.cut(',')
  if after_comma?.size == 3 and separator != ';' {
    fail BadRow {
      message: "“{text}” could be in thousands. Write it in tonnes, with at most two decimals.",
    }
  }

  if Tonnes.read(text.replace(",", ".")) is some(number) and Weight.of(number) is some(weight) {
    return weight
  }

  fail BadRow { message: "“{text}” isn't a weight from 0.01 to 250 tonnes." }
}
