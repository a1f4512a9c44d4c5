import json
import ./book { Book }
import ./changes { Change, changed }
import ./creek { bell, creek, creek_records, day, load, south }
import ./records { CostId }
import ./tickets { heading, read_tickets }

// The parts are few, so that two numbers are often the same. Some differ only in where their
// digits divide, as 1-11 and 11-1 do, or in a zero at the end.
table Series | letters: Str {
  unlettered | ""
  inv        | "INV"
  accented   | "É"
}

table Digits | text: Str {
  one        | "1"
  ten        | "10"
  eleven     | "11"
}

table Gap  | text: Str {
  dash     | "-"
  slash    | "/"
  space    | " "
  no_break | "\u{a0}"
}

data Number { series: Series, batch: Digits?, serial: Digits }
data Spelling { has_hash: Bool, is_lower: Bool, is_padded: Bool, is_joined: Bool, gap: Gap }

fn Number.written(self, how: Spelling) -> Text {
  var text = Text(if how.has_hash { "#" } else { "" })
  text += if how.is_lower { unicode.lower(@series.letters) } else { @series.letters }
  if not how.is_joined { text += how.gap.text }
  if @batch is some(batch) { text += "{batch.text}{how.gap.text}" }
  if how.is_padded { text += "00" }
  text + @serial.text
}

// Two entries, which have the same number if there's no `other`.
data Pair { number: Number, other: Number?, first: Spelling, second: Spelling }

fn Pair.is_same(self) -> Bool { @other is none or @other == @number }

fn Pair.texts(self) -> (Text, Text) {
  (@number.written(@first), (@other else @number).written(@second))
}

fn is_refused(book: Book, change: Change) -> Bool {
  _ = changed(book, change) catch _ { return true }
  false
}

fn ticketed(id: Int, ticket: Str) -> Load {
  Load { ..load(id, "2026-05-05", bell, south, 12, 30), ticket }
}

test "a bill is refused just if its invoice has the same number, however that's written" (
  pair: Pair,
) {
  (first, second) = pair.texts()
  gravel = creek_records().costs[3]
  book = changed(creek(), :put_cost(Cost { ..gravel, invoice: first }))
  expect is_refused(book, :put_cost(Cost { ..gravel, id: CostId(9), invoice: second }))
    == pair.is_same()
}

test "a bill on any stretch is queried just if its invoice has the same number" (pair: Pair) {
  (first, second) = pair.texts()
  gravel = Cost { ..creek_records().costs[3], invoice: first }
  other = Cost { ..creek_records().costs[0], invoice: second }
  expect bills_to_query([gravel], other).size == if pair.is_same() { 1 } else { 0 }
}

test "a bill with no number is queried for 31 days either way, if it has the amount and the payer" {
  gravel = creek_records().costs[3]
  again = Cost { ..gravel, id: CostId(9), stretch: south, invoice: each("", "\u{a0}") }
  dates = ["2026-05-29", "2026-05-30", "2026-07-31", "2026-08-01"]
  expect dates.map(it => bills_to_query([gravel], Cost { ..again, date: day(it) }).size)
    == [0, 1, 1, 0]
  expect bills_to_query([again], gravel) == [again]
  expect bills_to_query([gravel], Cost { ..again, paid_by: none }).is_empty()
  expect bills_to_query([gravel], Cost { ..again, amount: 600.01 }).is_empty()
}

test "a load counts once, typed or imported, however its ticket is written" (pair: Pair) {
  (first, second) = pair.texts()
  book = changed(creek(), :put_loads([ticketed(8, first)]))
  expect is_refused(book, :put_loads([ticketed(9, second)])) == pair.is_same()
  expect is_refused(creek(), :put_loads([ticketed(8, first), ticketed(9, second)]))
    == pair.is_same()

  reading = read_tickets(book, "{heading}\n2026-05-05,Bell,Cedar Block,12,30,{second}", 100)
  expect (reading.known, reading.loads.size) == if pair.is_same() { (1, 0) } else { (0, 1) }
}

test "a saved book that has one bill under two spellings is read, and either can be deleted" {
  var records = creek_records()
  records.costs.push(Cost { ..records.costs[3], id: CostId(9), invoice: "#C7" })
  book = json.decode<Book>(json.encode(records))
  expect changed(book, :put_cost(records.costs[0])) == book
  expect changed(book, :remove_cost(CostId(9))) == creek()
}
