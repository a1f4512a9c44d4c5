import json
import ./book { Book }
import ./changes { changed }
import ./creek { ash, cost, creek, creek_records, day, load, north, payment, spring, spur, trunk }
import ./meanwhile { changed_since }
import ./period { Cycle }
import ./records { CostId }
import ./road { Stretch }
import ./repeats { rows_to_query }
import ./settlement { settle }
import ./steps { closed, entered, reopened, today }
import ./tickets { heading, read_tickets }

const gravel = cost(9, "2026-05-01", trunk, "Spot gravel", :wear, 90)
const haul = load(9, "2026-05-01", ash, north, 30, 45)

// The spring is closed, and then a bill, a load and a payment are entered in it.
fn late_creek() -> Book {
  entered(closed(creek(), "2026-04-01"), [
    :put_cost(gravel),
    :put_loads([haul]),
    :put_payment(payment(9, "2026-05-01", ash, 10), today),
  ])
}

// The period that carries each late entry.
fn carriers(book: Book) -> List<Text> {
  (records, cycle) = (book.records, Cycle.quarterly)
  numbers = records.costs.filter(it => it.late_after is not none).map(it => it.billed_in(cycle))
    + records.loads.filter(it => it.late_after is not none).map(it => it.billed_in(cycle))
    + records.payments.filter(it => it.late_after is not none).map(it => it.billed_in(cycle))
  numbers.map(number => Period { cycle, number }.title())
}

fn thrice(title: Str) -> List<Text> { [title, title, title] }

test "the earliest open period carries a late entry, and its own period keeps its figures" {
  expect carriers(late_creek()) == thrice("Jul–Sep 2026")
  expect settle(late_creek().known_in(spring()), spring()).splits
    == settle(creek(), spring()).splits
}

test "an entry in a closed period is refused unless the earliest open one carries it" {
  book = closed(creek(), "2026-07-01")
  expect changed(book, :put_cost(gravel)) fails :closed(_)
  expect changed(book, :put_cost(Cost { ..gravel, late_after: day("2026-06-30") })) fails :closed(_)
  expect changed(book, :put_cost(Cost {
    ..gravel,
    late_after: day("2026-12-31"),
  })) fails :wrongly_late
}

test "a saved entry can't be late for a period that's open" {
  records = Records { ..creek_records(), loads: [Load { ..haul, late_after: day("2026-06-30") }] }
  expect json.try_decode<Book>(json.encode(records)) is none
}

test "a late entry can be edited or deleted until the period that carries it closes" {
  change = each(
    Change.put_cost(Cost { ..gravel, amount: 91 }),
    Change.put_cost(Cost { ..gravel, date: today }),
    Change.remove_cost(gravel.id),
    Change.put_loads([Load { ..haul, timber: 29 }]),
    Change.remove_loads([haul.id]),
    Change.put_payment(payment(9, "2026-05-01", ash, 11), today),
    Change.remove_payment(payment(9, "2026-05-01", ash, 10).id),
  )
  expect entered(late_creek(), [change]) != late_creek()
  summer = Period.around(day("2026-07-01"), :quarterly)
  expect entered(closed(late_creek(), "2026-07-01"), [change]) fails :closed(period)
    and period == summer
}

test "a late load's route can be corrected until the period that carries it closes" {
  old_spur = creek_records().road.stretches[3]
  var book = closed(creek(), "2026-04-01")
  book = changed(book, :put_stretch(Stretch { ..old_spur, site: "Elm Block" }, none))
  book = entered(book, [:put_loads([Load { ..haul, start: spur }])])
  correction = Change.move_stretch(spur, north, none, none)
  expect changed(book, correction) succeeds
  expect changed(closed(book, "2026-07-01"), correction) fails :reroutes_closed(_)
}

test "marking a closed entry as late doesn't let it be changed" {
  grading = Cost { ..creek_records().costs[1], amount: 1001 }
  expect entered(late_creek(), [:put_cost(grading)]) fails :closed(_)
}

test "reopening passes unbilled late entries back, and makes its own ordinary" {
  var book = entered(closed(creek(), "2026-07-01"), [
    :put_cost(gravel),
    :put_loads([haul, load(10, "2026-09-30", ash, north, 30, 45)]),
    :put_payment(payment(9, "2026-05-01", ash, 10), today),
  ])
  expect carriers(book) == thrice("Oct–Dec 2026") + ["Oct–Dec 2026"]
  book = reopened(book, "2026-07-01")
  expect carriers(book) == thrice("Jul–Sep 2026")
  expect carriers(reopened(book, "2026-04-01")).is_empty()
}

test "reopening leaves the late entries that a closed period carries" {
  book = reopened(closed(late_creek(), "2026-10-01"), "2026-10-01")
  expect carriers(book) == thrice("Jul–Sep 2026") and book.records.is_closed(day("2026-09-30"))
}

test "a period isn't reopened over a late entry that another tab has made meanwhile" {
  seen = closed(creek(), "2026-04-01")
  expect changed_since(seen, late_creek(), :reopen_period(gravel.date)) fails :changed_meanwhile
}

test "an entry is asked about when it arrives in a closed period, and not while it stays there" {
  records = late_creek().records
  asked = ["2026-03-31", "2026-06-30", "2026-07-01"].map(
    date => (
      late_arrivals(records, :put_cost(Cost { ..gravel, date: day(date) })).size,
      late_arrivals(records, :put_loads([Load { ..haul, date: day(date) }])).size,
      late_arrivals(records, :put_payment(payment(9, date, ash, 10), today)).size,
      late_arrivals(records, :put_payment(payment(10, date, ash, 10), today)).size,
    )
  )
  expect asked == [(1, 1, 1, 1), (0, 0, 0, 1), (0, 0, 0, 0)]
}

test "late entries are checked for repeats as usual" {
  book = late_creek()
  again = Cost { ..gravel, id: CostId(10) }
  expect entered(book, [:put_cost(again)]) fails :repeated_bill(_)
  reading = read_tickets(book, "{heading}\n2026-05-01,Ash,Birch Block,30,45,T9", 100)
  expect reading.known == 1 and reading.loads.is_empty() and reading.mistakes.is_empty()
  ticketless = Load { ..haul, ticket: "", late_after: day("2026-06-30") }
  expect rows_to_query([ticketless], [haul]) == [haul]
}
