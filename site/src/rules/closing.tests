import json
import ./account { accounts }
import ./book { Book }
import ./changes { Change, changed }
import ./creek { ash, bell, cole, creek, day, payment }
import ./late { marked }
import ./ledger { Ledger }
import ./period { Cycle }
import ./plain
import ./records { Cost, CostId, Details, Hauler, HaulerId, Load, LoadId }
import ./settlement { settle }
import ./steps { closed, reopened, today }
import ./trips { trips }
import ./world { Bill, Company, Haul, Place, Reroute, World, cost_of, hauler_id, load_of, move_of }

test "a period can be closed from the day after its last, and that never reopens a later one" {
  expect closed(creek(), "2026-04-01", on: day("2026-06-30")) fails :not_ended(_)
  book = closed(creek(), "2026-04-01", on: day("2026-07-01"))
  expect ["0000-01-01", "2026-06-30", "2026-07-01"].map(it => book.records.is_closed(day(it)))
    == [true, true, false]
  expect closed(book, "2026-01-01") == book
}

test "periods reopen one at a time, latest first, but a run of empty ones reopens together" {
  // Everyone settles up in the spring, so the later periods have no numbered statements.
  var settled = creek()
  for it in [
    payment(1, "2026-06-30", ash, 733.34),
    payment(2, "2026-06-30", bell, 1233.33),
    Payment { ..payment(3, "2026-06-30", cole, 366.67), direction: :refund },
  ] {
    settled = changed(settled, :put_payment(it, today))
  }

  expect reopened(closed(settled, "2026-10-01"), "2026-04-01") fails :not_latest_closed(_)
  expect reopened_in_turn(settled)
    == ["Oct–Dec 2026", "Apr–Jun 2026", "Jan–Mar 2026", "Oct–Dec 2025"]
}

test "a period that has numbered statements isn't empty" {
  expect reopened_in_turn(creek())[..3] == ["Oct–Dec 2026", "Jul–Sep 2026", "Apr–Jun 2026"]
}

// Closes the year, and returns the periods that it takes to reopen it.
fn reopened_in_turn(open: Book) -> List<Text> {
  var book = closed(open, "2026-10-01")
  var still_closed = List<Text>()
  while book.records.latest_closed() is some(latest) {
    still_closed.push(latest.title())
    book = changed(book, :reopen_period(latest.first_day()))
  }

  expect Records { ..book.records, last_number: 0 } == open.records
  still_closed
}

type Edit =
  | bill(Place, Bill)
  | hauls(Place, Haul, Haul)
  | drop_bill(Place)
  | drop_load(Place)
  | reroute(Reroute)
  | correct(Reroute)
  | drop_move(Place)
  | cycle(Cycle)
  | rename(Company)
  | add_hauler
  | drop_hauler(Company)

fn change_for(it: Edit, records: Records) -> Change? {
  match it {
    :bill(at, bill) => :put_cost(cost_of(at, bill))
    :hauls(at, first, second) => :put_loads([load_of(at, first), load_of(1000, second)])
    :drop_bill(at) => :remove_cost(CostId(at))
    :drop_load(at) => :remove_loads([LoadId(at)])
    :reroute(reroute) | :correct(reroute) => {
      move = move_of(reroute)
      :move_stretch(
        move.stretch,
        move.parent,
        none,
        if it is :reroute(_) { move.date } else { none },
      )
    }
    :drop_move(at) => {
      move = try records.road.moves.get(at)
      :remove_move(move.stretch, move.date)
    }
    :cycle(cycle) => :set_details(Details { ..records.details, title: "Renamed", cycle })
    :rename(company) => :put_hauler(Hauler { id: hauler_id(company), name: "Renamed" })
    :add_hauler => :put_hauler(Hauler { id: HaulerId(99), name: "Newcomer" })
    :drop_hauler(company) => :remove_hauler(hauler_id(company))
  }
}

fn attempt(book: Book, change: Change) -> Book? {
  changed(book, change) catch _ { return none }
}

// Every figure on the statements that have any, for the period of a day.
fn figures(book: Book, date: Str) -> List<Text> {
  period = Period.around(day(date), book.records.details.cycle)
  settlement = settle(book.known_in(period), period)
  var lines = List<Text>()
  lines.push("{settlement.period.title()} leaves {settlement.whole_tally().left_to_owner}")
  for account in accounts(Ledger.of(book), settlement) {
    it = account.statement
    if account.issue is some(issue) {
      lines.push("{json.encode(issue)} has {account.brought_forward()} and {account.due()}")
    }

    for part in account.adjustments {
      lines.push(
        "{it.hauler} is adjusted by {part.share} and {part.credit} for {part.installment.cost.id}"
      )
      lines.push(
        "{it.hauler} has {part.weight} of {part.total_weight} in {part.installment.cost.id}"
      )
    }

    for charge in it.charges {
      lines.push("{it.hauler} owes {charge.amount} of {charge.installment.cost.id}")
    }

    for credit in it.credits {
      lines.push("{it.hauler} paid {credit.amount} for {credit.id}")
    }

    for trip in trips(settlement, it) {
      lines.push("{trip.load.id} of {trip.load.timber} bore {trip.total}")
    }
  }

  lines
}

// Each edit is tried as it is, and then as a late entry.
fn after_edits(first: Book, edits: [Edit]) -> Book {
  var book = first
  for it in edits {
    change = change_for(it, book.records) else continue
    book = attempt(book, change) else attempt(book, marked(book.records, change)) else continue
  }

  book
}

test "no change alters a closed period's figures" (
  world: World,
  earlier: List<Edit>,
  edits: List<Edit>,
) {
  sent = closed(after_edits(closed(world.book(), "2026-01-01"), earlier), "2026-04-01")
  book = after_edits(sent, edits)

  for date in ["2026-01-01", "2026-04-01"] { expect figures(book, date) == figures(sent, date) }
}

// All that can't change once the spring is closed.
fn closed_part(records: Records) -> (Cycle, List<Cost>, List<Load>, List<List<Int>>, Set<Text>) {
  july = day("2026-07-01")
  loads = records.loads.filter(it => it.date < july)
  (
    records.details.cycle,
    records.costs.filter(it => it.date < july),
    loads,
    loads.map(load => plain.route(records, load).map(id => Int(id))),
    Set.of(records.road.moves.filter(it => it.date < july).map(it => json.encode(it))),
  )
}

test "closing refuses a change just if it touches what's closed" (world: World, it: Edit) {
  book = world.book()
  change = change_for(it, book.records) else return
  allowed = attempt(book, change)
  is_free = allowed is some(after) and closed_part(after.records) == closed_part(book.records)
  expect attempt(closed(book, "2026-04-01"), change)
    == if is_free { allowed.map(after => closed(after, "2026-04-01")) } else { none }
}
