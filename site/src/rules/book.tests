import json
import ./creek { ash, bell, cost, creek, creek_records, day, load, north, spur, trunk }
import ./network { Network }
import ./records { CostId, Hauler }
import ./road { StretchId }

fn with_cost(extra: Cost) -> Book {
  records = creek_records()
  Book.of(Records { ..records, costs: records.costs + [extra] })
}

fn with_load(extra: Load) -> Book {
  records = creek_records()
  Book.of(Records { ..records, loads: records.loads + [extra] })
}

test "a book reads back as it was saved" {
  expect json.decode<Book>(json.encode(creek())) == creek()
}

// This is what the first version of the page saved, which people may still have.
const first_saved = [
  `{"details":{"title":"Creek Road","mill":"Creek Mill","owner":"Creek Estate",`,
  `"cycle":"quarterly"},"road":{"stretches":[{"id":1,"name":"Main"},`,
  `{"id":2,"name":"North","parent":1,"site":"Birch Block"}]},`,
  `"haulers":[{"id":1,"name":"Ash"},{"id":3,"name":"Cole"}],`,
  `"costs":[{"id":3,"date":"2026-05-20","stretch":1,"work":"New deck","kind":{"bridge":45.00},`,
  `"amount":500.00,"invoice":""},{"id":4,"date":"2026-06-30","stretch":2,"work":"Gravel",`,
  `"kind":"wear","amount":600.00,"paid_by":3,"invoice":"C-7"}],`,
  `"loads":[{"id":1,"date":"2026-04-01","hauler":1,"start":2,"timber":30.00,"gross":45.00,`,
  `"ticket":"T1"}]}`,
].join("")

test "a book that the first version saved still reads the same" {
  whole = creek_records()
  expect json.decode<Book>(first_saved).records == Records {
    details: whole.details,
    road: Network { stretches: whole.road.stretches[..2] },
    haulers: [whole.haulers[0], whole.haulers[2]],
    costs: whole.costs[2..4],
    loads: whole.loads[..1],
  }
}

test "saved records that disagree aren't read" {
  expect json.try_decode<Book>(json.encode(Records { ..creek_records(), haulers: [] })) is none
}

test "a bill can't be entered twice, whoever is said to have paid it" {
  gravel = Cost { ..creek_records().costs[3], id: CostId(9) }
  expect with_cost(gravel) fails :repeated_bill(_)
  expect with_cost(Cost { ..gravel, paid_by: none, invoice: "" }) fails :repeated_bill(_)
  expect with_cost(Cost { ..gravel, date: day("2026-08-01"), invoice: "c-7" }) fails :repeated_bill(
    _
  )
}

test "a second bill for the same amount is taken if something tells it apart" {
  gravel = Cost { ..creek_records().costs[3], id: CostId(9) }
  expect with_cost(Cost { ..gravel, invoice: "C-8" }) succeeds
  expect with_cost(Cost { ..gravel, stretch: trunk }) succeeds
  expect with_cost(Cost { ..gravel, date: day("2026-08-01"), invoice: "" }) succeeds
}

test "a ticket can't be used twice in a year" {
  extra = load(9, "2026-12-01", ash, north, 30, 45)
  expect with_load(Load { ..extra, ticket: "t2" }) fails :repeated_ticket("t2")
  expect with_load(Load { ..extra, ticket: "T2", date: day("2027-01-04") }) succeeds
}

test "records can only name what's in the book" {
  expect with_load(load(9, "2026-04-01", HaulerId(9), north, 30, 45)) fails :missing_hauler
  expect with_load(load(9, "2026-04-01", ash, spur, 30, 45)) fails :missing_site
  expect with_cost(cost(9, "2026-04-01", StretchId(9), "Mowing", :upkeep, 1)) fails :missing_stretch
  expect with_cost(cost(1, "2026-04-01", north, "Mowing", :upkeep, 1)) fails :repeated_id
}

test "a loaded truck weighs more than its timber" {
  expect with_load(load(9, "2026-04-01", bell, north, 30, 30)) fails :lighter_than_its_timber
}

test "two haulers can't share a name" {
  var records = creek_records()
  records.haulers.push(Hauler { id: HaulerId(9), name: "ASH" })
  expect Book.of(records) fails :repeated_name("ASH")
}

test "a bill with no number is a repeat of a numbered one on its day, whichever came first" {
  grading = Cost { ..creek_records().costs[1], id: CostId(9), invoice: "G-1" }
  expect with_cost(grading) fails :repeated_bill(_)
  expect with_cost(Cost { ..grading, date: day("2026-05-11") }) succeeds
}

test "one invoice can have bills for different amounts" {
  gravel = Cost { ..creek_records().costs[3], id: CostId(9) }
  expect with_cost(Cost { ..gravel, amount: 600.01 }) succeeds
}
