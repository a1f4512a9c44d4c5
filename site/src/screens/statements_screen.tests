import test_tabs { BrowserTab, css, open_tab }
import ../helpers { move_by_form, open_book, open_creek }
import ../rules/book { Book }
import ../rules/changes { Change }
import ../rules/creek { ash, busy_creek, checked, creek, creek_records, day, load, north, payment }
import ../rules/records { Cost, Payment }
import ../rules/steps { closed, entered }

with test_tabs

fn open_statement(tab_text: Str) -> BrowserTab {
  tab = open_creek(address: "/?screen=statements")
  tab.click(css("[role=tab]", text: tab_text))
  tab
}

test "a statement has each charge, with the reason for it" {
  tab = open_statement("Ash $733.34")
  expect tab.texts(css(".due")) == ["To pay to Creek Estate $733.34"]
  expect tab.is_visible("Apr 1, 2026 to Jun 30, 2026")
  expect tab.texts(css(".charges :is(tbody, tfoot) tr")) == [
    "Main Mowing Fixed upkeep, Apr 1 1 of 3 users $100.00 $33.34",
    "Main Grading Wear, May 10 50 of 100 t $1,000.00 $500.00",
    "North Gravel Wear, Jun 30 50 of 60 t $600.00 $500.00",
    "Charged $1,033.34",
  ]

  expect tab.count(css(".credits")) == 0
}

test "a repair is credited to the hauler who paid, in its own period and no other" {
  tab = open_statement("Cole −$366.67")
  expect tab.texts(css(".due")) == ["Creek Estate owes you $366.67"]
  expect tab.texts(css(".credits :is(tbody, tfoot) tr"))
    == ["North Gravel Jun 30 C-7 $600.00", "Credited $600.00"]
  expect tab.texts(css(".summary tr")) == [
    "Balance brought forward $0.00",
    "Payments and refunds $0.00",
    "Charges $233.33",
    "Credits −$600.00",
    "Balance due −$366.67",
  ]

  tab.click("Later period")
  expect tab.texts(css(".sheet h2")) == ["Cole"] and tab.count(css(".credits")) == 0
  expect tab.texts(css(".summary .figure")) == ["−$366.67", "$0.00", "$0.00", "$0.00", "−$366.67"]
  tab.click("Earlier period")
  tab.click("Earlier period")
  expect tab.texts(css(".due")) == ["Nothing to pay $0.00"]
}

test "the owner's summary accounts for every bill" {
  tab = open_statement("Owner's summary")
  expect tab.texts(css(".due")) == ["To collect, on balance $1,600.00"]
  expect tab.texts(css(".accounts :is(tbody, tfoot) tr")) == [
    "Ash $1,033.34 $0.00 $1,033.34",
    "Bell $933.33 $0.00 $933.33",
    "Cole $233.33 $600.00 −$366.67",
    "Creek Estate $80.00 $1,680.00 −$1,600.00",
    "Everyone $2,280.00 $2,280.00 $0.00",
  ]

  expect tab.texts(css(".unshared tbody tr")) == ["Old Spur Culvert Jun 1 nobody used it $80.00"]
}

test "all the sheets can be shown together, to print in one go" {
  tab = open_statement("All together")
  expect tab.texts(css(".sheet h2")) == ["Creek Estate", "Ash", "Bell", "Cole"]
  expect tab.is_visible("Print all")
}

test "a statement's loads add up to its charges" {
  tab = open_statement("Ash $733.34")
  expect tab.texts(css(".trips :is(tbody, tfoot) tr")) == [
    "Apr 1 T1 Birch Block 30.00 t 45.00 t $16.67 $600.00 – $616.67",
    "May 2 T3 Birch Block 20.00 t 35.00 t $16.67 $400.00 – $416.67",
    "All 50.00 t $33.34 $1,000.00 – $1,033.34",
  ]

  tab.click(css("[role=tab]", text: "Bell $1,233.33"))
  expect tab.texts(css(".trips tbody tr"))
    == ["Apr 15 T2 Cedar Block 40.00 t 58.00 t $33.33 $400.00 $500.00 $933.33"]
}

test "a load can be followed from its site to the mill" {
  tab = open_statement("Ash $733.34")
  tab.click("Follow load T3")
  expect tab.texts(css(".journey li")) == [
    "Birch Block",
    "North $200.00 Gravel $200.00",
    "Main $216.67 Mowing $16.67 Grading $200.00",
    "Creek Mill $416.67",
  ]

  tab.click("Close")
  expect tab.count(css("dialog")) == 0
}

data FakePrinter {}

FakePrinter is Printer {
  fn print(self) {}
}

test "Print and Print all each open the browser's print dialog once" with Printer = FakePrinter {} {
  tab = open_statement("Ash $733.34")
  expect Printer.print.calls.is_empty()
  tab.click("Print")
  expect Printer.print.calls.size == 1
  tab.click("All together")
  tab.click("Print all")
  expect Printer.print.calls.size == 2
}

test "a hauler's printout has all of their own statement, and nobody else's figures" {
  tab = open_statement("Cole −$366.67")
  expect tab.has_text(css("body"), "$1,233.33") and tab.is_visible("Print")
  on_screen = tab.texts(css(".sheet tr"))

  // A sheet of A4 is about this wide inside its margins.
  tab.resize(718, 1000)
  tab.set_printing(true)
  expect tab.texts(css(".sheet h2")) == ["Cole"] and tab.texts(css(".sheet tr")) == on_screen
  expect tab.texts(css("body")) == tab.texts(css(".sheet"))
  expect not tab.overflows_horizontally(css("html"))
}

test "the owner is told to pay out when haulers have paid for more than their shares" {
  // Ash paid for the culvert, which is left to the owner, and there are no other bills.
  var records = creek_records()
  records.costs = [Cost { ..records.costs[4], paid_by: ash }]
  tab = open_book(checked(records), address: "/?screen=statements")
  expect tab.texts(css(".due")) == ["Creek Estate owes you $80.00"]
  tab.click("Owner's summary")
  expect tab.texts(css(".due")) == ["To pay out, on balance $80.00"]
  expect tab.texts(css(".accounts :is(tbody, tfoot) tr")) == [
    "Ash $0.00 $80.00 −$80.00",
    "Bell $0.00 $0.00 $0.00",
    "Cole $0.00 $0.00 $0.00",
    "Creek Estate $80.00 $0.00 $80.00",
    "Everyone $80.00 $80.00 $0.00",
  ]
}

fn open_busy_statement(tab_text: Str) -> BrowserTab {
  tab = open_book(busy_creek(), address: "/?screen=statements")
  tab.click(css("[role=tab]", text: tab_text))
  tab
}

test "a statement has all its charges from the mill outward, and its credits and loads by date" {
  tab = open_busy_statement("Cole $28.33")
  expect tab.texts(css(".charges :is(tbody, tfoot) tr")) == [
    "Main Mowing Fixed upkeep, Apr 1 1 of 3 users $100.00 $33.33",
    "Main Brushing Fixed upkeep, Apr 10 1 of 3 users $30.00 $10.00",
    "Main Grading Wear, May 10 35 of 125 t $1,000.00 $280.00",
    "Main New deck Bridge upgrade, May 20 1 of 2 loads over 45 t $500.00 $250.00",
    "North Gravel Wear, Jun 30 10 of 60 t $600.00 $100.00",
    "South Ditching Fixed upkeep, Apr 20 1 of 2 users $90.00 $45.00",
    "Charged $718.33",
  ]
  expect tab.texts(css(".credits :is(tbody, tfoot) tr"))
    == ["South Ditching Apr 20 $90.00", "North Gravel Jun 30 C-7 $600.00", "Credited $690.00"]
  expect tab.texts(css(".trips :is(tbody, tfoot) tr")) == [
    "Apr 9 T6 Cedar Block 25.00 t 50.00 t $66.66 $200.00 $250.00 $516.66",
    "Jun 30 T4 Birch Block 10.00 t 22.00 t $21.67 $180.00 – $201.67",
    "All 35.00 t $88.33 $380.00 $250.00 $718.33",
  ]
}

test "a light load's journey leaves out the bridge that its hauler's heavy load needed" {
  tab = open_busy_statement("Cole $28.33")
  tab.click("Follow load T4")
  expect tab.is_visible("Jun 30, 2026 · 10 t of timber · 22 t with the truck")
  expect tab.texts(css(".journey li")) == [
    "Birch Block",
    "North $100.00 Gravel $100.00",
    "Main $101.67 Mowing $16.67 Grading $80.00 Brushing $5.00",
    "Creek Mill $201.67",
  ]
}

test "the owner's summary lists every bill that's left to them, each with its reason" {
  tab = open_busy_statement("Owner's summary")
  expect tab.texts(css(".unshared tbody tr")) == [
    "Old Spur Culvert Jun 1 nobody used it $80.00",
    "North Piers Apr 5 no truck needed it $200.00",
  ]
  expect tab.texts(css(".accounts tbody tr"))[3] == "Creek Estate $280.00 $1,910.00 −$1,630.00"
}

fn stretches_crossed(tab: BrowserTab, ticket: Str) -> List<Text> {
  tab.click("Follow load {ticket}")
  names = tab.texts(css(".journey li:not(.stop) p:not(.part) span:first-child"))
  tab.click("Close")
  names
}

test "a statement has each route, with dates where a site had two, and follows each load by its own" {
  tab = open_tab("/")
  move_by_form(tab, "Lakeshore", "South Fork", from: "2026-11-16")
  tab.click("Statements")
  tab.click(css("[role=tab]", showing: "Cedar Line"))
  expect tab.texts(css(".routes tbody tr")) == [
    "Block 9 Quarry Hill → South Fork → Mill Road 8",
    "Loon Lake Oct 7 to Nov 12 Lakeshore → Kettle Bridge → Mill Road 10",
    "Loon Lake Nov 16 to Dec 6 Lakeshore → South Fork → Mill Road 6",
  ]

  expect tab.texts(css(".charges tr", showing: "Steel girders")) == [
    "Kettle Bridge Steel girders Bridge upgrade, Oct 1 5 of 31 loads over 46 t $14,800.00 $2,387.10",
  ]
  expect stretches_crossed(tab, "4097") == ["Lakeshore", "Kettle Bridge", "Mill Road"]
  expect stretches_crossed(tab, "4104") == ["Lakeshore", "South Fork", "Mill Road"]
}

// The winter is closed, and then a load and a payment of Ash's are entered in it.
fn late_creek() -> Book {
  today = day("2026-07-01")
  entered(closed(creek(), "2026-03-31", on: today), [
    Change.put_payment(Payment { ..payment(1, "2026-04-20", ash, 50), direction: :refund }, today),
    Change.put_payment(
      Payment { ..payment(2, "2026-03-20", ash, 20), reference: "Check 7" },
      today,
    ),
    Change.put_loads([load(9, "2026-03-02", ash, north, 30, 45)]),
  ])
}

test "a draft carries the account on, with payments, refunds, adjustments and late loads" {
  tab = open_book(late_creek(), address: "/?screen=statements")
  expect tab.texts(css(".kind")) == ["Draft Statement · Creek Road"]
    and tab.count(css(".dates")) == 0
  expect tab.texts(css(".summary tr")) == [
    "Balance brought forward −$300.00",
    "Payments and refunds $30.00",
    "Charges $1,033.34",
    "Credits $0.00",
    "Adjustments $150.00",
    "Balance due $913.34",
  ]
  expect tab.texts(css(".payments tbody tr"))
    == ["Mar 20, 2026 Payment Entered late Check 7 −$20.00", "Apr 20, 2026 Refund $50.00"]
  expect tab.texts(css(".adjustments :is(tbody, tfoot) tr")) == [
    "Plowing Main, Jan–Mar 2026 1 of 2 users $300.00 $150.00 –",
    "Adjustments less credits $150.00",
  ]
  expect tab.texts(css(".late-loads tbody tr")) == ["Mar 2, 2026 T9 Birch Block 30.00 t 45.00 t"]

  tab.click("Earlier period")
  expect tab.texts(css(".kind")) == ["Statement 1 · Creek Road"]
  expect tab.texts(css(".dates")) == ["Issued Jul 1, 2026 · Due Jul 31, 2026"]
  expect tab.texts(css(".due")) == ["Creek Estate owes you $300.00"]
  expect tab.count(css(".payments, .adjustments, .late-loads, .trips")) == 0
}

test "the owner's summary has each statement's balance, and everyone's adjustments" {
  tab = open_book(late_creek(), address: "/?screen=statements")
  tab.click("Owner's summary")
  expect tab.texts(css(".due")) == ["To collect, on balance $1,630.00"]
  expect tab.texts(css(".balances tbody tr")) == [
    "Ash −$300.00 $30.00 $1,033.34 $150.00 $913.34",
    "Bell $300.00 $0.00 $933.33 −$150.00 $1,083.33",
    "Cole $0.00 $0.00 −$366.67 $0.00 −$366.67",
  ]
  expect tab.texts(css(".adjustments :is(tbody, tfoot) tr")) == [
    "Plowing Main, Jan–Mar 2026 Ash $150.00 –",
    "Plowing Main, Jan–Mar 2026 Bell −$150.00 –",
    "Everyone $0.00 $0.00",
  ]
}
