// Steel girders, spread over several periods on the example.
import json
import test_tabs { BrowserTab, css, open_tab }
import ../example { example_book }
import ../helpers { autumn, autumn_balances, autumn_shares, balances_in, change_cycle }
import ../helpers { close_period, on_sheets, open_copy, paste_rows, reopen, saved, shares_in }
import ../helpers { show_period, summer, summer_shares, winter }

with test_tabs

const spring = "Apr–Jun 2027"
const periods_field = "Periods to spread it over"
const spread_shares: List<Text> = ["$5,818.57", "$13,845.77", "$6,541.99", "$4,104.42", "$1,260.00"]

fn owners_alone(amount: Str) -> List<Text> { ["$0.00", "$0.00", "$0.00", "$0.00", amount] }

fn edit_girders(tab: BrowserTab, period: Str) {
  tab.click("Costs")
  show_period(tab, period)
  tab.click("Edit Steel girders")
}

fn spread_over_four() -> BrowserTab {
  tab = open_tab("/?screen=costs")
  edit_girders(tab, autumn)
  expect tab.value(periods_field) == "1"
  tab.type(periods_field, "4")
  tab.click("Save")
  tab
}

fn listed_periods(tab: BrowserTab) -> List<Text> {
  tab.click(css(".period [aria-haspopup]"))
  titles = tab.texts(css("[role=menuitemradio]"))
  tab.press("escape")
  titles
}

// The girders as Road lists them under Kettle Bridge.
fn girders_in(tab: BrowserTab, period: Str) -> Text {
  tab.click("Road")
  show_period(tab, period)
  tab.click(css(".outline .name", showing: "Kettle Bridge"))
  tab.texts(css(".bill", showing: "Steel girders")).join(" | ")
}

test "an upgrade that's spread over four periods has an installment in each" {
  set_time_limit(120s)
  tab = spread_over_four()
  expect tab.is_visible("12 bills, for $31,570.75 in all")
  expect girders_in(tab, autumn)
    == [
      "Steel girders $3,700.00 Bridge upgrade · Oct 1 1 of 4, of $14,800.00",
      "Boreal Freight 26 of 36 loads over 46 t $2,672.22",
      "Cedar Line 10 of 36 loads over 46 t $1,027.78",
    ].join(" ")
  expect tab.has_text(css("hgroup"), "$31,570.75 of road work")
  expect tab.texts(css(".stretch .total")) == ["Cost of the stretch $5,430.50"]
  expect shares_in(tab, autumn) == spread_shares
  expect listed_periods(tab) == ["Jul–Sep 2027", spring, winter, autumn, summer]
  for period in [winter, spring, "Jul–Sep 2027"] {
    expect shares_in(tab, period) == owners_alone("$3,700.00")
  }

  tab.click("Later period")
  expect tab.texts(css(".payers strong")) == owners_alone("$0.00")
  tab.reload()
  expect tab.texts(css(".period output")) == [autumn]
  expect tab.texts(css(".payers strong")) == spread_shares
}

test "Costs, the statements and a load's journey say which installment they have" {
  set_time_limit(120s)
  tab = spread_over_four()
  expect tab.count(css(".installment")) == 1
  show_period(tab, spring)
  expect tab.is_visible("1 bill, for $3,700.00 in all")
  expect tab.texts(css("tbody tr")) == [
    "Steel girders #2652 3 of 4, of $14,800.00 Oct 1, 2026 Kettle Bridge Bridge upgrade Kettle Forest Trust $3,700.00",
  ]

  expect on_sheets(tab, autumn, ".charges tr:has(.installment)")[1]
    == "Kettle Bridge Steel girders Bridge upgrade, Oct 1 1 of 4, of $14,800.00 26 of 36 loads over 46 t $3,700.00 $2,672.22"
  expect tab.texts(css(".accounts tfoot tr")) == ["Everyone $31,570.75 $31,570.75 $0.00"]
  tab.click(css(".sheet.hauler-1 .trips tbody tr:first-child button"))
  expect tab.texts(css(".journey .part:has(.installment)"))
    == ["Steel girders 1 of 4, of $14,800.00 $102.78"]
  tab.click("Close")
  show_period(tab, winter)
  expect tab.texts(css(".unshared tbody tr")) == [
    "Kettle Bridge Steel girders Oct 1, 2026 2 of 4, of $14,800.00 no truck needed it $3,700.00",
  ]
}

test "a later installment is shared by its own period's heavy loads over the bridge" {
  set_time_limit(120s)
  tab = spread_over_four()
  paste_rows(
    tab,
    [
      "2027-01-12,Alder & Sons,Heron Flats,32,47,1",
      "2027-01-13,Boreal Freight,Block 14,41,61,2",
      "2027-01-14,Boreal Freight,Block 14,41,61,3",
      "2027-01-15,Cedar Line,Loon Lake,29,46,4",
      "2027-01-16,Dunmore Timber,Fern Gully,35,50,5",
    ].join("\n"),
  )
  tab.click("Add 5 loads")
  expect girders_in(tab, winter).contains("2 of 4, of $14,800.00")
  expect shares_in(tab, winter) == ["$1,233.33", "$2,466.67", "$0.00", "$0.00", "$0.00"]
  expect shares_in(tab, autumn) == spread_shares and shares_in(tab, summer) == summer_shares
  for period in [spring, "Jul–Sep 2027"] {
    expect shares_in(tab, period) == owners_alone("$3,700.00")
  }
}

test "the first installment is in the period of the date, and has the odd cent" {
  set_time_limit(120s)
  tab = open_tab("/?screen=costs")
  edit_girders(tab, autumn)
  tab.type(css("dialog [name=date]"), "2026-09-30")
  tab.type(periods_field, "3")
  tab.click("Save")
  expect tab.texts(css(".period output")) == [summer]
  expect [summer, autumn, winter].map(it => girders_in(tab, it)) == [
    "Steel girders $4,933.34 Bridge upgrade · Sep 30 1 of 3, of $14,800.00 Boreal Freight 15 of 15 loads over 46 t $4,933.34",
    "Steel girders $4,933.33 Bridge upgrade · Sep 30, 2026 2 of 3, of $14,800.00 Boreal Freight 26 of 36 loads over 46 t $3,562.96 Cedar Line 10 of 36 loads over 46 t $1,370.37",
    "Steel girders $4,933.33 Bridge upgrade · Sep 30, 2026 3 of 3, of $14,800.00 Kettle Forest Trust no truck needed it $4,933.33",
  ]
}

test "What if has just the installment, and another billing cycle keeps the number" {
  set_time_limit(120s)
  tab = spread_over_four()
  tab.click("What if")
  tab.click("Without Boreal Freight")
  expect tab.texts(css(".shifts .amounts")).map(it => it.cut_last(' ').1 else it)
    == ["$10,398.46", "$0.00", "$11,206.20", "$4,806.09", "$5,160.00"]

  change_cycle(tab, "Every month")
  months: List<Text> = ["October 2026", "November 2026", "December 2026", "January 2027"]
  expect listed_periods(tab)[..4] == months.reversed()
  bills = months.map(it => girders_in(tab, it))
  for at, bill in bills {
    expect bill.starts_with("Steel girders $3,700.00") and bill.contains("{at + 1} of 4, of")
  }

  expect bills[1].ends_with(
    "Boreal Freight 10 of 13 loads over 46 t $2,846.15 Cedar Line 3 of 13 loads over 46 t $853.85"
  )
  expect bills[3].ends_with("Kettle Forest Trust no truck needed it $3,700.00")
}

test "a spread is a whole number from 1 to 60, and no installment is under a cent" {
  tab = open_tab("/?screen=costs")
  tab.click("Edit Steel girders")
  for periods in ["0", "61", "2.5", ""] {
    tab.type(periods_field, periods)
    tab.click("Save")
    expect tab.count(css("dialog .field-error")) == 1
  }

  tab.type(periods_field, "4")
  tab.type("Amount ($)", "0.03")
  tab.click("Save")
  expect tab.has_text(css("dialog"), "An installment can't be less than a cent.")
  expect saved(tab) == ""
  tab.type(periods_field, "60")
  tab.type("Amount ($)", "0.60")
  tab.click("Save")
  expect tab.texts(css(".installment")) == ["1 of 60, of $0.60"]
}

test "a copy from before there were spreads opens with the figures that it had" {
  tab = spread_over_four()
  old_copy = json.encode(example_book()).replace(`,"spread_over":1`, "")
  expect not old_copy.contains("spread")
  open_copy(tab, old_copy)
  expect shares_in(tab, autumn) == autumn_shares and shares_in(tab, summer) == summer_shares
  expect balances_in(tab, autumn) == autumn_balances and listed_periods(tab) == [autumn, summer]
}

test "it's one entry, which is edited or deleted from any of its periods" {
  set_time_limit(120s)
  tab = spread_over_four()
  edit_girders(tab, spring)
  expect [tab.value(css("dialog [name=date]")), tab.value("Amount ($)"), tab.value(periods_field)]
    == ["2026-10-01", "14800.00", "4"]
  tab.type(periods_field, "1")
  tab.click("Save")
  expect tab.texts(css(".period output")) == [autumn] and listed_periods(tab) == [autumn, summer]
  expect shares_in(tab, autumn) == autumn_shares

  tab.click("Undo the last change")
  edit_girders(tab, winter)
  tab.click("Delete")
  expect tab.is_visible("No costs are dated in {winter}.")
  expect listed_periods(tab) == [autumn, summer] and girders_in(tab, autumn) == ""
  tab.click("Undo the last change")
  for at, period in [autumn, winter, spring, "Jul–Sep 2027"] {
    expect girders_in(tab, period).contains("{at + 1} of 4, of $14,800.00")
  }
}

test "an edit leaves the page on its installment, and another kind of bill isn't spread" {
  tab = spread_over_four()
  edit_girders(tab, spring)
  tab.type(periods_field, "5")
  tab.click("Save")
  expect tab.texts(css(".installment")) == ["3 of 5, of $14,800.00"]
  tab.click("Edit Steel girders")
  tab.type("Kind of cost", "Wear")
  expect not tab.is_visible(periods_field)
  tab.click("Save")
  expect tab.is_visible("12 bills, for $42,670.75 in all") and tab.count(css(".installment")) == 0
}

test "once its first period is closed, the form says so in the later ones" {
  tab = spread_over_four()
  close_period(tab, autumn)
  edit_girders(tab, spring)
  expect tab.has_text(css(".billed"), "can't be changed or deleted, since {autumn} has billed it")
  tab.click("Delete")
  expect tab.has_text(css("dialog"), "{autumn} is closed, so nothing was changed")
}

test "a hauler who paid is credited all of it once, and the owner's summary still balances" {
  set_time_limit(120s)
  tab = spread_over_four()
  edit_girders(tab, autumn)
  tab.type("Already paid by", "Cedar Line")
  tab.click("Save")
  expect on_sheets(tab, autumn, ".credits tbody tr")[2]
    == "Kettle Bridge Steel girders Oct 1 All 4 installments 2652 $14,800.00"
  expect tab.texts(css(".accounts :is(tbody, tfoot) tr"))[2..] == [
    "Cedar Line $6,541.99 $14,800.00 −$8,258.01",
    "Dunmore Timber $4,104.42 $1,640.00 $2,464.42",
    "Kettle Forest Trust $1,260.00 $19,880.75 −$18,620.75",
    "Less what's for later installments $0.00 −$11,100.00 $11,100.00",
    "Everyone $31,570.75 $31,570.75 $0.00",
  ]

  expect on_sheets(tab, winter, ".credits") == ["", "", "", ""]
  expect tab.texts(css(".accounts :is(tbody, tfoot) tr"))[4..]
    == ["Kettle Forest Trust $3,700.00 $3,700.00 $0.00", "Everyone $3,700.00 $3,700.00 $0.00"]
  expect balances_in(tab, winter) == balances_in(tab, autumn)
}

test "a late upgrade is adjusted for in its closed periods, and charged as usual in the rest" {
  set_time_limit(120s)
  tab = open_tab("/?screen=statements")
  close_period(tab, autumn)
  tab.click("Costs")
  tab.click("Add a cost")
  tab.type("Work done", "New deck")
  tab.type(css("dialog [name=stretch]"), "Kettle Bridge")
  tab.type(css("dialog [name=date]"), "2026-09-01")
  tab.type("Amount ($)", "1080")
  tab.type("Kind of cost", "Bridge upgrade")
  tab.type("Old limit for a loaded truck (t)", "46")
  tab.type(periods_field, "3")
  tab.type("Already paid by", "Alder & Sons")
  tab.click("Save")
  tab.click("Save as late")
  for (period, late, total) in [
    (summer, 1, "6 bills, for $9,175.00 in all, not counting 1 entered late"),
    (autumn, 1, "12 bills, for $42,670.75 in all, not counting 1 entered late"),
    (winter, 0, "1 bill, for $360.00 in all"),
  ] {
    show_period(tab, period)
    expect tab.is_visible(total) and tab.count(css(".late")) == late
  }

  expect balances_in(tab, autumn) == autumn_balances and shares_in(tab, autumn) == autumn_shares
  first = "New deck Kettle Bridge, {summer} 1 of 3, of $1,080.00"
  second = "New deck Kettle Bridge, {autumn} 2 of 3, of $1,080.00"
  expect on_sheets(tab, winter, ".adjustments tbody tr") == [
    "{first} none $360.00 $0.00 $1,080.00",
    "{first} 15 of 15 loads over 46 t $360.00 $360.00 – | {second} 26 of 36 loads over 46 t $360.00 $260.00 –",
    "{second} 10 of 36 loads over 46 t $360.00 $100.00 –",
    "",
  ]
  expect tab.texts(css(".sheet.owner .adjustments :is(tbody, tfoot) tr"))[4..] == [
    "{second} Kettle Forest Trust $0.00 $360.00",
    "Less what's for later installments −$720.00",
    "Everyone $720.00 $720.00",
  ]

  // Reopening makes that period's installment an ordinary charge, and moves no balance in the end.
  latest = balances_in(tab, winter)
  reopen(tab, autumn)
  expect on_sheets(tab, autumn, ".adjustments .installment")
    == ["1 of 3, of $1,080.00", "1 of 3, of $1,080.00", "", ""]
  expect tab.texts(css(".charges .installment")) == ["2 of 3, of $1,080.00", "2 of 3, of $1,080.00"]
  expect balances_in(tab, winter) == latest
}
