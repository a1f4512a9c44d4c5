// What the page tests share.
import json
import test_tabs { BrowserTab, css, open_blank_tab, open_tab }
import ./rules/book { Book }
import ./rules/creek { creek }
import ./rules/tickets { heading }

// Opens the page with `book` saved in the browser. A blank tab can't write to `:unsent`, so this
// leaves the page to move it there.
pub fn open_book(book: Book, address: Str = "/") -> BrowserTab {
  tab = open_blank_tab()
  tab.store(:local, "road-book", json.encode(book))
  tab.visit(address)
  tab
}

pub fn open_creek(address: Str = "/") -> BrowserTab { open_book(creek(), address: address) }

// How wide an element is drawn, as a whole percentage of another. Both are CSS selectors.
pub fn percent_as_wide(tab: BrowserTab, part: Str, whole: Str) -> Text {
  (100.0 * tab.bounding_box(css(part)).width / tab.bounding_box(css(whole)).width).to_fixed(0)
}

// The parts of the share bar that's inside `place`: Ash's, Bell's, Cole's and then the owner's.
pub fn bar_cents(tab: BrowserTab, place: Str) -> List<Int> {
  ["hauler-0", "hauler-1", "hauler-2", "owner"].map(payer => {
    part = css("{place} .share-bar .{payer}")
    if tab.count(part) == 0 { return 0 }
    (_, grow) = (tab.attribute(part, "style") else "").cut(':')
    (grow else "").replace(";", "").trim().to_int() else panic("a part grows by its cents")
  })
}

// The example's shares: Alder's, Boreal's, Cedar's, Dunmore's and the owner's.
pub const summer_shares: List<Text> = ["$2,069.24", "$3,039.55", "$2,691.21", "$0.00", "$1,375.00"]

pub const autumn_shares: List<Text> = [
  "$5,818.57", "$21,862.44", "$9,625.32", "$4,104.42", "$1,260.00",
]

// The autumn's, once Lakeshore has branched from South Fork since November 16.
pub const rerouted_shares: List<Text> = [
  "$5,666.66", "$23,686.75", "$8,155.56", "$3,901.78", "$1,260.00",
]

pub fn add_hauler(tab: BrowserTab, name: Str) {
  tab.click("Add a hauler")
  tab.type("Company", name)
  tab.click("Save")
}

pub fn from_menu(tab: BrowserTab, item: Str) {
  tab.click("Road menu")
  tab.click(item)
}

pub fn change_detail(tab: BrowserTab, field: Str, text: Str) {
  from_menu(tab, "Road details")
  tab.type(field, text)
  tab.click("Save")
}

pub fn rename_road(tab: BrowserTab, name: Str) { change_detail(tab, "Name of the road", name) }

pub fn change_cycle(tab: BrowserTab, label: Str) { change_detail(tab, "Statements go out", label) }

// Its mill and its owner have the same name.
pub fn start_road(tab: BrowserTab, name: Str) {
  from_menu(tab, "Start a new road")
  for field in ["Name of the road", "Mill", "Owner"] { tab.type(field, name) }
  tab.click("Save")
}

pub fn load_example(tab: BrowserTab) {
  from_menu(tab, "Load the example")
  tab.click("Replace it")
}

// Returns the text of the file that's downloaded.
pub fn save_copy(tab: BrowserTab) -> Text {
  earlier = tab.downloads().size
  from_menu(tab, "Save a copy")
  [file] = tab.downloads()[earlier..] else panic("one file is saved")
  file.body.utf8() else panic("a copy is text")
}

pub fn open_copy(tab: BrowserTab, text: Str) {
  tab.add_file("copy.json", "application/json", text.bytes)
  from_menu(tab, "Open a copy")
  tab.drop_files(css(".drop-zone"), ["copy.json"])
}

pub fn start_import(tab: BrowserTab) {
  tab.click("Loads")
  tab.click("Import")
}

// Starts an import of `rows`, with a line above them that names their columns.
pub fn paste_rows(tab: BrowserTab, rows: Str, columns: Str = heading) {
  start_import(tab)
  tab.type(css("textarea"), "{columns}\n{rows}")
}

pub fn show_period(tab: BrowserTab, title: Str) {
  tab.click(css(".period [aria-haspopup]"))
  tab.click(css("[role=menuitemradio]", text: title))
}

pub fn shares_in(tab: BrowserTab, period: Str) -> List<Text> {
  tab.click("Road")
  show_period(tab, period)
  tab.texts(css(".payers strong"))
}

pub fn drag(tab: BrowserTab, stretch: Str, parent: Str) {
  tab.drag(css(".outline .name", showing: stretch), css(".outline .name", showing: parent))
}

// Gives a stretch another parent in its form. It's a correction unless it has a date.
pub fn move_by_form(tab: BrowserTab, stretch: Str, parent: Str, from: Str? = none) {
  tab.click(css(".outline .name", showing: stretch))
  tab.click("Edit {stretch}")
  tab.type("Branches from", parent)
  tab.click(if from is none { "It corrects a mistake" } else { "It's a new route" })
  if from is some(date) { tab.type("First day of the new route", date) }
  tab.click("Save")
}

pub const summer = "Jul–Sep 2026"
pub const autumn = "Oct–Dec 2026"
pub const winter = "Jan–Mar 2027"

pub fn close_period(tab: BrowserTab, period: Str) {
  tab.click("Statements")
  show_period(tab, period)
  tab.click("Close the period")
}

pub fn reopen(tab: BrowserTab, period: Str) {
  show_period(tab, period)
  tab.click("Reopen the period")
  expect tab.has_text(css("dialog"), "statements that you've already sent must be replaced")
  tab.click("Reopen")
}

pub fn saved(tab: BrowserTab) -> Text { tab.stored(:unsent, "road-book") else "" }

// Opens the example, and closes Jul–Sep. A test's clock starts on 2027-03-01.
pub fn open_after_summer() -> BrowserTab {
  tab = open_tab("/?screen=statements")
  close_period(tab, summer)
  tab
}

// What each hauler's statement comes to.
pub fn balances_in(tab: BrowserTab, period: Str) -> List<Text> {
  tab.click("Statements")
  show_period(tab, period)
  tab.texts(css("[role=tab] .figure"))
}

// What's at `place` on each hauler's statement, with a bar between rows.
pub fn on_sheets(tab: BrowserTab, period: Str, place: Str) -> List<Text> {
  tab.click("Statements")
  show_period(tab, period)
  tab.click("All together")
  [0, 1, 2, 3].map(at => tab.texts(css(".sheet.hauler-{at} {place}")).join(" | "))
}

// The numbers at the top of the statements. It's "Draft" for a draft, and empty for no number.
pub fn numbers_in(tab: BrowserTab, period: Str) -> List<Text> {
  on_sheets(tab, period, ".kind").map(it => it.cut_text("·").0.replace("Statement", "").trim())
}

pub const summer_balances: List<Text> = ["$2,069.24", "$2,259.55", "$2,691.21", "$0.00"]
pub const autumn_balances: List<Text> = ["$5,437.81", "$20,221.99", "$12,316.53", "$2,464.42"]

pub fn record(
  tab: BrowserTab,
  hauler: Str,
  amount: Str,
  date: Str? = none,
  is_refund: Bool = false,
) {
  tab.click("Accounts")
  tab.click("Record a payment")
  tab.type("Hauler", hauler)
  if is_refund { tab.type("Direction", "Refund to them") }
  if date is some(day) { tab.type(css("dialog [name=date]"), day) }
  tab.type("Amount ($)", amount)
  tab.click("Save")
}

// What Accounts says that each hauler owes.
pub fn owing(tab: BrowserTab) -> List<Text> {
  tab.click("Accounts")
  tab.texts(css("[role=tab] .figure"))
}
