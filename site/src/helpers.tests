// What the page tests share.
import json
import test_tabs { BrowserTab, css, open_blank_tab }
import ./rules/book { Book }
import ./rules/creek { creek }

// Opens the page with `book` saved in the browser. A blank tab can't write to `:unsent`, so this
// leaves the page to move it there.
pub fn open_book(book: Book, address: Str = "/") -> BrowserTab {
  tab = open_blank_tab()
  tab.store(:local, "road-book", json.encode(book))
  tab.visit(address)
  tab
}

pub fn open_creek(address: Str = "/") -> BrowserTab { open_book(creek(), address: address) }

// How wide an element is drawn, as a whole percentage of another. Both are CSS selectors.
pub fn percent_as_wide(tab: BrowserTab, part: Str, whole: Str) -> Text {
  (100.0 * tab.bounding_box(css(part)).width / tab.bounding_box(css(whole)).width).to_fixed(0)
}

// The parts of the share bar that's inside `place`: Ash's, Bell's, Cole's and then the owner's.
pub fn bar_cents(tab: BrowserTab, place: Str) -> List<Int> {
  ["hauler-0", "hauler-1", "hauler-2", "owner"].map(payer => {
    part = css("{place} .share-bar .{payer}")
    if tab.count(part) == 0 { return 0 }
    (_, grow) = (tab.attribute(part, "style") else "").cut(':')
    (grow else "").replace(";", "").trim().to_int() else panic("a part grows by its cents")
  })
}
