// The book as the screens read it, and the way to change it. The rest of the page's state is in
// state/.
import ./rules/book { Book }
import ./rules/changes { Change }
import ./rules/ledger { Ledger }
import ./rules/meanwhile { changed_since }
import ./state/history
import ./state/saving
import ./state/showing

pub live book = saving.book
pub live details = @book.records.details
pub live haulers = @book.records.haulers
pub live ledger = Ledger.of(@book)

// Makes a change and saves it, or fails with a `Refusal` and leaves the book alone. `seen` is
// the book that the person was looking at when they began the change. Any `news` is shown in a
// notice.
pub fn make(change: Change, seen: Book, news: Str? = none) {
  // Deleting the latest entry shouldn't move the page to another period.
  showing.hold_period()
  before = saving.save(newest => changed_since(seen, newest, change))
  history.add_step(before, news)
}

pub fn start_over(other: Book, news: Str) {
  make(:start_over(other), copy @book, news: news) catch _ {
    panic("a whole book is never refused")
  }

  showing.follow_latest_entry()
}

// Ids are random so that two tabs can't give the same one to different records.
pub fn fresh_id() -> Int { Random.below(1 << 40) }
