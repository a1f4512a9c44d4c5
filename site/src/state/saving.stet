// Saves the book, and notices when another tab has. The slot is private, and only `save` writes to
// it, so no change can skip the check for another tab's work.
import storage
import ../example { example_book }
import ../rules/book { Book }
import ./history
import ./place { book_key, stored_text }

// Undo would erase what another tab has done, so that ends the history.
live slot =
  storage.slot(book_key, example_book(), area: place.area, on.outside_change: history.forget())

live other_tabs = storage.watch(book_key, on.outside_change: check_if_overtaken())

pub live book = @slot.value

pub live is_unreadable = @slot.is_unreadable
pub live is_unsaved = @slot.has_failed
pub live is_example = @slot.found is none

// Replaces the newest book with what `next` makes of it, and returns the one that it replaced.
pub fn save<E>(next: pure fn(Book) -> Book fails E) -> Book fails E {
  before = @slot.change(it => replace(edit it, next(it)))
  check_if_overtaken()
  before
}

// A tab that the browser had frozen may not have heard of another's change. So this reads what's
// saved, and ends the history if that has changed.
pub fn catch_up() {
  @slot.read_again()
  check_if_overtaken()
}

// Whether another tab has saved while this one has changes that it couldn't save.
pub var is_overtaken = false

data Stored { text: Text? }

// What was in storage when this tab's saves began to fail, or none while they succeed.
var last_stored: Stored? = none

// The slot keeps an unsaved book in place of another tab's, and reports no outside change. So this
// looks at the storage itself.
fn check_if_overtaken() {
  if not @is_unsaved {
    (@last_stored, @is_overtaken) = (none, false)
    return
  }

  stored = Stored { text: stored_text() }
  if @last_stored is none { @last_stored = stored }
  @is_overtaken = @last_stored != stored
  if @is_overtaken { history.forget() }
}
