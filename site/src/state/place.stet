// Where in the browser the book is kept.
import page { StorageArea }

pub const book_key = "road-book"

pub var area = move_to_lasting_area()

// Only `:unsent` outlasts a crash, but the page's first version used `:local`. A book that's there
// is moved, unless there's no room for a second copy.
fn move_to_lasting_area() -> StorageArea {
  if Storage.get(:unsent, book_key) is none and Storage.get(:local, book_key) is some(text) {
    if not Storage.set(:unsent, book_key, text) { return :local }
    _ = Storage.set(:local, book_key, none)
  }

  :unsent
}

// What's there now, whichever tab saved it.
pub fn stored_text() -> Text? { Storage.get(@area, book_key) }
