// Collects the saved roads that couldn't be read, so that they can be downloaded.
import json
import page { StorageArea }
import storage
import ../rules/book { Book }
import ./place { book_key, stored_text }
import ./saving

// These are oldest first.
pub var texts = List<Text>()

live other_tabs = storage.watch(book_key, on.outside_change: find_texts())

task follow_the_book {
  restart on saving.is_unreadable, saving.book

  find_texts()
}

// The slot sets such a text aside under a key of its own, once there's room to save over it.
fn find_texts() {
  var found = List<Text>()
  for area in [StorageArea.local, :unsent] {
    for key in Storage.keys(area).filter(it => it.starts_with("{book_key}.unread")) {
      found.push(Storage.get(area, key) else continue)
    }
  }

  if (saving.is_unreadable or saving.is_unsaved) and stored_text() is some(text) {
    if json.try_decode<Book>(text) is none { found = found.filter(it => it != text) + [text] }
  }

  @texts = found
}
