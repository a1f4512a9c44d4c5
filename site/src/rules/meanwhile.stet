// A change is decided on from the book that's showing, and another tab may have changed that by the
// time it's made.
import ./book { Book }
import ./changes { Change, changed }
import ./records { Records }

// Makes a change to `book` that was decided on from `seen`.
pub fn changed_since(seen: Book, book: Book, change: Change) -> Book {
  claim if succeeds { changed(book, change) returns after and after == result }

  // Only starting over can undo something that the person never saw.
  claim if succeeds and change is not :start_over(_) {
    keeps_news(seen.records, book.records, result.records)
  }

  claim if (seen == book or change is :start_over(_)) and changed(book, change) returns _ {
    succeeds
  }

  changed(book, change)
}

// Whether `after` still has all that was entered, corrected or deleted between `seen` and `now`.
spec fn keeps_news(seen: Records, now: Records, after: Records) -> Bool {
  (now.details == seen.details or after.details == now.details)
    and keeps(seen.road.stretches, now.road.stretches, after.road.stretches, it => Int(it.id))
    and keeps(seen.haulers, now.haulers, after.haulers, it => Int(it.id))
    and keeps(seen.costs, now.costs, after.costs, it => Int(it.id))
    and keeps(seen.loads, now.loads, after.loads, it => Int(it.id))
}

spec fn keeps<T: Equal>(seen: [T], now: [T], after: [T], id_of: fn(T) -> Int) -> Bool {
  (every it in now { seen.has(it) or after.has(it) }) and every it in seen {
    now.any(other => id_of(other) == id_of(it)) or not after.any(other => id_of(other) == id_of(it))
  }
}
