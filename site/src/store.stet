// The book, which is saved in the browser.
import json
import page { StorageArea }
import storage
import extra/undo
import widgets/toasts
import ./example { example_book }
import ./rules/book { Book }
import ./rules/changes { Change }
import ./rules/ledger { Ledger }
import ./rules/meanwhile { changed_since }
import ./state/showing

const undo_steps = 50
const book_key = "road-book"

var history = undo.History<Book>.new(max_steps: undo_steps)

var area = move_to_lasting_area()

// Undo would erase what another tab has done, so that ends the history.
live slot = storage.slot(book_key, example_book(), area: @area, on.outside_change: forget_history())

// Returns where the book is kept. Only `:unsent` outlasts a crash, but the page's first version
// used `:local`. A book that's there is moved, unless there's no room for a second copy.
fn move_to_lasting_area() -> StorageArea {
  if Storage.get(:unsent, book_key) is none and Storage.get(:local, book_key) is some(text) {
    if not Storage.set(:unsent, book_key, text) { return :local }
    _ = Storage.set(:local, book_key, none)
  }

  :unsent
}

// The text of each saved road that couldn't be read, oldest first.
pub var unreadable_texts = List<Text>()

live other_tabs = storage.watch(book_key, on.outside_change: hear_other_tab())

fn hear_other_tab() {
  find_unreadable_texts()
  check_if_overtaken()
}

task follow_unreadable_texts {
  restart on @slot.is_unreadable, @slot.value

  find_unreadable_texts()
}

// The slot sets such a text aside under a key of its own, once there's room to save over it.
fn find_unreadable_texts() {
  var texts = List<Text>()
  for place in [StorageArea.local, :unsent] {
    for key in Storage.keys(place).filter(it => it.starts_with("{book_key}.unread")) {
      texts.push(Storage.get(place, key) else continue)
    }
  }

  if (@is_unreadable or @is_unsaved) and Storage.get(@area, book_key) is some(text) {
    if json.try_decode<Book>(text) is none { texts = texts.filter(it => it != text) + [text] }
  }

  @unreadable_texts = texts
}

data Stored { text: Text? }

// What was in storage when this tab's saves began to fail, or none while they succeed.
var last_stored: Stored? = none

// Whether another tab has saved while this one has changes that it couldn't save.
pub var is_overtaken = false

// The slot keeps an unsaved book in place of another tab's, and reports no outside change. So this
// looks at the storage itself, and has to be called after each save.
fn check_if_overtaken() {
  if not @is_unsaved {
    (@last_stored, @is_overtaken) = (none, false)
    return
  }

  stored = Stored { text: Storage.get(@area, book_key) }
  if @last_stored is none { @last_stored = stored }
  @is_overtaken = @last_stored != stored
  if @is_overtaken { forget_history() }
}

pub live is_unreadable = @slot.is_unreadable
pub live is_unsaved = @slot.has_failed
pub live is_example = @slot.found is none

pub live book = @slot.value
pub live details = @book.records.details
pub live haulers = @book.records.haulers

pub live can_undo = @history.can_undo()
pub live can_redo = @history.can_redo()

pub live ledger = Ledger.of(@book)

// Makes a change and saves it, or fails with a `Refusal` and leaves the book alone. `seen` is
// the book that the person was looking at when they began the change. Any `news` is shown in a
// notice, which offers Undo only if this call added a step to take back.
pub fn make(change: Change, seen: Book, news: Str? = none) {
  // Deleting the latest entry shouldn't move the page to another period.
  showing.hold_period()
  before = @slot.change(it => replace(edit it, changed_since(seen, it, change)))
  offer_undo.stop()
  has_changed = before != @book
  if has_changed { @history.record(before) }
  check_if_overtaken()

  text = news else return
  if has_changed and @can_undo { offer_undo(text) } else { toasts.show(text) }
}

pub fn start_over(other: Book, news: Str) {
  make(:start_over(other), copy @book, news: news) catch _ {
    panic("a whole book is never refused")
  }

  showing.follow_latest_entry()
}

// A tab that the browser had frozen may not have heard of another's change. So this reads what's
// saved, and ends the history if that has changed.
pub fn catch_up() {
  @slot.read_again()
  check_if_overtaken()
}

pub fn undo_change() {
  catch_up()
  var restored = copy @book
  if @history.undo(edit restored) { restore(restored) }
}

pub fn redo_change() {
  catch_up()
  var restored = copy @book
  if @history.redo(edit restored) { restore(restored) }
}

fn restore(restored: Book) {
  offer_undo.stop()
  @slot.set(restored)
  check_if_overtaken()
}

fn forget_history() {
  offer_undo.stop()
  @history.clear()
}

// Reports the change that was just made. Any later change stops this, so its button can't undo
// something else.
action offer_undo(news: Text) {
  restart if running

  if await toasts.show_with_button(news, "Undo") { undo_change() }
}

// Ids are random so that two tabs can't give the same one to different records.
pub fn fresh_id() -> Int { Random.below(1 << 40) }
