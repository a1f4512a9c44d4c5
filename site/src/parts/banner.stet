// Says when the road that's showing isn't saved, or isn't the person's own.
import ../forms/editor
import ../state/saving
import ../state/unreadable
import ./book_menu { download_unreadable }

pub view Banner() {
  // The notice of a failed save comes only once, and can be dismissed.
  if saving.is_overtaken {
    <p class="alert danger no-print" role="alert">
      "Your latest changes couldn't be saved, and another tab has changed the road since. A copy from this tab lacks that tab's changes. Reloading shows them, and drops your unsaved ones."
    </p>
  } else if saving.is_unsaved {
    <p class="alert danger no-print">
      "Your latest changes couldn't be saved in this browser, and will be lost when you leave. To keep them, save a copy from the menu."
    </p>
  } else if saving.is_unreadable {
    <p class="alert danger no-print" role="alert">
      "The road that this browser had saved can't be read, so this is the example. If you saved a copy, open that from the menu. "
      if unreadable.texts.last() is some(text) {
        <button class="link" on.click={download_unreadable(text)}>"Download its text"</button>
      }
    </p>
  } else if saving.is_example {
    <p class="banner no-print">
      "This road is an example, so try anything. "
      <button class="link" on.click={editor.open(:details(none))}>"Start your own"</button>
    </p>
  }
}
