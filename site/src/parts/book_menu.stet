// The menu for the book as a whole: its details, and keeping or opening a copy.
import browser
import icons { Icon }
import json
import widgets/dialog
import widgets/menus { Menu, MenuItem }
import ../example { example_book }
import ../forms/editor
import ../rules/book { Book }
import ../state/unreadable
import ../store

pub view BookMenu() {
  <Menu class="ghost icon" aria-label="Road menu">
    view label() { <Icon name={icons.ellipsis}/> }
    <MenuItem on.click={editor.open(:details(store.details))}>
      <Icon name={icons.settings_2}/>"Road details"
    </MenuItem>
    <MenuItem on.click={download()}><Icon name={icons.download}/>"Save a copy"</MenuItem>
    <MenuItem on.click={editor.open(:saved_copy)}>
      <Icon name={icons.folder_open}/>"Open a copy"
    </MenuItem>
    <MenuItem on.click={editor.open(:details(none))}>
      <Icon name={icons.file_plus}/>"Start a new road"
    </MenuItem>
    <MenuItem on.click={show_example()}><Icon name={icons.trees}/>"Load the example"</MenuItem>
    for at, text in unreadable.texts key at {
      <MenuItem class="unreadable" on.click={download_unreadable(text)}>
        <Icon name={icons.file_x}/>
        if unreadable.texts.size == 1 {
          "Download the unreadable road"
        } else {
          "Download unreadable road {at + 1}"
        }
      </MenuItem>
    }
  </Menu>
}

fn download() {
  Files.download(File([json.encode(store.book)], "{store.details.title}.json"))
}

pub fn download_unreadable(text: Str) { Files.download(File([text], "Unreadable road.txt")) }

action show_example() {
  skip if running

  detail = "It replaces {store.details.title}. To keep that, first save a copy."
  if await dialog.confirm(
    "Load the example?",
    detail: detail,
    accept: "Replace it",
    is_destructive: true,
  ) {
    store.start_over(example_book(), "Loaded the example.")
  }
}
