// Opens a file that "Save a copy" made.
import json
import uploads
import ../rules/book { Book }
import ../store
import ./editor
import ./form_parts { FormDialog, one_file_only }

pub view OpenCopy() {
  var problem: Text? = none

  action read(files: List<File>) {
    restart if running

    if files.size > 1 {
      @problem = one_file_only
      return
    }

    text = await Files.read_text(files.first() else return)
    if json.try_decode<Book>(text else "") is some(book) {
      store.start_over(book, "Opened {book.records.details.title}.")
      editor.close()
    } else {
      @problem =
        "That isn't a road that this page saved, or it has been damaged. Nothing was changed."
    }
  }

  <FormDialog title="Open a copy">
    <div class="stack">
      <uploads.DropZone class="empty" on.files={read(value)}>
        <p>"Drop a saved copy here. It replaces {store.details.title}."</p>
        <uploads.FileButton accept=".json" multiple={false} on.files={read(value)}>
          "Choose a file"
        </uploads.FileButton>
      </uploads.DropZone>
      if @problem is some(message) { <p class="alert danger" role="alert">{message}</p> }
      <div class="row"><button class="end" on.click={editor.close()}>"Cancel"</button></div>
    </div>
  </FormDialog>
}
