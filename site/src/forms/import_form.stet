// Adds many loads at once. Nothing is added until every row is right.
import uploads
import ../rules/tickets { Reading, heading, read_tickets }
import ../store
import ../words { load_count }
import ./editor
import ./form_parts { FormDialog, one_file_only }

const most_mistakes_shown = 4

pub view ImportForm() {
  var text = ""
  var problem: Text? = none
  var first_id = store.fresh_id()
  live reading = if @text.is_blank() {
    Reading {}
  } else {
    read_tickets(store.book, @text, @first_id)
  }

  action read(files: List<File>) {
    restart if running

    if files.size > 1 {
      @problem = one_file_only
    } else if await Files.read_text(files.first() else return) is some(found) {
      (@text, @problem) = (found, none)
    } else {
      @problem = "That file isn't text. Save it as CSV in UTF-8."
    }
  }

  fn save() {
    loads = copy @reading.loads
    latest = loads.max_by(load => load.date.day_number()) else return
    editor.commit(:put_loads(loads))
    store.show_day(latest.date)
    store.offer_undo("Added {load_count(loads.size)}.")
  }

  <FormDialog title="Import scale tickets">
    <form on.submit={save()}>
      <uploads.DropZone on.files={read(value)}>
        <label>
          "Paste rows from a spreadsheet, or drop a CSV file"
          <textarea
            class="rows"
            wrap="off"
            spellcheck="false"
            placeholder={sample()}
            value={edit @text}
            on.input={@problem = none}
            autofocus
          ></textarea>
        </label>
      </uploads.DropZone>
      <p class="hint">
        "The first row names the columns: date, hauler, site, timber, gross and ticket. Weights are in tonnes."
      </p>
      if @problem is some(message) { <p class="alert danger" role="alert">{message}</p> }
      <Findings reading={@reading}/>
      <footer>
        <uploads.FileButton
          class="ghost aside"
          accept=".csv,.tsv,.txt"
          multiple={false}
          on.files={read(value)}
        >
          "Choose a file"
        </uploads.FileButton>
        <button type="button" on.click={editor.close()}>"Cancel"</button>
        <button
          class="primary"
          disabled={@reading.loads.is_empty() or not @reading.mistakes.is_empty()}
        >
          "Add {load_count(@reading.loads.size)}"
        </button>
      </footer>
    </form>
  </FormDialog>
}

fn sample() -> Text {
  hauler = store.haulers.first()?.name else "Hauler"
  "{heading}\n{store.usual_date},{hauler},{store.sites.first()?.site else "Site"},28.4,44.1,5001"
}

view Findings(reading: Reading) {
  unticketed = reading.loads.count(load => load.ticket_key() is none)
  unshown = reading.mistakes.size - most_mistakes_shown

  <ul class="findings" aria-live="polite">
    for at, mistake in reading.mistakes if at < most_mistakes_shown key at {
      <li class="danger">"Line {mistake.line}: {mistake.message}"</li>
    }
    if unshown > 0 {
      <li class="danger">"And {unshown.with_noun("more mistake", "more mistakes")}."</li>
    }
    if reading.known > 0 {
      <li>"Leaving out {reading.known.with_noun("ticket", "tickets")} already entered."</li>
    }
    if unticketed > 0 {
      <li class="warning">
        "{load_count(unticketed)} without a ticket can't be checked for repeats."
      </li>
    }
  </ul>
}
