// Adds many loads at once. Nothing is added until every row is right.
import calls
import locale
import uploads
import ../rules/records { Load }
import ../rules/repeats { rows_to_query }
import ../rules/tickets { Reading, heading, read_tickets }
import ../state/names { hauler_name, site_name }
import ../state/showing
import ../store
import ../words { load_count, tonnes }
import ./editor
import ./form_parts { FormDialog, one_file_only }
import ./questions { confirmed }

const most_mistakes_shown = 4

pub view ImportForm() {
  var text = ""
  var problem: Text? = none
  var first_id = store.fresh_id()
  live reading = if @text.is_blank() {
    Reading {}
  } else {
    read_tickets(store.book, @text, @first_id)
  }

  live repeats = rows_to_query(store.book.records.loads, @reading.loads)

  // These are whole rows, so that a tick can't pass to another row when the text changes.
  var ticked = Set<Load>()
  live chosen = without(@reading.loads, @repeats.filter(row => not @ticked.has(row)))

  action read(files: List<File>) {
    restart if running

    if files.size > 1 {
      @problem = one_file_only
    } else if await Files.read_text(files.first() else return) is some(found) {
      (@text, @problem) = (found, none)
    } else {
      @problem = "That file isn't text. Save it as CSV in UTF-8."
    }
  }

  fn save() {
    loads = copy @chosen
    change = await confirmed(:put_loads(loads)) else return
    if loads != @chosen {
      fail calls.invalid("Another tab has changed the loads. Look at these rows again.")
    }

    latest = loads.max_by(load => load.date.day_number()) else return
    editor.commit(change, news: "Added {load_count(loads.size)}.")
    showing.show_day(latest.date)
  }

  <FormDialog title="Import scale tickets">
    <form on.submit={await save()}>
      <uploads.DropZone on.files={read(value)}>
        <label>
          "Paste rows from a spreadsheet, or drop a CSV file"
          <textarea
            class="rows"
            wrap="off"
            spellcheck="false"
            placeholder={sample()}
            value={edit @text}
            on.input={@problem = none}
            autofocus
          ></textarea>
        </label>
      </uploads.DropZone>
      <p class="hint">
        "The first row names the columns: date, hauler, site, timber, gross and ticket. Weights are in tonnes."
      </p>
      if @problem is some(message) { <p class="alert danger" role="alert">{message}</p> }
      <Findings reading={Reading { ..@reading, loads: without(@reading.loads, @repeats) }}/>
      if not @repeats.is_empty() { <Repeats rows={@repeats} ticked={edit @ticked}/> }
      <footer>
        <uploads.FileButton
          class="ghost aside"
          accept=".csv,.tsv,.txt"
          multiple={false}
          on.files={read(value)}
        >
          "Choose a file"
        </uploads.FileButton>
        <button type="button" on.click={editor.close()}>"Cancel"</button>
        <button class="primary" disabled={@chosen.is_empty() or not @reading.mistakes.is_empty()}>
          "Add {load_count(@chosen.size)}"
        </button>
      </footer>
    </form>
  </FormDialog>
}

fn without(rows: [Load], others: [Load]) -> List<Load> {
  ids = Set.of(others.map(row => row.id))
  rows.filter(row => not ids.has(row.id))
}

fn sample() -> Text {
  hauler = store.haulers.first()?.name else "Hauler"
  "{heading}\n{showing.usual_date},{hauler},{showing.sites.first()?.site else "Site"},28.4,44.1,5001"
}

view Findings(reading: Reading) {
  unticketed = reading.loads.count(load => load.ticket.is_blank())
  unshown = reading.mistakes.size - most_mistakes_shown

  <ul class="findings" aria-live="polite">
    for at, mistake in reading.mistakes if at < most_mistakes_shown key at {
      <li class="danger">"Line {mistake.line}: {mistake.message}"</li>
    }
    if unshown > 0 {
      <li class="danger">"And {unshown.with_noun("more mistake", "more mistakes")}."</li>
    }
    if reading.known > 0 {
      <li>"Leaving out {reading.known.with_noun("ticket", "tickets")} already entered."</li>
    }
    if unticketed > 0 {
      <li class="warning">
        "{load_count(unticketed)} without a ticket can't be checked for repeats."
      </li>
    }
  </ul>
}

view Repeats(rows: [Load], edit ticked: Set<Load>) {
  fn tick(row: Load, is_ticked: Bool) {
    if is_ticked { @ticked.add(row) } else { _ = @ticked.swap_remove(row) }
  }

  <fieldset class="repeats">
    <legend>{rows.size.with_noun("likely repeat", "likely repeats")}</legend>
    <p class="muted">
      "Each matches a load that was entered without a ticket, and is left out unless you tick it."
    </p>
    for row in rows {
      <label>
        <input type="checkbox" checked={@ticked.has(row)} on.change={tick(row, checked)}/>
        {describe(row)}
      </label>
    }
  </fieldset>
}

fn describe(row: Load) -> Text {
  name = if row.ticket.is_empty() { "No ticket" } else { "Ticket {row.ticket}" }
  "{name}: {locale.date(row.date)}, {hauler_name(row.hauler)}, {site_name(row.start)}, {tonnes(row.timber)} of timber, {tonnes(row.gross)} loaded"
}
