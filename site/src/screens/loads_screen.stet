// The period's loads, in a table.
import fields
import icons { Icon }
import time { Date }
import extra/data_table { DataTable, column }
import ../forms/editor
import ../parts/colors { Swatch }
import ../parts/heading { Heading }
import ../parts/late_badge { LateBadge }
import ../rules/records { Load, LoadId, Tonnes }
import ../rules/settlement { timber_of }
import ../state/names { hauler_name, site_name }
import ../state/showing
import ../store
import ../words { and_late, load_count, load_name, scale_weight, short_date, tonnes }

pub data LoadRow {
  id: LoadId,
  date: Date,
  ticket: Text,
  hauler: Text,
  color: Size,
  site: Text,
  timber: Tonnes,
  gross: Tonnes,
  is_late: Bool,
}

pub LoadRow is fields.Fields

fn row_for(load: Load) -> LoadRow {
  LoadRow {
    id: load.id,
    date: load.date,
    ticket: load.ticket,
    hauler: hauler_name(load.hauler),
    color: store.haulers.find_where(it => it.id == load.hauler) else 0,
    site: site_name(load.start),
    timber: load.timber,
    gross: load.gross,
    is_late: load.late_after is not none,
  }
}

pub view LoadsScreen() {
  live loads = showing.settlement.loads()
  live rows =
    store.book.records.loads.filter(it => showing.period.has(it.date)).map(load => row_for(load))
  live late = and_late(@rows.count(row => row.is_late))
  live columns = [
    column("date", "Date"),
    column("ticket", "Ticket"),
    column("hauler", "Hauler", filter: true),
    column("site", "From", filter: true),
    column("timber", "Timber"),
    column("gross", "Loaded truck"),
    data_table.actions_column("Edit"),
  ]
  live table =
    data_table.table(@rows, row => "{row.id}", @columns, default_sort: "-date", selectable: true)

  fn delete_selected() {
    ids = @table.selected_rows().map(row => row.id)
    news = "Deleted {load_count(ids.size)}."
    if editor.make_at_once(:remove_loads(ids), store.book, news) { @table.clear_selection() }
  }

  <Heading
    title="Loads"
    subtitle="{load_count(@loads.size)}, with {tonnes(timber_of(@loads))} of timber{@late}"
  >
    <button on.click={editor.open(:tickets)}><Icon name={icons.upload}/>"Import"</button>
    <button class="primary" on.click={editor.add_load()}>
      <Icon name={icons.plus}/>"Add a load"
    </button>
  </Heading>
  <section class="panel">
    <DataTable table={@table} label="Loads" empty="No loads are dated in {showing.period.title()}.">
      view cell(row, field) { <Cell row={row} field={field}/> }
      view buttons() {
        if @table.selected.size > 0 {
          <button class="danger small" on.click={delete_selected()}>
            "Delete {load_count(@table.selected.size)}"
          </button>
        }
      }
    </DataTable>
  </section>
}

view Cell(row: LoadRow, field: Str) {
  name = load_name(row.ticket, row.date, row.timber)

  match field {
    "date" => "{short_date(row.date)}"
    "ticket" => <span>
      {row.ticket} if row.is_late { <LateBadge/> }
    </span>
    "hauler" => <span><Swatch position={row.color}/>{row.hauler}</span>
    "site" => "{row.site}"
    "timber" => "{scale_weight(row.timber)}"
    "gross" => "{scale_weight(row.gross)}"
    else => <button
      class="ghost icon small"
      aria-label="Edit load {name}"
      on.click={editor.edit_load(row.id)}
    >
      <Icon name={icons.pencil}/>
    </button>
  }
}
