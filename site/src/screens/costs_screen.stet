// The period's bills, in a table.
import fields
import icons { Icon }
import time { Date }
import extra/data_table { DataTable, column }
import ../forms/editor
import ../parts/colors { Legend }
import ../parts/heading { Heading }
import ../parts/share_bar { ShareBar }
import ../rules/records { Cost, CostId, Money }
import ../rules/sharing { Split }
import ../store
import ../words { dollars, kind_name, short_date }

pub data CostRow {
  id: CostId,
  work: Text,
  invoice: Text,
  date: Date,
  stretch: Text,
  kind: Text,
  paid_by: Text,
  amount: Money,
}

pub CostRow is fields.Fields

fn row_for(cost: Cost) -> CostRow {
  CostRow {
    id: cost.id,
    work: cost.work,
    invoice: cost.invoice,
    date: cost.date,
    stretch: store.stretch_name(cost.stretch),
    kind: kind_name(cost.kind),
    paid_by: cost.paid_by.map(id => store.hauler_name(id)) else store.details.owner,
    amount: cost.amount,
  }
}

pub view CostsScreen() {
  live rows = store.settlement.splits.map(it => row_for(it.cost))
  live columns = [
    column("work", "Work", cell_class: "wrap", also_shows: ["invoice"]),
    column("date", "Date"),
    column("stretch", "Stretch", filter: true),
    column("kind", "Kind", filter: true),
    column("paid_by", "Paid by", filter: true),
    column("split", "Split", width: 170, cell_class: "wide-only", has_data: false),
    column("amount", "Amount"),
    data_table.actions_column("Edit"),
  ]
  live table = data_table.table(@rows, row => "{row.id}", @columns, default_sort: "date")
  live total = dollars(store.settlement.whole_tally().cost)

  <Heading title="Costs" subtitle="{@rows.size.with_noun("bill", "bills")}, for {@total} in all">
    <button class="primary" on.click={editor.add_cost()}>
      <Icon name={icons.plus}/>"Add a cost"
    </button>
  </Heading>
  <section class="panel">
    <DataTable table={@table} label="Costs" empty="No costs are dated in {store.period.title()}.">
      view cell(row, field) {
        match field {
          "work" => <span>
            {row.work} if not row.invoice.is_empty() {
              <small class="muted">" #{row.invoice}"</small>
            }
          </span>
          "date" => "{short_date(row.date)}"
          "amount" => "{dollars(row.amount)}"
          "split" | "actions" => if split_of(row.id) is some(split) {
            <SplitCell split={split} field={field}/>
          }
          else => "{@table.cell_text(row, field)}"
        }
      }
    </DataTable>
    <div class="wide-only"><Legend/></div>
  </section>
}

fn split_of(id: CostId) -> Split? { store.settlement.splits.first_where(it => it.cost.id == id) }

view SplitCell(split: Split, field: Str) {
  if field == "split" {
    <ShareBar charges={split.shares.map(it => it.amount)} left_to_owner={split.left_to_owner}/>
  } else {
    <button
      class="ghost icon small"
      aria-label="Edit {split.cost.work}"
      on.click={editor.edit_cost(split.cost)}
    >
      <Icon name={icons.pencil}/>
    </button>
  }
}
