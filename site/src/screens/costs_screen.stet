// The period's bills, in a table.
import fields
import icons { Icon }
import time { Date }
import extra/data_table { DataTable, column }
import ../forms/editor
import ../parts/colors { Legend }
import ../parts/heading { Heading }
import ../parts/installment_note { InstallmentNote }
import ../parts/late_badge { LateBadge }
import ../parts/share_bar { ShareBar }
import ../rules/records { Cost, CostId, Installment, Money }
import ../rules/sharing { Split }
import ../state/names { hauler_name, stretch_name }
import ../state/showing
import ../store
import ../words { and_late, bill_date, dollars, kind_name }

pub data CostRow {
  id: CostId,
  work: Text,
  invoice: Text,
  date: Date,
  stretch: Text,
  kind: Text,
  paid_by: Text,
  amount: Money,
  is_late: Bool,
}

pub CostRow is fields.Fields

fn row_for(installment: Installment) -> CostRow {
  cost = installment.cost
  CostRow {
    id: cost.id,
    work: cost.work,
    invoice: cost.invoice,
    date: cost.date,
    stretch: stretch_name(cost.stretch),
    kind: kind_name(cost.kind),
    paid_by: cost.paid_by.map(id => hauler_name(id)) else store.details.owner,
    amount: installment.amount(),
    is_late: installment.billed_in() > installment.period.number,
  }
}

pub view CostsScreen() {
  live installments = store.book.records.costs
    .filter(it => it.falls_in(showing.period))
    .map(cost => Installment { cost, period: showing.period })
  live rows = @installments.map(it => row_for(it))
  live columns = [
    column("work", "Work", cell_class: "wrap", also_shows: ["invoice"]),
    column("date", "Date"),
    column("stretch", "Stretch", filter: true),
    column("kind", "Kind", filter: true),
    column("paid_by", "Paid by", filter: true),
    column("split", "Split", width: 170, cell_class: "wide-only", has_data: false),
    column("amount", "Amount"),
    data_table.actions_column("Edit"),
  ]
  live table = data_table.table(@rows, row => "{row.id}", @columns, default_sort: "date")
  live total = dollars(showing.settlement.whole_tally().cost)
  live count = showing.settlement.splits.size.with_noun("bill", "bills")
  live late = and_late(@rows.count(row => row.is_late))

  <Heading title="Costs" subtitle="{@count}, for {@total} in all{@late}">
    <button class="primary" on.click={editor.add_cost()}>
      <Icon name={icons.plus}/>"Add a cost"
    </button>
  </Heading>
  <section class="panel">
    <DataTable table={@table} label="Costs" empty="No costs are dated in {showing.period.title()}.">
      view cell(row, field) {
        entry = @installments.first_where(it => it.cost.id == row.id)
        match field {
          "work" => <span>
            {row.work} if not row.invoice.is_empty() {
              <small class="muted">" #{row.invoice}"</small>
            }
            if row.is_late { <LateBadge/> }
            if entry is some(it) { <InstallmentNote installment={it}/> }
          </span>
          "date" => "{bill_date(row.date, showing.period)}"
          "amount" => "{dollars(row.amount)}"
          "split" => if split_of(row.id) is some(split) {
            <ShareBar
              charges={split.shares.map(it => it.amount)}
              left_to_owner={split.left_to_owner}
            />
          }
          "actions" => if entry is some(it) {
            <EditButton cost={it.cost}/>
          }
          else => "{@table.cell_text(row, field)}"
        }
      }
    </DataTable>
    <div class="wide-only"><Legend/></div>
  </section>
}

fn split_of(id: CostId) -> Split? {
  showing.settlement.splits.first_where(it => it.installment.cost.id == id)
}

view EditButton(cost: Cost) {
  <button class="ghost icon small" aria-label="Edit {cost.work}" on.click={editor.edit_cost(cost)}>
    <Icon name={icons.pencil}/>
  </button>
}
