import extra/data_table { Column, DataTable, Query, column }
import widgets/tabs
import ../rules/figures { short_date, two_places }
import ../rules/focus { Focus }
import ../rules/ledger { Sums, bill_rows, entry_rows }
import ../state/dashboard
import ../state/library
import ./amount { Amount }

table Listing | label: Str {
  bills       | "Bills"
  entries     | "Time entries"
}

const first_query = Query { page_size: 10 }

live has_focus = dashboard.focus != Focus {}
live usual_order = if @has_focus { "-sums.in_focus" } else { "-sums.lost" }

pub view Ledger() {
  var listing = Listing.bills

  <section class="panel" id="ledger">
    <header>
      <hgroup>
        <h2>"Behind the figures"</h2>
        <p>
          "These add up only the work that passes the filters. Open a bill to see where each cut landed."
        </p>
      </hgroup>
      <tabs.Tabs
        id="listing"
        aria-label="Listing"
        items={Listing.all}
        selected={@listing}
        on.select={@listing = value}
      >
        view label(tab) { {tab.label} }
      </tabs.Tabs>
    </header>
    <tabs.Panel id="listing">
      match @listing {
        :bills => <Bills/>
        :entries => <Entries/>
      }
    </tabs.Panel>
  </section>
}

view Bills() {
  var query = first_query
  live rows = bill_rows(library.books, dashboard.trails, dashboard.focus)
  live columns = [
    column("bill", "Bill"), column("date", "Issued"), column("client", "Client"),
    column("matter", "Matter"),
  ] + sum_columns()
  live table = data_table.table(
    @rows,
    row => row.bill,
    @columns,
    @query,
    default_sort: @usual_order,
    on.query: @query = value,
  )

  <DataTable table={@table} label="List of bills" empty="No bills match.">
    view cell(row, field) {
      match field {
        "bill" => <BillLink number={row.bill}/>
        "date" => "{short_date(row.date)}"
        "client" => "{row.client}"
        "matter" => {
          {row.matter}
          if row.is_fixed_fee { " " <span class="badge">"Fixed fee"</span> }
        }
        else => <Sum sums={row.sums} field={field}/>
      }
    }
  </DataTable>
}

view Entries() {
  var query = first_query
  live rows = entry_rows(dashboard.trails, dashboard.focus)
  live columns = [
    column("id", "Entry"),
    column("bill", "Bill"),
    column("date", "Date"),
    column("person", "Done by"),
    column("client", "Client"),
    column("task", "Task"),
    column("note", "Note", hidden: true),
    column("hundredths", "Hours", searchable: false),
  ] + sum_columns()
  live table = data_table.table(
    @rows,
    row => row.id,
    @columns,
    @query,
    default_sort: @usual_order,
    on.query: @query = value,
  )

  <DataTable table={@table} label="List of time entries" empty="No time entries match.">
    view cell(row, field) {
      match field {
        "bill" => if row.bill is some(number) {
          <BillLink number={number}/>
        } else {
          <span class="muted">"Unbilled"</span>
        }
        "date" => "{short_date(row.date)}"
        "hundredths" => "{two_places(row.hundredths)}"
        "id" | "person" | "client" | "task" | "note" => "{@table.cell_text(row, field)}"
        else => <Sum sums={row.sums} field={field}/>
      }
    }
  </DataTable>
}

view BillLink(number: Str) {
  <button class="link" aria-label="Open bill {number}" on.click={dashboard.open_bill(number)}>
    {number}
  </button>
}

fn sum_columns() -> List<Column> {
  var labels: List<(Text, Text)> = [
    ("standard", "Recorded"), ("gain", "Gain"), ("lost", "Lost"), ("outstanding", "Outstanding"),
    ("cash", "Cash"),
  ]
  if dashboard.focus.approver is some(name) {
    labels.insert(0, ("in_focus", "By {name}"))
  } else if dashboard.focus.step is some(step) {
    labels.insert(0, ("in_focus", step.label))
  }

  labels.map(((field, label)) => column("sums.{field}", label, searchable: false))
}

view Sum(sums: Sums, field: Str) {
  match field {
    "sums.in_focus" => <b><Amount cents={sums.in_focus}/></b>
    "sums.standard" => <Amount cents={sums.standard}/>
    "sums.gain" => <Amount cents={sums.gain}/>
    "sums.lost" => <Amount cents={sums.lost}/>
    "sums.outstanding" => <Amount cents={sums.outstanding}/>
    else => <Amount cents={sums.cash}/>
  }
}
