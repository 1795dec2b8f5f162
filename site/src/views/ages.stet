// Outstanding money by age. Each band is a button that narrows its own list, and nothing else.
import extra/data_table { Column, Query, column }
import ../rules/ages { Band, Waiting, by_band, rows, unbilled_work, unpaid_balances }
import ../rules/figures { money, percent_of }
import ../state/calendar
import ../state/dashboard
import ../state/editing
import ../state/library
import ./pager { Pager }
import ./write_off { WriteOff }

table Stage | title: Str      | color: Literal  | nothing: Str {
  unbilled  | "Unbilled work" | "step-unbilled" | "No work here is waiting to be billed."
  unpaid    | "Unpaid bills"  | "step-owed"     | "No bill here is waiting to be paid."
}

const first_page = Query { page_size: 10 }

pub view Ages() {
  live unbilled = unbilled_work(dashboard.trails, calendar.day)
  live unpaid = unpaid_balances(library.books, dashboard.trails, calendar.day)

  <section class="panel" id="ages">
    <header>
      <hgroup>
        <h2>"What's getting old"</h2>
        <p>
          "Work ages from its own date, and a balance from its bill's. Choose a band to narrow its list."
        </p>
      </hgroup>
      match editing.lock {
        :unlocked => {}
        :unreadable_sheet => <p class="muted why">
          "To raise a bill, first open other books, or go back to the sample."
        </p>
        :past => <p class="muted why">
          "You're looking at the past, where no bill can be raised. "
          <button class="link" on.click={calendar.go_to_end()}>"Show the latest month"</button>
        </p>
      }
    </header>
    <WriteOff/>
    <div class="stages">
      <Aged stage={:unbilled} waiting={@unbilled}/>
      <Aged stage={:unpaid} waiting={@unpaid}/>
    </div>
  </section>
}

view Aged(stage: Stage, waiting: [Waiting]) {
  var chosen: Band? = none
  var query = first_page
  live amounts = by_band(waiting)
  live listed = rows(waiting, @chosen)
  live table =
    data_table.table(@listed, row => id_of(row), columns(stage), @query, on.query: @query = value)

  fn choose(band: Band?) {
    @chosen = band
    @query.page = 1
  }

  // Like any other choice, a band belongs to one set of books.
  task start_over {
    restart on library.sheet

    choose(none)
  }

  <div id={stage.name} class={stage.color}>
    <h3>{stage.title} " " <span>{money(@amounts.sum())}</span></h3>
    <div class="bands" role="group" aria-label="{stage.title} by age">
      for i, band in Band.all key i {
        <button
          class="plain band"
          class.passed-over={@chosen is not none and @chosen != band}
          aria-pressed={@chosen == band}
          on.click={choose(if @chosen == band { none } else { band })}
        >
          <span class="name">{band.label}</span>
          <span class="track">
            <span style.width="{percent_of(@amounts[i], @amounts.max() else 0)}%"></span>
          </span>
          " " <b>{money(@amounts[i])}</b>
        </button>
      }
    </div>
    <data_table.Table
      table={@table}
      label={stage.title}
      empty={stage.nothing}
      cards={false}
      class="waiting wrap-headings"
    >
      view cell(row, field) { <Cell row={row} field={field}/> }
    </data_table.Table>
    <Pager
      table={@table}
      label="Pages of {stage.title.lower_ascii()}"
      usual_size={first_page.page_size}
    />
  </div>
}

// The sizes keep apart two matters whose names would run together into the same text.
fn id_of(row: Waiting) -> Text {
  row.bill
    else [row.matter.client, row.matter.title, row.matter.partner]
      .map(name => "{name.size} {name}")
      .join("")
}

fn columns(stage: Stage) -> List<Column> {
  shared: List<Column> = [
    column("matter.client", "Matter", sortable: false, cell_class: "wrap"),
    column("days", "Days old", sortable: false),
    column("cents", "Amount", sortable: false),
  ]

  match stage {
    :unbilled => shared + [data_table.actions_column("Bill")]
    :unpaid => [column("bill", "Bill", sortable: false)] + shared
  }
}

view Cell(row: Waiting, field: Str) {
  match field {
    "days" => "{row.days.with_commas()}"
    "cents" => "{money(row.cents)}"
    "bill" => if row.bill is some(number) {
      <button
        class="link"
        aria-label="Open unpaid bill {number}"
        on.click={dashboard.open_bill(number)}
      >
        {number}
      </button>
    }
    "actions" => <button
      class="small"
      aria-label="Bill {row.matter.client}: {row.matter.title}, led by {row.matter.partner}"
      disabled={editing.lock != :unlocked}
      on.click={dashboard.open_draft(row.matter)}
    >
      "Bill"
    </button>
    else => <span class="matter">
      "{row.matter.client} "
      <small class="muted">"{row.matter.title} · {row.matter.partner}"</small>
    </span>
  }
}
