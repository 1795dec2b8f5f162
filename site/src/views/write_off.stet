// The button that writes off a client's old bills, and the question that it asks first.
import extra/data_table { Column, column }
import widgets/dialog { AlertDialog }
import ../rules/copies { Copies }
import ../rules/figures { money, short_date }
import ../rules/write_offs { OldMoney, write_offs }
import ../state/calendar
import ../state/dashboard
import ../state/editing
import ../state/library
import ../state/saving
import ./pager { Pager }
import ./unsaved { Unsaved }

const first_page = data_table.Query { page_size: 100 }

const columns: List<Column> = [
  column("bill", "Bill", sortable: false),
  column("matter.title", "Matter", sortable: false, cell_class: "wrap"),
  column("days", "Days old", sortable: false),
  column("cents", "Amount", sortable: false),
]

type Offer = blocked(reason: Text) | ready(OldMoney)

// It doesn't follow the books, so what's confirmed is what was shown, whatever another tab does.
data Question { found: OldMoney, approvers: List<Text>, seen: Copies }

live clients = dashboard.filter.choices.filter(choice => choice.dimension == :client)

live offer: Offer = if @clients.size != 1 {
  :blocked("Choose one client to write off its old bills.")
} else {
  match editing.lock {
    :unreadable_sheet =>
      :blocked("To write anything off, first open other books, or go back to the sample.")
    :past => :blocked("Nothing can be written off in the past.")
    :unlocked =>
      offer_of(OldMoney.of(library.books, dashboard.all_trails, @clients[0].name, calendar.day))
  }
}

fn offer_of(found: OldMoney) -> Offer {
  if not found.unpaid.is_empty() { return :ready(found) }
  :blocked(
    "There's nothing to write off, since {found.client} has no unpaid bill over 90 days old.{work_that_stays(found)}"
  )
}

fn work_that_stays(found: OldMoney) -> Text {
  if found.unbilled == 0 { return "" }
  " Its {money(found.unbilled)} of unbilled work over 90 days old stays, because unbilled work is never counted as lost. To give up on that, bill it, and write it off on that bill."
}

pub view WriteOff() {
  var question: Question? = none

  fn ask() {
    :ready(found) = @offer else return
    @question = Question { found, approvers: library.approvers, seen: saving.copies }
  }

  fn confirm(approver: Str) {
    asked = @question.take() else return
    changes = write_offs(asked.found.unpaid, asked.found.day, approver)
    _ = editing.submit(:add(changes), asked.seen)

    // The focus can't go back to the button once it has nothing to write off.
    Window.focus("write-off")
  }

  <div id="write-off" class="offer" tabindex="-1">
    <button
      class="small"
      aria-describedby="write-off-hint"
      disabled={@offer is not :ready(_)}
      on.click={ask()}
    >
      "Write off over 90 days"
    </button>
    <p id="write-off-hint" class="muted">
      match @offer {
        :blocked(reason) => "{reason}"
        :ready(
          found
        ) => "{found.client} owes {money(found.unpaid.sum(it => it.cents))} on bills over 90 days old.{work_that_stays(found)}"
      }
    </p>
  </div>
  if @question is some(asked) {
    <Confirm
      found={asked.found}
      approvers={asked.approvers}
      on.confirm={confirm(value)}
      on.close={@question = none}
    />
  }
}

view Confirm(found: OldMoney, approvers: [Text], on.confirm: Text, on.close) {
  var approver = found.unpaid[0].matter.partner
  var query = first_page
  live table = data_table.table(
    found.unpaid,
    row => row.bill else "",
    columns,
    @query,
    on.query: @query = value,
  )

  <AlertDialog
    class="roomy question"
    aria-labelledby="write-off-title"
    aria-describedby="write-off-totals"
    on.close={on.close()}
  >
    <hgroup>
      <h2 id="write-off-title">
        "Write off {found.unpaid.size.with_noun("old bill", "old bills")} for {found.client}?"
      </h2>
      <p>
        "The list has all of its unpaid bills over 90 days old, whatever the other filters or the band. Each write-off will be dated {short_date(found.day)}, and can be undone on its bill."
      </p>
    </hgroup>
    <Unsaved/>
    <div id="old-bills" class="stack">
      <data_table.Table
        table={@table}
        label="Bills to write off"
        cards={false}
        class="bills wrap-headings"
      >
        view cell(row, field) {
          match field {
            "bill" => "{row.bill else ""}"
            "days" => "{row.days.with_commas()}"
            "cents" => "{money(row.cents)}"
            else => "{row.matter.title} · {row.matter.partner}"
          }
        }
      </data_table.Table>
      <Pager table={@table} label="Pages of bills to write off"/>
    </div>
    <div id="write-off-totals" class="stack">
      <dl>
        <div><dt>"Total to write off"</dt><dd>{money(found.unpaid.sum(it => it.cents))}</dd></div>
        <div><dt>"Still outstanding"</dt><dd>{money(found.left)}</dd></div>
      </dl>
      if found.unbilled > 0 { <p class="muted">{work_that_stays(found).trim()}</p> }
    </div>
    <label>
      "Approved by"
      <select value={edit @approver}>
        for name in approvers { <option value={name}>{name}</option> }
      </select>
    </label>
    <footer>
      // A second press of Enter mustn't write anything off.
      <button autofocus on.click={on.close()}>"Cancel"</button>
      <button class="danger" on.click={on.confirm(@approver)}>"Write them off"</button>
    </footer>
  </AlertDialog>
}
