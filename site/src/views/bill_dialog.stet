import icons { Icon }
import widgets/dialog { Dialog }
import ../rules/bills { Bill }
import ../rules/changes { Change }
import ../rules/events { total_owed }
import ../rules/figures { money, short_date }
import ../rules/previews { preview }
import ../rules/statement { Item, history }
import ../state/calendar
import ../state/editing
import ../state/library
import ../state/saving
import ./bill_lines { BillLines }
import ./change_form { Answers, ChangeForm }
import ./dialog_header { DialogHeader }
import ./unsaved { Unsaved }

pub view BillDialog(bill: Bill, on.close) {
  var answers = Answers { entry: bill.entries[0].id, approver: bill.matter().partner }
  live lines = bill.trails(calendar.day)
  live outcome = preview(bill, calendar.day, @answers.action(), @answers.amount)
  live shares: List<Int> = if @outcome is :ready(_, cents, _) { cents } else { [] }
  live added_count = library.change_count_on(bill.terms.number)
  live is_raised = library.is_raised(bill.terms.number)
  live items = history(bill, calendar.day, is_raised: @is_raised)

  fn add() {
    :ready(event, _, _) = @outcome else return
    change = Change { bill: bill.terms.number, event }
    if editing.submit(:add([change]), saving.copies) { @answers.amount = "" }
  }

  <Dialog class="roomy bill" aria-label="Bill {bill.terms.number}" on.close={on.close()}>
    // A bill opens as it's raised, and a second press of Enter mustn't land on Undo.
    <DialogHeader
      title="{bill.matter().client}: {bill.matter().title}"
      detail="Bill {bill.terms.number} in full, issued {short_date(bill.terms.issued)}"
      starts_on_close={@is_raised}
      on.close={on.close()}
    >
      if @added_count > 0 and editing.lock == :unlocked {
        <button
          class="end"
          aria-label="Undo your last change"
          on.click={_ = editing.submit(:undo(bill.terms.number), saving.copies)}
        >
          <Icon name={icons.undo_2}/>"Undo"
        </button>
      }
    </DialogHeader>
    <Unsaved/>
    <div class="halves">
      <ol
        class="history"
        aria-label="History"
        tabindex="0"
        follow={if @added_count > 0 { @added_count }}
      >
        for i, item in @items key i { <HistoryItem item={item}/> }
      </ol>
      <BillLines lines={@lines} shares={@shares}/>
    </div>
    match editing.lock {
      :unreadable_sheet => <p class="muted">
        "To try a change, first open other books, or go back to the sample."
      </p>
      :past => <p class="muted">
        "You're looking at the past, which can't be changed. "
        <button class="link" on.click={calendar.go_to_end()}>"Go to the latest month"</button>
      </p>
      :unlocked => if total_owed(@lines) == 0 {
        <p class="muted">
          "This bill is settled. To try a cut or a payment, open one with money outstanding."
        </p>
      } else {
        <ChangeForm answers={edit @answers} lines={@lines} preview={@outcome} on.add={add()}/>
      }
    }
  </Dialog>
}

view HistoryItem(item: Item) {
  <li class="step-{item.step.name}">
    <span class="swatch"></span>
    <b>{item.title}</b>
    " " <span>"{sign(item)}{money(item.cents)}"</span>
    " " <small class="muted">{item.detail}</small>
  </li>
}

// This is how the item moves the balance, so a payment has a minus too.
fn sign(item: Item) -> Text {
  match item.step {
    :standard | :billed | :owed => ""
    :gain => "+"
    else => "−"
  }
}
