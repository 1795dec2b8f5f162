import icons { Icon }
import widgets/dialog { Dialog }
import ../rules/bills { Bill }
import ../rules/figures { money, short_date }
import ../rules/statement { Item, history }
import ../state/calendar
import ./bill_lines { BillLines }

pub view BillDialog(bill: Bill, on.close) {
  live lines = bill.trails(calendar.day)

  <Dialog class="bill" aria-label="Bill {bill.terms.number}" on.close={on.close()}>
    <header>
      <hgroup>
        <h2>"{bill.matter().client}: {bill.matter().title}"</h2>
        <p>"Bill {bill.terms.number} in full, issued {short_date(bill.terms.issued)}"</p>
      </hgroup>
      <button class="ghost icon" aria-label="Close" on.click={on.close()}>
        <Icon name={icons.x}/>
      </button>
    </header>
    <div class="halves">
      <ol class="history" aria-label="History" tabindex="0">
        for i, item in history(bill, calendar.day) key i { <HistoryItem item={item}/> }
      </ol>
      <BillLines lines={@lines}/>
    </div>
  </Dialog>
}

view HistoryItem(item: Item) {
  <li class="step-{item.step.name}">
    <span class="swatch"></span>
    <b>{item.title}</b>
    " " <span>"{sign(item)}{money(item.cents)}"</span>
    " " <small class="muted">{item.detail}</small>
  </li>
}

// This is how the item moves the balance, so a payment has a minus too.
fn sign(item: Item) -> Text {
  match item.step {
    :standard | :owed => ""
    :gain => "+"
    else => "−"
  }
}
