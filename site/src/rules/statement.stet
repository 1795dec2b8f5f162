// One bill in full: what happened to it, and what that did to each of its entries.
import fields
import time { Date }
import ./bills { Bill }
import ./events { Event }
import ./figures { money, short_date, two_places }
import ./shares { Cents }
import ./steps { Step }
import ./totals { total }
import ./trails { Trail }

pub data Item { step: Step, title: Text, detail: Text, cents: Cents }

// The items lead from the recorded value to what's still owed at the end of `day`. A bill that
// the reader raised has an item that says so.
pub fn history(bill: Bill, day: Date, is_raised: Bool = false) -> List<Item> {
  flow = total(bill.trails(day))
  hours = two_places(bill.entries.sum(entry => entry.time))
  agreed = match bill.terms.basis {
    :hourly => "Agreed by {bill.terms.agreed_by}"
    :fixed_fee(fee) => "A fee of {money(fee)}, agreed by {bill.terms.agreed_by}"
  }

  pricing = [
    Item { step: :discount, title: "Rate discount", detail: agreed, cents: flow.lost.discount },
    Item { step: :overrun, title: "Fixed-fee overrun", detail: agreed, cents: flow.lost.overrun },
    Item { step: :gain, title: "Fixed-fee gain", detail: agreed, cents: flow.gain },
  ]

  raising: List<Item> = if is_raised {
    price = flow.standard + flow.gain - flow.lost.discount - flow.lost.overrun
    detail = "{short_date(bill.terms.issued)} · {bill.terms.agreed_by} · Added by you"
    [Item { step: :billed, title: "Bill raised", detail, cents: price }]
  } else {
    []
  }

  // The events are in order of date, so those that had happened come first.
  (happened, moved) = (bill.events.count(event => event.date <= day), bill.cash_moved())

  [
    Item {
      step: :standard,
      title: "Recorded",
      detail: "{hours} hours at standard rates",
      cents: flow.standard,
    },
  ]
    + pricing.filter(item => item.cents > 0)
    + raising
    + List.filled_by(happened, i => item_for(bill.events[i], moved[i]))
    + [
      Item {
        step: :owed,
        title: "Still owed",
        detail: "As of {short_date(day)}",
        cents: flow.owed,
      },
    ]
}

fn item_for(event: Event, moved: Cents) -> Item {
  (step, title, approver) = match event.action {
    :aimed_cut(entry, name) => (Step.aimed_cut, "Cut to {entry}", name)
    :general_cut(name) => (Step.general_cut, "General cut", name)
    :write_off(name) => (Step.write_off, "Write-off", name)
    :payment => (Step.cash, "Payment", "")
  }

  movement = if moved > 0 { "{money(moved)} of cash moved to the other entries" } else { "" }
  facts = [short_date(event.date), approver, event.note, movement]
  Item {
    step,
    title,
    detail: facts.filter(fact => not fact.is_empty()).join(" · "),
    cents: event.cents,
  }
}

// An entry as a row of the bill's table. Each amount's field is named after its step, and the table
// both sorts by it and draws it.
pub data Line {
  id: Text,
  person: Text,
  work: Text,
  note: Text,
  standard: Cents,
  discount: Cents,
  overrun: Cents,
  gain: Cents,
  aimed_cut: Cents,
  general_cut: Cents,
  write_off: Cents,
  owed: Cents,
  cash: Cents,
}

pub Line is fields.Fields

// Two steps have no column. Nothing on a bill is unbilled, and what was billed is only a subtotal.
pub fn Line.amount(self, step: Step) -> Cents? {
  match step {
    :standard => @standard
    :discount => @discount
    :overrun => @overrun
    :gain => @gain
    :aimed_cut => @aimed_cut
    :general_cut => @general_cut
    :write_off => @write_off
    :owed => @owed
    :cash => @cash
    :unbilled | :billed => none
  }
}

pub fn Line.of(trail: Trail) -> Line {
  claim result.id == trail.entry.id and result.person == trail.entry.person
  claim every step: Step {
    step is :unbilled | :billed or result.amount(step) == step.amount(trail.flow)
  }

  (entry, flow) = (trail.entry, trail.flow)
  Line {
    id: entry.id,
    person: entry.person,
    work: "{two_places(entry.time)} h · {entry.task}",
    note: entry.note,
    standard: flow.standard,
    discount: flow.lost.discount,
    overrun: flow.lost.overrun,
    gain: flow.gain,
    aimed_cut: flow.lost.aimed_cut,
    general_cut: flow.lost.general_cut,
    write_off: flow.lost.write_off,
    owed: flow.owed,
    cash: flow.cash,
  }
}
