// The bills and the time entries that are behind the charts.
import fields
import time { Date }
import ./books { Books }
import ./focus { Focus }
import ./shares { Cents }
import ./totals { total }
import ./trails { Trail }

pub data Sums {
  in_focus: Cents,
  standard: Cents,
  gain: Cents,
  lost: Cents,
  outstanding: Cents,
  cash: Cents,
}

pub Sums is fields.Fields

pub data BillRow {
  bill: Text,
  date: Date,
  client: Text,
  matter: Text,
  is_fixed_fee: Bool,
  sums: Sums,
}

pub BillRow is fields.Fields

pub data EntryRow {
  id: Text,
  bill: Text?,
  date: Date,
  person: Text,
  client: Text,
  task: Text,
  note: Text,
  hundredths: Int,
  sums: Sums,
}

pub EntryRow is fields.Fields

// A row adds up only those of the bill's entries that are among `trails`.
pub fn bill_rows(books: Books, trails: [Trail], focus: Focus) -> List<BillRow> {
  work = trails.group_by(trail => trail.bill)
  rows = books.bills.filter_map(bill => BillRow {
    bill: bill.terms.number,
    date: bill.terms.issued,
    client: bill.matter().client,
    matter: bill.matter().title,
    is_fixed_fee: bill.terms.basis != :hourly,
    sums: sums_of(try work.get(some(bill.terms.number)), focus),
  })

  rows.filter(row => is_listed(row.sums, focus))
}

pub fn entry_rows(trails: [Trail], focus: Focus) -> List<EntryRow> {
  rows = trails.map(trail => EntryRow {
    id: trail.entry.id,
    bill: trail.bill,
    date: trail.entry.date,
    person: trail.entry.person,
    client: trail.entry.matter.client,
    task: trail.entry.task,
    note: trail.entry.note,
    hundredths: trail.entry.time,
    sums: sums_of([trail], focus),
  })

  rows.filter(row => is_listed(row.sums, focus))
}

// Once a step or an approver has been chosen, rows that have none of that money are left out.
fn is_listed(sums: Sums, focus: Focus) -> Bool { focus == Focus {} or sums.in_focus > 0 }

fn sums_of(trails: [Trail], focus: Focus) -> Sums {
  flow = total(trails)
  Sums {
    in_focus: trails.sum(trail => focus.amount(trail)),
    standard: flow.standard,
    gain: flow.gain,
    lost: flow.lost.total(),
    outstanding: flow.outstanding(),
    cash: flow.cash,
  }
}
