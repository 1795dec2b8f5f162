// The bills and the time entries that are behind the charts.
import fields
import time { Date }
import ./bills { Bill }
import ./books { Books }
import ./focus { Focus }
import ./shares { Cents }
import ./totals { total }
import ./trails { Trail }

pub data Sums {
  in_focus: Cents,
  standard: Cents,
  gain: Cents,
  lost: Cents,
  outstanding: Cents,
  cash: Cents,
}

// The row has the sums of just this work, and so it reconciles as the whole page does.
spec fn is_sum_of(sums: Sums, trails: [Trail], focus: Focus) -> Bool {
  sums.in_focus == trails.sum(trail => focus.amount(trail))
    and sums.standard == trails.sum(trail => trail.flow.standard)
    and sums.gain == trails.sum(trail => trail.flow.gain)
    and sums.outstanding
      == trails.sum(trail => trail.flow.unbilled) + trails.sum(trail => trail.flow.owed)
    and sums.cash == trails.sum(trail => trail.flow.cash)
    and sums.standard + sums.gain - sums.lost - sums.outstanding == sums.cash
}

pub Sums is fields.Fields

pub data BillRow {
  bill: Text,
  date: Date,
  client: Text,
  matter: Text,
  is_fixed_fee: Bool,
  sums: Sums,
}

pub BillRow is fields.Fields

pub data EntryRow {
  id: Text,
  bill: Text?,
  date: Date,
  person: Text,
  client: Text,
  task: Text,
  note: Text,
  hundredths: Int,
  sums: Sums,
}

pub EntryRow is fields.Fields

spec fn on_bill(trails: [Trail], number: Text?) -> [Trail] {
  trails.filter(trail => trail.bill == number)
}

// A row adds up only those of the bill's entries that are among `trails`.
pub fn bill_rows(books: Books, trails: [Trail], focus: Focus) -> List<BillRow> {
  claim every row in result { is_sum_of(row.sums, on_bill(trails, row.bill), focus) }

  // Every bill that has any of the money in focus is listed.
  claim every bill in books.bills {
    on_bill(trails, bill.terms.number).sum(trail => focus.amount(trail)) == 0
      or any row in result { row.bill == bill.terms.number }
  }

  // Until something is in focus, every bill that has any of this work is listed.
  claim if focus == Focus {} {
    every bill in books.bills {
      (every trail in trails { trail.bill != bill.terms.number })
        or any row in result { row.bill == bill.terms.number }
    }
  }

  work = trails.group_by(trail => trail.bill)
  prove every number, group in work { group == on_bill(trails, number) }
  rows =
    books.bills.filter_map(bill => bill_row(bill, try work.get(some(bill.terms.number)), focus))

  rows.filter(row => is_listed(row.sums, focus))
}

fn bill_row(bill: Bill, work: [Trail], focus: Focus) -> BillRow {
  claim result.bill == bill.terms.number and is_sum_of(result.sums, work, focus)

  BillRow {
    bill: bill.terms.number,
    date: bill.terms.issued,
    client: bill.matter().client,
    matter: bill.matter().title,
    is_fixed_fee: bill.terms.basis != :hourly,
    sums: sums_of(work, focus),
  }
}

pub fn entry_rows(trails: [Trail], focus: Focus) -> List<EntryRow> {
  claim every row in result {
    any trail in trails {
      row.id == trail.entry.id and is_sum_of(row.sums, [trail], focus)
    }
  }

  claim if focus == Focus {} {
    result.map(row => row.id) == trails.map(trail => trail.entry.id)
  }

  // Whatever is in focus, none of that money is left out or listed twice.
  claim every trail in trails {
    focus.amount(trail) == 0 or any row in result { row.id == trail.entry.id }
  }

  claim result.sum(row => row.sums.in_focus) == trails.sum(trail => focus.amount(trail))

  rows = trails.map(trail => EntryRow {
    id: trail.entry.id,
    bill: trail.bill,
    date: trail.entry.date,
    person: trail.entry.person,
    client: trail.entry.matter.client,
    task: trail.entry.task,
    note: trail.entry.note,
    hundredths: trail.entry.time,
    sums: sums_of([trail], focus),
  })

  rows.filter(row => is_listed(row.sums, focus))
}

// Once a step or an approver has been chosen, rows that have none of that money are left out.
fn is_listed(sums: Sums, focus: Focus) -> Bool { focus == Focus {} or sums.in_focus > 0 }

fn sums_of(trails: [Trail], focus: Focus) -> Sums {
  claim is_sum_of(result, trails, focus)

  flow = total(trails)
  Sums {
    in_focus: trails.sum(trail => focus.amount(trail)),
    standard: flow.standard,
    gain: flow.gain,
    lost: flow.lost.total(),
    outstanding: flow.outstanding(),
    cash: flow.cash,
  }
}
