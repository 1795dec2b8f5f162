// Reads books from a sheet, or says which row is wrong. The rows may be in any order.
import ../rules/bills { Basis, Bill, Terms }
import ../rules/books { Books }
import ../rules/entries {
  Entry, Hundredths, Matter, Rate, Seniority, in_order, least_standard_rate,
}
import ../rules/events { Action, Event }
import ./rows { Column, Problem, Row, read_rows }

pub fn read_books(text: Str) -> Books fails Problem {
  var times = List<Row>(), bills = List<Row>(), events = List<(Row, Event)>()
  for row in read_rows(text) {
    if row.is_blank() { continue }
    match row.record() {
      :time => times.push(row)
      :bill => bills.push(row)
      :aimed_cut =>
        events.push((row, read_event(row, :aimed_cut(row.text(:entry), row.text(:approver)))))
      :general_cut => events.push((row, read_event(row, :general_cut(row.text(:approver)))))
      :write_off => events.push((row, read_event(row, :write_off(row.text(:approver)))))
      :payment => events.push((row, read_event(row, :payment)))
    }
  }

  if times.is_empty() { fail Problem { message: "It has no time entries." } }
  var books = put_work_on_bills(times, bills)
  var places = Map<Text, Int>()
  for at, bill in books.bills { places[bill.terms.number] = at }

  // The sort is stable, so events on the same day happen in the sheet's order.
  for (row, event) in events.sorted_by(pair => pair.1.date) {
    at = places.get(row.text(:bill)) else fail row.problem("there's no such bill")
    books.bills[at].record(event) catch refusal { fail row.problem(refusal.reason()) }
  }

  books
}

fn put_work_on_bills(times: [Row], bills: [Row]) -> Books {
  _ = unique_names(times, :entry)
  numbers = unique_names(bills, :bill)
  var work = Map<Text, List<Entry>>(), books = Books {}
  for row in times {
    entry = read_entry(row)
    if not row.has(:bill) {
      books.unbilled.push(entry)
    } else if numbers.has(row.cell(:bill)) {
      work.get_or_insert(row.cell(:bill), []).push(entry)
    } else {
      fail row.problem("there's no such bill")
    }
  }

  for row in bills {
    books.bills.push(read_bill(row, work.swap_remove(row.cell(:bill)) else []))
  }

  // Where leads or a table's rows tie, the books' order decides, so it mustn't be the sheet's.
  books.bills.sort_by(bill => bill.terms.sort_key())
  books.unbilled = in_order(books.unbilled)
  books
}

fn unique_names(rows: [Row], column: Column) -> Set<Text> {
  var seen = Set<Text>()
  for row in rows {
    name = row.text(column)
    if seen.has(name) { fail row.problem("{column.name} {name} appears twice") }
    seen.add(name)
  }

  seen
}

// A bill that has an amount is for that fixed fee.
fn read_bill(row: Row, work: [Entry]) -> Bill {
  first = work.first() else fail row.problem("no time is on this bill")
  if work.any(entry => entry.matter != first.matter) {
    fail row.problem("a bill's time should all have the same client, matter and partner")
  }

  basis: Basis = if row.has(:amount) { :fixed_fee(row.hundredths(:amount)) } else { :hourly }
  agreed_by = if row.has(:approver) { row.text(:approver) } else { first.matter.partner }
  Bill.of(Terms { number: row.text(:bill), issued: row.date(), basis, agreed_by }, work)
    else fail row.problem("this bill is dated before some of its time")
}

fn read_entry(row: Row) -> Entry {
  standard_rate = Rate.of(row.hundredths(:standard_rate))
    else fail row.problem("the standard rate is over $100,000")
  if standard_rate < least_standard_rate { fail row.problem("the standard rate is under $1") }
  agreed_rate = if row.has(:agreed_rate) { row.hundredths(:agreed_rate) } else { standard_rate }
  if agreed_rate > standard_rate {
    fail row.problem("the agreed rate is above the standard rate")
  }

  Entry {
    id: row.text(:entry),
    date: row.date(),
    matter: Matter {
      client: row.text(:client),
      title: row.text(:matter),
      partner: row.text(:partner),
    },
    person: row.text(:person),
    seniority: read_seniority(row),
    task: row.text(:task),
    note: row.cell(:note),
    time: Hundredths.of(row.hundredths(:hours))
      else fail row.problem("hours should be from 0.01 to 24"),
    standard_rate,
    agreed_rate,
  }
}

fn read_seniority(row: Row) -> Seniority {
  Seniority.all.first_where(it => it.label.equals_no_case_ascii(row.cell(:seniority)))
    else fail row.problem(
      "seniority should be one of {Seniority.all.map(it => it.label).join(", ")}"
    )
}

fn read_event(row: Row, action: Action) -> Event {
  cents = row.hundredths(:amount)
  if cents == 0 { fail row.problem("the amount should be more than zero") }

  // To share such a row out would ignore what its author meant.
  if row.has(:entry) and action is not :aimed_cut(_, _) {
    fail row.problem("only an entry cut can name an entry")
  }

  Event { date: row.date(), action, cents, note: row.cell(:note) }
}
