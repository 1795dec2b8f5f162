// Writes books as a sheet, which can be changed in a spreadsheet and opened again.
import csv
import ../rules/bills { Terms }
import ../rules/books { Books }
import ../rules/entries { Entry }
import ../rules/events { Event }
import ../rules/figures { two_places }
import ./rows { Column, Record }

type Cells = List<(Column, Text)>

// Excel saves only this many characters of a number.
const longest_number = 11

pub fn write_books(books: Books) -> Text {
  var rows = List<Cells>()
  for bill in books.bills {
    rows.append(bill.entries.map(entry => time_row(entry, bill.terms.number)))
    rows.push(bill_row(bill.terms))
    rows.append(bill.events.map(event => event_row(event, bill.terms.number)))
  }

  rows.append(books.unbilled.map(entry => time_row(entry, "")))

  var out = csv.Writer.for_people(',', Column.all.map(column => format_of(column, rows)))
  out.write_row(Column.all.map(column => Text(column.name)))
  for row in rows {
    out.write_row(Column.all.map(column => row.first_where(cell => cell.0 == column)?.1 else ""))
  }

  // Excel needs the byte-order mark to show accents.
  "\u{feff}{out.take_text()}"
}

// A spreadsheet would rewrite dates and ids unless they're marked as text. Numbers are left so that
// it can add them up, unless it would cut one short.
fn format_of(column: Column, rows: [Cells]) -> csv.ColumnFormat {
  match column {
    :date | :bill | :entry => :codes
    :hours | :standard_rate | :agreed_rate | :amount => {
      is_long = rows.any(row => row.any(cell => cell.0 == column and cell.1.size > longest_number))
      if is_long { :codes } else { :general }
    }
    else => :words
  }
}

fn time_row(entry: Entry, bill: Str) -> Cells {
  [
    (:record, Record.time.label),
    (:date, "{entry.date}"),
    (:bill, bill),
    (:entry, entry.id),
    (:client, entry.matter.client),
    (:matter, entry.matter.title),
    (:partner, entry.matter.partner),
    (:person, entry.person),
    (:seniority, entry.seniority.label),
    (:task, entry.task),
    (:hours, two_places(entry.time)),
    (:standard_rate, two_places(entry.standard_rate)),
    (:agreed_rate, two_places(entry.agreed_rate)),
    (:note, entry.note),
  ]
}

fn bill_row(terms: Terms) -> Cells {
  [
    (:record, Record.bill.label),
    (:date, "{terms.issued}"),
    (:bill, terms.number),
    (:amount, if terms.basis is :fixed_fee(fee) { two_places(fee) } else { "" }),
    (:approver, terms.agreed_by),
  ]
}

fn event_row(event: Event, bill: Str) -> Cells {
  (record, entry, approver) = match event.action {
    :aimed_cut(id, name) => (Record.aimed_cut, id, name)
    :general_cut(name) => (Record.general_cut, "", name)
    :write_off(name) => (Record.write_off, "", name)
    :payment => (Record.payment, "", "")
  }

  [
    (:record, record.label),
    (:date, "{event.date}"),
    (:bill, bill),
    (:entry, entry),
    (:amount, two_places(event.cents)),
    (:approver, approver),
    (:note, event.note),
  ]
}
