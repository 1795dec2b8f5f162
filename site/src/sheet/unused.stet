// Finds what's written in a sheet and plays no part in the books, so that the page can say so.
import ./rows { Column, Problem, Record, Row, read_rows }

pub data Unused { key heading: Text, rows: List<Int> }

pub fn unused_cells(text: Str) -> List<Unused> fails Problem {
  var found = Map<Text, List<Int>>()
  for row in read_rows(text) {
    for heading in unused_in(row) + row.other_headings {
      found.get_or_insert(heading, []).push(row.number)
    }
  }

  found.map((heading, rows) => Unused { heading, rows })
}

fn unused_in(row: Row) -> List<Text> {
  if row.is_blank() { return [] }
  used = columns_of(row.record())
  Column.all.filter(column => row.has(column) and not used.has(column)).map(it => Text(it.name))
}

fn columns_of(record: Record) -> List<Column> {
  match record {
    :time => Column.all.filter(column => column is not :amount | :approver)
    :bill => [:record, :date, :bill, :amount, :approver]
    :aimed_cut => [:record, :date, :bill, :entry, :amount, :approver, :note]
    :general_cut | :write_off => [:record, :date, :bill, :amount, :approver, :note]
    :payment => [:record, :date, :bill, :amount, :note]
  }
}
