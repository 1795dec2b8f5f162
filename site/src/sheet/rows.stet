// The books as one CSV sheet: its columns, its kinds of row, and how a cell is read.
import csv
import time { Date }
import unicode
import ../rules/figures { read_hundredths }
import ../rules/shares { Cents }

pub type Column =
  | record
  | date
  | bill
  | entry
  | client
  | matter
  | partner
  | person
  | seniority
  | task
  | hours
  | standard_rate
  | agreed_rate
  | amount
  | approver
  | note

pub table Record | label: Str {
  time           | "time"
  bill           | "bill"
  aimed_cut      | "entry cut"
  general_cut    | "general cut"
  payment        | "payment"
  write_off      | "write-off"
}

pub data Problem { message: Text }

// `number` is the one that a spreadsheet shows beside the row. There's a cell for each Column, and
// `other_headings` are those of any other columns in which the row has something.
pub type Row {
  pub readonly number: Int,
  cells: List<Text>,
  pub readonly other_headings: List<Text>,
  separator: csv.Separator,
}

pub fn read_rows(text: Str) -> List<Row> fails Problem {
  parse(text) catch csv.ParseError(e) { fail Problem { message: "It isn't valid CSV ({e})." } }
}

fn parse(text: Str) -> List<Row> {
  separator = separator_in(text)
  var reader = csv.named_reader(text, separator), rows = List<Row>()
  reader.rename_columns(name => name.trim().lower_ascii())
  if not reader.names.has("record") {
    fail Problem { message: "Its first row has no column named record." }
  }

  while reader.next() {
    cells = Column.all.map(column => plain_text(reader.get(column.name) else ""))
    other_headings = other_headings_in(reader)
    rows.push(Row { number: reader.row_number, cells, other_headings, separator })
  }

  rows
}

fn other_headings_in(reader: csv.Reader) -> List<Text> {
  var found = List<Text>()
  for i, name in reader.names {
    if Column.from_name(name) is none and not plain_text(reader.row[i]).is_empty() {
      found.push(if name.is_empty() { "column {i + 1}" } else { name })
    }
  }

  found
}

// Only the header is asked, since a note's own lines can look like rows with another separator.
fn separator_in(text: Str) -> csv.Separator {
  (header, _) = (text.strip_prefix("\u{feff}") else text).trim().cut('\n')
  csv.guess_separator(header)
}

// A spreadsheet's ' mark can have spaces on both sides of it.
fn plain_text(cell: Str) -> Text { unicode.trim(csv.unescape_formula(unicode.trim(cell))) }

pub fn Row.problem(self, message: Str) -> Problem {
  Problem { message: "Row {@number}: {message}." }
}

pub fn Row.cell(self, column: Column) -> Str { @cells[Int(column)] }

pub fn Row.is_blank(self) -> Bool { @cells.all(cell => cell.is_empty()) }

pub fn Row.has(self, column: Column) -> Bool { not @cell(column).is_empty() }

pub fn Row.text(self, column: Column) -> Text fails Problem {
  if not @has(column) { fail @problem("the {column.name} cell is empty") }
  @cell(column)
}

pub fn Row.hundredths(self, column: Column) -> Cents fails Problem {
  cents = read_hundredths(@text(column))
    else fail @problem("{column.name} should be a number such as 12.50")
  if @separator == ';' and has_two_readings(@cell(column)) {
    fail @problem("{column.name} could be read in two ways, so write it as 1200.50 is written")
  }

  cents
}

// Most countries that save with semicolons swap the point and the comma, but some don't. So there's
// no telling whether 1.200 or 1,200 is in thousands.
fn has_two_readings(number: Str) -> Bool {
  (whole, rest) = number.replace("$", "").replace(",", ".").cut('.')
  rest?.size == 3 and whole.to_int() is some(1..=999)
}

pub fn Row.date(self) -> Date fails Problem {
  Date.parse(@text(:date)) else fail @problem("the date should be written as 2026-03-31")
}

pub fn Row.record(self) -> Record fails Problem {
  Record.all.first_where(it => it.label.equals_no_case_ascii(@cell(:record)))
    else fail @problem("record should be one of {Record.all.map(it => it.label).join(", ")}")
}
