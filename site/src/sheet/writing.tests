import time { Date }
import ../any_firm { Firm }
import ../sample/year { sample_books }
import ../small_firm { agreed_by_others, small_firm }
import ./reading { read_books }

expect read_books(write_books(sample_books())) == sample_books()

test "awkward text reads back, and can't run as a formula" {
  books = read_books(small_firm.replace("Goodwill", `"=SUM(A1), ""so"" they said"`))
  expect write_books(books).contains("'=SUM")
  expect read_books(write_books(books)) == books
}

test "the download says who agreed each bill's terms" {
  books = read_books(agreed_by_others)
  rows = csv.rows(write_books(books), ',').map(row => row.join(","))
  expect rows.filter(row => row.starts_with("bill,")) == [
    "bill,'2026-02-01,'B1,,,,,,,,,,,,Rae,",
    "bill,'2026-03-01,'B2,,,,,,,,,,,1200.00,Pat,",
    "bill,'2026-03-01,'B3,,,,,,,,,,,650.00,Quinn,",
  ]
  expect read_books(write_books(books)) == books
}

test "any books come back from the download as they were" (firm: Firm) {
  expect read_books(write_books(firm.books())) == firm.books()
}

// What the csv library's guide says that Excel does to a cell that has no ' mark: it saves a date
// in the computer's own format, and a number as it's shown, in 11 characters with no leading zeros.
fn as_excel_saves(cell: Str) -> Text {
  if Date.parse(cell) is some(date) { return "{date.month}/{date.day}/{date.year}" }
  if cell.to_int() is some(number) { return "{number}" }
  if cell.to_float() is none { cell } else { cell.first_bytes(11) }
}

test "the download can be saved by Excel and opened again" {
  (was, now) =
    each(("", ""), ("T1", "007"), ("B2", "0042"), ("Ann", "01"), (",650,", ",123456789.12,"))
  books = read_books(if was.is_empty() { small_firm } else { small_firm.replace(was, now) })
  rows =
    csv.rows(write_books(books), ',').map(row => row.map(cell => as_excel_saves(cell)).join(","))
  expect read_books(rows.join("\r\n")) == books
}

const awkward: List<Text> = ["é", "1", " ", "'", "\"", "=", "-", ",", ";", "\t", "\n", "\r"]

type Awkward = Int where 0 <= it < awkward.size

test "any text that can be opened comes back from the download as it was" (picks: List<Awkward>) {
  cell = "\"{picks.map(pick => awkward[pick]).join("").replace("\"", "\"\"")}\""
  if picks.all(pick => awkward[pick].is_blank()) { return }
  for name in ["Acme", "Ann", "Rae", "T1", "B1", "Goodwill"] {
    books = read_books(agreed_by_others.replace(name, cell))
    expect read_books(write_books(books)) == books
  }
}

test "a download isn't taken for a sheet with semicolons because a name has some" {
  books = read_books(small_firm.replace("B1", "\";\n;\n;é\""))
  expect read_books(write_books(books)) == books
}
