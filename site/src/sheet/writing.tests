import ../sample/year { sample_books }
import ../small_firm { agreed_by_others, small_firm }
import ./reading { read_books }

expect read_books(write_books(sample_books())) == sample_books()

test "awkward text reads back, and can't run as a formula" {
  books = read_books(small_firm.replace("Goodwill", `"=SUM(A1), ""so"" they said"`))
  expect write_books(books).contains("'=SUM")
  expect read_books(write_books(books)) == books
}

test "the download says who agreed each bill's terms" {
  books = read_books(agreed_by_others)
  expect write_books(books).lines().filter(row => row.starts_with("bill,")) == [
    "bill,2026-02-01,B1,,,,,,,,,,,,Rae,",
    "bill,2026-03-01,B2,,,,,,,,,,,1200.00,Pat,",
    "bill,2026-03-01,B3,,,,,,,,,,,650.00,Quinn,",
  ]
  expect read_books(write_books(books)) == books
}
