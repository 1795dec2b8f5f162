import ../sample/year { sample_books }
import ../small_firm { small_firm }
import ./reading { read_books }

expect read_books(write_books(sample_books())) == sample_books()

test "awkward text reads back, and can't run as a formula" {
  books = read_books(small_firm.replace("Goodwill", `"=SUM(A1), ""so"" they said"`))
  expect write_books(books).contains("'=SUM")
  expect read_books(write_books(books)) == books
}
