import ../any_firm { Firm }
import ../small_firm { agreed_by_others }
import ./reading { read_books }
import ./writing { write_books }

const grid: List<List<Text>> =
  agreed_by_others.lines().map(line => line.split(',').list().map(cell => Text(cell)))

// Row 0 has the headings.
fn with_cell(row: Int, column: Int, cell: Str) -> Text {
  var changed = copy grid
  changed[row][column] = cell
  changed.map(cells => cells.join(",")).join("\n")
}

test "whatever is written in a cell alters the books, or is refused, or is pointed out" {
  (row, column) = (each(1..grid.size), each(0..grid[0].size))
  sheet = with_cell(row, column, each("7.77", "2026-01-02", "Paralegal"))
  books = read_books(sheet) catch _ { return }
  expect unused_cells(sheet)
    == if books == read_books(agreed_by_others) {
      [Unused { heading: grid[0][column], rows: [row + 1] }]
    } else {
      []
    }
}

test "a misspelled heading is refused, or is pointed out with each row that it affects" {
  column = each(0..grid[0].size)
  sheet = with_cell(0, column, "Oops")
  _ = read_books(sheet) catch _ { return }
  rows =
    List.filled_by(grid.size, i => i + 1).filter(number => not grid[number - 1][column].is_empty())
  expect unused_cells(sheet) == [Unused { heading: "oops", rows: rows[1..] }]
}

test "a cell with no heading is pointed out, even in a row that has nothing else" {
  sheet = agreed_by_others.replace("\n", ",\n") + ",\n,,,,,,,,,,,,,,,,Total"
  expect read_books(sheet) == read_books(agreed_by_others)
  expect unused_cells(sheet) == [Unused { heading: "column 17", rows: [16] }]
}

test "all of a download is used" (firm: Firm) {
  expect unused_cells(write_books(firm.books())).is_empty()
}
