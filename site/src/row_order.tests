// Sorting a sheet's rows changes nothing that the page shows.
import ./rules/books { Books }
import ./rules/findings { findings }
import ./rules/helpers { day }
import ./sheet/reading { read_books }

const header = "record,date,bill,entry,amount,approver,client,matter,partner,person,seniority,task,hours,standard_rate"
const bill_row: Text = "bill,2026-01-31,B1,,,,,,,,,,,"
const general_cut: Text = "general cut,2026-02-01,B1,,100,Pat,,,,,,,,"

// Each entry is by a person of its own, at $100 an hour.
fn work(id: Str, hours: Int, date: Str = "2026-01-05") -> Text {
  "time,{date},B1,{id},,,Acme,Lease,Pat,Person {id},Associate,Advice,{hours},100"
}

fn cut(id: Str, dollars: Str) -> Text { "entry cut,2026-02-02,B1,{id},{dollars},Pat,,,,,,,," }

// The test runs once for each order of the rows.
fn in_any_order(take rows: List<Text>) -> Books {
  var sheet = Text(header)
  while not rows.is_empty() { sheet.add("\n{rows.remove(each(0..rows.size))}") }

  read_books(sheet)
}

// Each entry's id, its share of the general cut, and what's owed on it.
fn figures(books: Books) -> List<(Text, Int, Int)> {
  books.trails(day("2026-02-28")).map(it => (it.entry.id, it.flow.lost.general_cut, it.flow.owed))
}

test "a cut of all that a general cut left is accepted, whichever entry's row is first" {
  books = in_any_order([work("T1", 1), work("T2", 2), bill_row, general_cut, cut("T1", "66.67")])
  expect figures(books) == [("T1", 33_33, 0), ("T2", 66_67, 133_33)]
}

test "of two leads that stand out equally, the same one is shown, whichever bill's row is first" {
  // T1 has 40% of the cuts for 10% of the work, and T2 has 60% for 30%.
  first = [work("T1", 1), bill_row, cut("T1", "40")].join("\n")
  second = [work("T2", 3), work("T3", 6), bill_row, cut("T2", "60")].join("\n").replace("B1", "B2")
  leads = findings(in_any_order([first, second]).trails(day("2026-02-28")))
  expect leads.map(it => (it.choice.name, it.of_loss, it.of_work)) == [("Person T1", 40.0, 10.0)]
}
