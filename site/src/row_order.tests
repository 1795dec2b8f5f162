// Sorting a sheet's rows changes nothing that the page shows.
import test_tabs { css }
import ./pages { open_saved, open_sheet, reconciliation }
import ./rules/books { Books }
import ./rules/changes { Change }
import ./rules/events { Event }
import ./rules/findings { findings }
import ./rules/helpers { day }
import ./rules/saved { Saved, Sheet }
import ./sheet/reading { read_books }

const header = "record,date,bill,entry,amount,approver,client,matter,partner,person,seniority,task,hours,standard_rate"
const bill_row: Text = "bill,2026-01-31,B1,,,,,,,,,,,"
const general_cut: Text = "general cut,2026-02-01,B1,,100,Pat,,,,,,,,"

// Each entry is by a person of its own, at $100 an hour.
fn work(id: Str, hours: Int, date: Str = "2026-01-05") -> Text {
  "time,{date},B1,{id},,,Acme,Lease,Pat,Person {id},Associate,Advice,{hours},100"
}

fn cut(id: Str, dollars: Str) -> Text { "entry cut,2026-02-02,B1,{id},{dollars},Pat,,,,,,,," }

// The test runs once for each order of the rows.
fn in_any_order(take rows: List<Text>) -> Books {
  var sheet = Text(header)
  while not rows.is_empty() { sheet.add("\n{rows.remove(each(0..rows.size))}") }

  read_books(sheet)
}

// Each entry's id, its share of the general cut, and what's owed on it.
fn figures(books: Books) -> List<(Text, Int, Int)> {
  books.trails(day("2026-02-28")).map(it => (it.entry.id, it.flow.lost.general_cut, it.flow.owed))
}

test "a cut of all that a general cut left is accepted, whichever entry's row is first" {
  books = in_any_order([work("T1", 1), work("T2", 2), bill_row, general_cut, cut("T1", "66.67")])
  expect figures(books) == [("T1", 33_33, 0), ("T2", 66_67, 133_33)]
}

test "an entry's date counts before its id" {
  books = in_any_order([work("T1", 1), work("T2", 2, date: "2026-01-04"), bill_row, general_cut])
  expect figures(books) == [("T2", 66_66, 133_34), ("T1", 33_34, 66_66)]
}

test "ids are compared as text, and not as numbers or without their case" {
  (first, second) = each(("T10", "T9"), ("10", "9"), ("Z", "a"))
  books = in_any_order([work(first, 1), work(second, 2), bill_row, general_cut])
  expect figures(books) == [(first, 33_33, 66_67), (second, 66_67, 133_33)]
}

// These were saved when the rows' order counted, and left $133.34 owed on T2.
const t2_first = [header, work("T2", 2), work("T1", 1), bill_row, general_cut].join("\n")

test "if a saved sheet no longer fits by a cent, the page names the row" with test_tabs {
  tab = open_sheet("{t2_first}\n{cut("T2", "133.34")}")
  expect tab.is_visible("small.csv: Row 6: at most $133.33 can be cut from that entry.")
}

test "if a saved change no longer fits by a cent, the page says so" with test_tabs {
  event = Event { date: day("2026-02-28"), action: :aimed_cut("T2", "Pat"), cents: 133_34 }
  sheet = Sheet { name: "small.csv", text: t2_first }
  tab = open_saved(Saved { sheet, changes: [Change { bill: "B1", event }] })
  expect tab.has_text(css("#changes"), "1 no longer fit")
  expect reconciliation(tab) == "$300.00 $0.00 $100.00 $200.00 $0.00"
}

test "of two leads that stand out equally, the same one is shown, whichever bill's row is first" {
  // T1 has 40% of the cuts for 10% of the work, and T2 has 60% for 30%.
  first = [work("T1", 1), bill_row, cut("T1", "40")].join("\n")
  second = [work("T2", 3), work("T3", 6), bill_row, cut("T2", "60")].join("\n").replace("B1", "B2")
  leads = findings(in_any_order([first, second]).trails(day("2026-02-28")))
  expect leads.map(it => (it.choice.name, it.of_loss, it.of_work)) == [("Person T1", 40.0, 10.0)]
}
