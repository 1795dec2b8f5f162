import ../rules/flow { Losses }
import ../rules/helpers { day }
import ../rules/totals { total }
import ../small_firm { agreed_by_others, small_firm }

test "the small firm's books come to the totals that were worked out by hand" {
  flow = total(read_books(small_firm).trails(day("2026-04-30")))
  expect (flow.standard, flow.unbilled, flow.gain) == (5700_00, 600_00, 150_00)
  expect (flow.owed, flow.cash) == (1550_00, 1740_00)
  expect flow.lost == Losses {
    discount: 300_00,
    overrun: 400_00,
    aimed_cut: 300_00,
    general_cut: 240_00,
    write_off: 720_00,
  }
}

test "a bill's terms were agreed by its approver, or else by the matter's partner" {
  expect read_books(agreed_by_others).bills.map(bill => bill.terms.agreed_by)
    == ["Rae", "Pat", "Quinn"]
}

test "a sheet may be saved as a spreadsheet saves it" {
  saved = "\u{feff}{small_firm}\n,,,,,,,,,,,,,,,\n".replace(",", ";").replace("\n", "\r\n")
  expect read_books(saved.replace("record", " Record")) == read_books(small_firm)
}

fn problem_with(text: Str) -> Text {
  _ = read_books(text) catch e { return e.message }
  "none"
}

test "a mistake is reported with its row" {
  mistakes = [
    ("2026-01-05", "1/5/26", "Row 2: the date should be written as 2026-03-31."),
    (",5,200,180", ",25,200,180", "Row 2: hours should be from 0.01 to 24."),
    (",5,200,180", ",5,200,201", "Row 2: the agreed rate is above the standard rate."),
    (",5,200,180", ",5,0,0", "Row 2: the standard rate is under $1."),
    ("B1,T2", "B1,T1", "Row 3: entry T1 appears twice."),
    ("B2,T3", "B9,T3", "Row 4: there's no such bill."),
    ("Cove", "", "Row 7: the client cell is empty."),
    ("2026-01-06", "2026-02-02", "Row 8: this bill is dated before some of its time."),
    (
      "T2,Acme",
      "T2,Bolt",
      "Row 8: a bill's time should all have the same client, matter and partner.",
    ),
    ("B3,T5", ",T5", "Row 10: no time is on this bill."),
    ("01,B3", "01,B2", "Row 10: bill B2 appears twice."),
    (",720,", ",720.01,", "Row 11: only $720.00 is still owed on it."),
    ("01,B1,T1", "01,B1,T3", "Row 12: that entry isn't on this bill."),
    ("entry cut", "general cut", "Row 12: only an entry cut can name an entry."),
    (",1440,", ",0,", "Row 14: the amount should be more than zero."),
    ("2026-03-20", "2026-02-20", "Row 15: it's dated too early for this bill."),
  ]

  for (right, wrong, message) in mistakes {
    expect problem_with(small_firm.replace(right, wrong)) == message
  }
}

expect problem_with("name,age\nAda,36") == "Its first row has no column named record."
expect problem_with("record,date") == "It has no time entries."
expect problem_with("record,date\n\"time").starts_with("It isn't valid CSV")
expect problem_with("") != "none"
