import ./bills { Terms }
import ./helpers { day, entry }

// B-1 is for $300 of entry a and $100 of entry b, and B-2 is for $100 of entry c.
fn two_bills() -> Books {
  terms = Terms { number: "B-1", issued: day("2026-02-01"), basis: :hourly, agreed_by: "Pat" }
  bills = [
    Bill.of(terms, [entry("a", 300), entry("b", 100)]),
    Bill.of(Terms { ..terms, number: "B-2" }, [entry("c", 100)]),
  ]
  Books { bills: bills.filter_map(bill => bill) }
}

fn payment(bill: Str, cents: Int) -> Change {
  Change { bill, event: Event { date: day("2026-02-28"), action: :payment, cents } }
}

test "a change that doesn't fit is left out, and those after it still count" {
  amended = amend(two_bills(), [
    payment("B-2", 60_00), payment("B-2", 60_00), payment("B-9", 1), payment("B-2", 40_00),
  ])
  expect amended.misfits == 2
  expect amended.books.trails(day("2026-02-28")).map(trail => trail.flow.cash) == [0, 0, 100_00]
}
