import ./bills { Terms }
import ./entries { Entry }
import ./helpers { day, entry }

// B-1 is for $300 of entry a and $100 of entry b, and B-2 is for $100 of entry c.
fn two_bills() -> Books {
  terms = Terms { number: "B-1", issued: day("2026-02-01"), basis: :hourly, agreed_by: "Pat" }
  bills = [
    Bill.of(terms, [entry("a", 300), entry("b", 100)]),
    Bill.of(Terms { ..terms, number: "B-2" }, [entry("c", 100)]),
  ]
  Books { bills: bills.filter_map(bill => bill) }
}

fn payment(bill: Str, cents: Int) -> Trial {
  Trial { bill, event: Event { date: day("2026-02-28"), action: :payment, cents } }
}

test "a trial that doesn't fit is left out, and those after it still count" {
  amended = amend(two_bills(), [
    payment("B-2", 60_00), payment("B-2", 60_00), payment("B-9", 1), payment("B-2", 40_00),
  ])
  expect amended.misfits == 2
  expect amended.books.trails(day("2026-02-28")).map(trail => trail.flow.cash) == [0, 0, 100_00]
}

test "a preview shows how an amount would land, up to all that's owed" {
  (bill, date) = (two_bills().bills[0], day("2026-02-28"))
  expect preview(bill, date, :payment, "$400") is :ready(_, [300_00, 100_00], 0)
  expect preview(bill, date, :aimed_cut("b", "Pat"), "100") is :ready(_, [0, 100_00], 0)
  expect preview(bill, date, :payment, "400.01")
    == :refused("That won't fit: only $400.00 is still owed on it.")
  expect preview(bill, date, :payment, " ") == :blank
}

test "any partner may approve a trial, even one who has only approved things before" {
  terms = Terms { number: "B-1", issued: day("2026-02-01"), basis: :hourly, agreed_by: "Rae" }
  work = [entry("a", 100), Entry { ..entry("b", 100), person: "Quinn", seniority: :partner }]
  var bill = Bill.of(terms, work) else panic("the work is earlier")
  bill.record(Event { date: terms.issued, action: :write_off("Sam"), cents: 1 })
  expect partners(Books { bills: [bill] }) == ["Pat", "Quinn", "Rae", "Sam"]
}
