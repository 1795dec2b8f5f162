import ./bills { Terms }
import ./helpers { day, entry }

test "a preview shows how an amount would land, up to all that's owed" {
  terms = Terms { number: "B-1", issued: day("2026-02-01"), basis: :hourly, agreed_by: "Pat" }
  bill = Bill.of(terms, [entry("a", 300), entry("b", 100)]) else panic("the work is earlier")
  date = day("2026-02-28")
  expect preview(bill, date, :payment, "$400") is :ready(_, [300_00, 100_00], 0)
  expect preview(bill, date, :aimed_cut("b", "Pat"), "100") is :ready(_, [0, 100_00], 0)
  expect preview(bill, date, :payment, "400.01")
    == :refused("That won't fit: only $400.00 is still owed on it.")
  expect preview(bill, date, :payment, " ") == :blank
}
