import ./helpers { day, entry }
import ./pricing

// A bill for $300 of entry a and $100 of entry b, after these events.
fn after(events: [(Action, Cents)]) -> List<Trail> {
  var lines = pricing.by_the_hour("B-1", [entry("a", 300), entry("b", 100)], "Pat")
  for (action, cents) in events {
    apply(edit lines, Event { date: day("2026-02-01"), action, cents })
  }

  lines
}

test "a cut that's aimed at one entry stays there" {
  lines = after([(:aimed_cut("b", "Pat"), 60_00)])
  expect lines.map(line => line.flow.lost.aimed_cut) == [0, 60_00]
}

test "an aimed cut takes its whole amount, however large" {
  largest = entry("a", 2400, rate: 100_000_00)
  var lines = pricing.by_the_hour("B-1", [largest, entry("b", 100)], "Pat")
  apply(edit lines, Event {
    date: largest.date,
    action: :aimed_cut("a", "Pat"),
    cents: 2_399_999_99,
  })

  expect lines.map(line => (line.flow.lost.aimed_cut, line.flow.owed))
    == [(2_399_999_99, 1), (0, 100_00)]
}

test "an aimed cut can't spill onto other entries" {
  expect after([(:aimed_cut("b", "Pat"), 100_01)]) fails Refusal.more_than_can_be_cut(100_00)
  expect after([(:aimed_cut("c", "Pat"), 1)]) fails Refusal.no_such_entry
}

test "an entry that took a payment's only cent gives it up when it's struck out" {
  lines = after([(:general_cut("Pat"), 399_96), (:payment, 1), (:aimed_cut("b", "Pat"), 1)])
  expect lines.map(line => (line.flow.cash, line.flow.owed)) == [(1, 2), (0, 0)]
}

test "a general cut is shared by what's left on each entry" {
  lines = after([(:aimed_cut("a", "Pat"), 200_00), (:general_cut("Quinn"), 50_00)])
  expect lines.map(line => line.flow.lost.general_cut) == [25_00, 25_00]
}

test "an entry that's been struck out takes no share of anything" {
  lines = after([(:aimed_cut("b", "Pat"), 100_00), (:general_cut("Pat"), 1), (:payment, 7)])
  expect (lines[1].flow.lost.total(), lines[1].flow.cash) == (100_00, 0)
}

test "what a part payment leaves is owed until it's written off" {
  paid = after([(:payment, 100_00)])
  expect paid.map(line => (line.flow.cash, line.flow.owed)) == [(75_00, 225_00), (25_00, 75_00)]
  closed = after([(:payment, 100_00), (:write_off("Pat"), 300_00)])
  expect closed.map(line => line.flow.lost.write_off) == [225_00, 75_00]
}

test "a bill can't be overpaid" {
  expect after([(:payment, 399_99), (:payment, 2)]) fails Refusal.more_than_owed(1)
}
