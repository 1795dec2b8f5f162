import ./bills { Basis, Terms }
import ./events { Action }
import ./helpers { day, entry }

fn books_with(work: [Entry], basis: Basis = :hourly) -> Books {
  terms = Terms { number: "B-1", issued: day("2026-02-01"), basis, agreed_by: "Pat" }
  Books { bills: [Bill.of(terms, work) else panic("the work is earlier")] }
}

fn payment(date: Str) -> Event { Event { date: day(date), action: :payment, cents: 50_00 } }

test "work is unbilled until the day of its bill, and owed until the day it's paid" {
  var books = books_with([entry("a", 100, agreed: 90_00)])
  books.record("B-1", payment("2026-04-15"))
  days = ["2026-01-09", "2026-01-10", "2026-01-31", "2026-02-01", "2026-04-14", "2026-04-15"]
  stages = days
    .flat_map(date => books.trails(day(date)))
    .map(it => (it.flow.unbilled, it.flow.lost.total(), it.flow.owed, it.flow.cash))

  expect stages == [
    (100_00, 0, 0, 0),
    (100_00, 0, 0, 0),
    (0, 10_00, 90_00, 0),
    (0, 10_00, 90_00, 0),
    (0, 10_00, 40_00, 50_00),
  ]
  expect books.months().map(month => "{month}") == ["2026-01", "2026-02", "2026-04"]
}

test "an event needs a bill, and can't be dated before it or before its last event" {
  var books = books_with([entry("a", 100)])
  expect books.record("B-2", payment("2026-03-01")) fails Refusal.no_such_bill
  expect books.record("B-1", payment("2026-01-31")) fails Refusal.out_of_order
  books.record("B-1", payment("9999-12-31"))
  expect books.record("B-1", payment("2026-03-01")) fails Refusal.out_of_order
}

test "a bill needs work that has already been done" {
  terms = Terms { number: "B-1", issued: day("2026-01-09"), basis: :hourly, agreed_by: "Pat" }
  expect Bill.of(terms, []) is none
  expect Bill.of(terms, [entry("a", 100)]) is none
}

test "a bill can't have two entries that a cut couldn't tell apart" {
  terms = Terms { number: "B-1", issued: day("2026-02-01"), basis: :hourly, agreed_by: "Pat" }
  expect Bill.of(terms, [entry("a", 100), entry("b", 100), entry("a", 200)]) is none
}

type Move = cut_a | cut_b | trim | write_off | pay
type Amount = Int where 1 <= it <= 300_00

test "the entries add up to a plain account of the bill" (
  fee: Amount?,
  moves: List<(Move, Amount)>,
) {
  work = [entry("a", 133, agreed: 90_00), entry("b", 7), entry("c", 60)]
  var books = books_with(work, basis: if fee is some(cents) { :fixed_fee(cents) } else { :hourly })
  var balance: Int = fee else 186_70, paid = 0
  for (move, cents) in moves {
    action: Action = match move {
      :cut_a => :aimed_cut("a", "Pat")
      :cut_b => :aimed_cut("b", "Pat")
      :trim => :general_cut("Pat")
      :write_off => :write_off("Pat")
      :pay => :payment
    }

    books.record("B-1", Event { date: day("2026-03-01"), action, cents }) catch _ {
      expect cents > balance or action is :aimed_cut(_, _)
      continue
    }

    balance -= cents
    if move == :pay { paid += cents }
  }

  lines = books.trails(day("2026-03-01"))
  expect (lines.sum(line => line.flow.owed), lines.sum(line => line.flow.cash)) == (balance, paid)
  expect lines[2].flow.lost.aimed_cut == 0
}

test "any partner may approve a change, even one who has only approved things before" {
  terms = Terms { number: "B-1", issued: day("2026-02-01"), basis: :hourly, agreed_by: "Rae" }
  work = [entry("a", 100), Entry { ..entry("b", 100), person: "Quinn", seniority: :partner }]
  var bill = Bill.of(terms, work) else panic("the work is earlier")
  bill.record(Event { date: terms.issued, action: :write_off("Sam"), cents: 1 })
  expect Books { bills: [bill] }.partners() == ["Pat", "Quinn", "Rae", "Sam"]
}
