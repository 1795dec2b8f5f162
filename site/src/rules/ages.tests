import ../any_firm { Firm, after }
import ../sample/year { sample_books }
import ../sheet/reading { read_books }
import ../waiting_firm { waiting_firm }
import ./helpers { day }

fn listed(money: [Waiting], band: Band? = none) -> List<(Text, Int, Int)> {
  rows(money, band).map(row => (row.bill else row.matter.client, Int(row.cents), row.days))
}

// The unbilled work, and the unpaid balances.
fn outstanding(books: Books, date: Date) -> (List<Waiting>, List<Waiting>) {
  trails = books.trails(date)
  (unbilled_work(trails, date), unpaid_balances(books, trails, date))
}

test "work ages from its own date, and a balance from its bill's, even after a payment" {
  (unbilled, unpaid) = outstanding(read_books(waiting_firm), day("2026-06-30"))
  expect by_band(unbilled) == [400_00, 800_00, 200_00, 100_00]
  expect listed(unbilled) == [("Acme", 1000_00, 91), ("Bolt", 500_00, 60)]
  expect listed(unbilled, band: :up_to_60) == [("Bolt", 500_00, 60), ("Acme", 300_00, 31)]
  expect by_band(unpaid) == [0, 0, 400_00, 0]
  expect listed(unpaid) == [("B1", 400_00, 61)]
  expect listed(unpaid, band: :over_90).is_empty()
}

test "the sample's ages at the year's end" {
  (unbilled, unpaid) = outstanding(sample_books(), day("2026-12-31"))
  expect by_band(unbilled) == [316_597_00, 162_841_00, 22_870_50, 78_421_50]
  expect by_band(unpaid) == [130_278_71, 94_354_88, 79_547_07, 10_735_25]
  expect listed(unbilled)[0] == ("Lumen Studios", 142_238_00, 183)
  expect listed(unpaid)[0] == ("B-069", 7_020_08, 116)
}

fn waiting(client: Str, title: Str, partner: Str, days: Int = 5, cents: Cents = 1) -> Waiting {
  Waiting { matter: Matter { client, title, partner }, bill: none, days, cents }
}

test "matters differ by client, title or partner, and go by age, then amount, then name" {
  in_order = [
    waiting("Z", "Z", "Z", days: 6),
    waiting("Y", "Y", "Y", cents: 2),
    waiting("A", "B", "B"),
    waiting("B", "A", "B"),
    waiting("B", "B", "A"),
    waiting("B", "B", "B"),
  ]
  expect rows(in_order.reversed(), none) == in_order
}

test "bills that tie go by number, and not by client" {
  first = Waiting { ..waiting("Z", "Z", "Z"), bill: "B1" }
  second = Waiting { ..waiting("A", "A", "A"), bill: "B2" }
  expect rows([second, first], none) == [first, second]
}

type Wait = Int where 0 <= it <= 110

// The band's place, found by counting the days one at a time.
fn place(from: Date, to: Date) -> Int {
  age = from.through(to).size - 1
  [30, 60, 90].count(limit => age > limit)
}

test "the bands agree with a plain account of each entry and bill" (firm: Firm, wait: Wait) {
  (books, date) = (firm.books(), after(day("2025-12-26"), wait))
  var unbilled = [0, 0, 0, 0], unpaid = [0, 0, 0, 0]
  for entry in books.entries() {
    is_billed = books.bills.any(bill => bill.terms.issued <= date and bill.entries.has(entry))
    if entry.date <= date and not is_billed {
      unbilled[place(entry.date, date)] += entry.standard_value()
    }
  }

  for bill in books.bills {
    if bill.terms.issued > date { continue }
    price = match bill.terms.basis {
      :hourly => bill.entries.sum(entry => entry.agreed_value())
      :fixed_fee(fee) => fee
    }

    settled = bill.events.filter(event => event.date <= date).sum(event => event.cents)
    unpaid[place(bill.terms.issued, date)] += price - settled
  }

  (work, balances) = outstanding(books, date)
  expect by_band(work) == unbilled and by_band(balances) == unpaid
  expect (rows(work, none) + rows(balances, none)).all(row => row.cents > 0)
}
