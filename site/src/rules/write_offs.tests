import ../any_firm { Firm, Name, after }
import ../quiet_firm { quiet_firm, with_old_work }
import ../sheet/reading { read_books }
import ../sheet/writing { write_books }
import ./ages { rows, unpaid_balances }
import ./changes { amend }
import ./helpers { day }

const june = day("2026-06-30")

fn old_money(books: Books, client: Str, date: Date = june) -> OldMoney {
  OldMoney.of(books, books.trails(date), client, date)
}

fn listed(found: OldMoney) -> List<(Text, Int)> {
  found.unpaid.map(it => (it.bill else "unbilled", Int(it.cents)))
}

fn written_off(books: Books, found: OldMoney, approver: Str = "Pat") -> Books {
  amended = amend(books, write_offs(found.unpaid, found.day, approver))
  expect amended.misfits == 0
  amended.books
}

test "a client's bills of 91 days or more are listed, oldest first, on all of its matters" {
  found = old_money(read_books(quiet_firm), "Acme")
  expect listed(found) == [("B1", 400_00), ("B2", 500_00)]
  expect (found.left, found.unbilled) == (400_00, 0)
  expect listed(old_money(read_books(quiet_firm), "Bolt")) == [("B4", 700_00)]
  expect listed(old_money(read_books(quiet_firm), "acme")).is_empty()
}

test "the write-offs are lost in June, and May reads as it did" {
  books = read_books(quiet_firm)
  now = written_off(books, old_money(books, "Acme"))
  (may, latest) = (total(now.trails(day("2026-05-31"))), total(now.trails(june)))
  expect (may.lost.total(), may.outstanding()) == (0, 2300_00)
  expect (latest.lost.total(), latest.outstanding(), latest.cash) == (900_00, 1100_00, 400_00)
}

test "a settled bill isn't listed, and bills of one age go by amount and then number" {
  tied = quiet_firm.replace("2026-04-01,B3", "2026-03-31,B3").replace("Research,3,", "Research,6,")
  paid = "{tied}\npayment,2026-06-16,B1,,,,,,,,,,400,"
  expect listed(old_money(read_books(paid), "Acme")) == [("B3", 600_00), ("B2", 500_00)]
  expect listed(old_money(read_books("{paid}\npayment,2026-06-16,B3,,,,,,,,,,100,"), "Acme"))
    == [("B2", 500_00), ("B3", 500_00)]
}

test "old unbilled work isn't written off, and is counted in what stays" {
  books = read_books(with_old_work)
  found = old_money(books, "Acme")
  expect listed(found) == [("B1", 400_00), ("B2", 500_00)]
  expect (found.left, found.unbilled) == (600_00, 200_00)
  expect total(written_off(books, found).trails(june)).unbilled == 300_00
  expect old_money(books, "Acme", date: day("2026-06-29")).unbilled == 0
  expect old_money(books, "Bolt").unbilled == 0
}

test "a balance of over a billion dollars is written off in parts, so the download still opens" {
  work =
    List.filled_by(417, i => "time,2026-01-05,B1,T{i},Acme,Lease,Pat,Ann,Partner,Advice,24,100000")
  books = read_books("""
    record,date,bill,entry,client,matter,partner,person,seniority,task,hours,standard_rate
    bill,2026-01-31,B1,,,,,,,,,
    {work.join("\n")}
    """)

  found = old_money(books, "Acme")
  expect listed(found) == [("B1", 1_000_800_000_00)]
  now = written_off(books, found)
  expect now.bills[0].events.map(event => event.cents) == [1_000_000_000_00, 800_000_00]
  expect read_books(write_books(now)) == now
}

// The bills are from 88 to 94 days old.
type Wait = Int where 88 <= it <= 94

test "in any books, just the panel's old bills are lost, and nothing else changes" (
  firm: Firm,
  wait: Wait,
  approver: Name,
) {
  // The second bill, if there is one, is another client's.
  was = read_books(write_books(firm.books()).replace(`"Acme","B1"`, `"Bolt","B1"`))
  date = after(day("2025-12-30"), wait)
  before = was.trails(date)
  is_acme = before.map(trail => trail.entry.matter.client == "Acme")
  expect is_acme.has(false) == not firm.others.is_empty()

  found = old_money(was, "Acme", date)
  own = before.filter(trail => trail.entry.matter.client == "Acme")
  expect found.unpaid == rows(unpaid_balances(was, own, date), :over_90)

  now = written_off(was, found, approver: approver.name)
  var lost = 0, left = 0
  for i, trail in now.trails(date) {
    if is_acme[i] { left += trail.flow.outstanding() }
    if not is_acme[i] or trail.bill is none or wait <= 90 or before[i].flow.owed == 0 {
      expect trail == before[i]
      continue
    }

    expect (trail.flow.owed, trail.flow.cash) == (0, before[i].flow.cash)
    expect trail.losses
      == before[i].losses
        + [trails.Loss { kind: :write_off, approver: approver.name, cents: before[i].flow.owed }]
    lost += before[i].flow.owed
  }

  expect (lost, left) == (found.unpaid.sum(it => it.cents), found.left)
  expect now.trails(after(date, -1)) == was.trails(after(date, -1))
  expect read_books(write_books(now)) == now
}
