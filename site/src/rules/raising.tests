import ../any_firm { Fee, Firm, Name, after }
import ../sheet/reading { read_books }
import ../sheet/writing { write_books }
import ../waiting_firm { waiting_firm }
import ./bills { Basis }
import ./findings { findings }
import ./helpers { day }

fn terms(number: Str, basis: Basis = :hourly) -> Terms {
  Terms { number, issued: day("2026-06-30"), basis, agreed_by: "Quinn" }
}

test "a fixed fee is shared by standard value, as overruns or gains, with no discount" {
  (fee, overruns, gains) = each(
    (800_00, [20_00, 40_00, 60_00, 80_00], [0, 0, 0, 0]),
    (1200_00, [0, 0, 0, 0], [20_00, 40_00, 60_00, 80_00]),
  )

  var books = read_books(waiting_firm)
  raise(edit books, terms("B2", basis: :fixed_fee(fee)), ["T4", "T3", "T2", "T1"])
  lines = books.trails(day("2026-06-30")).filter(trail => trail.bill == "B2")
  expect lines.map(line => line.flow.lost.overrun) == overruns
  expect lines.map(line => line.flow.lost.total()) == overruns
  expect lines.map(line => line.flow.gain) == gains
  expect lines.all(line => line.losses.all(loss => loss.approver == "Quinn"))
}

test "a bill that doesn't fit is refused whole, and changes nothing" {
  cases: List<(Terms, List<Text>, Obstacle)> = [
    (terms(""), ["T1"], :blank_number),
    (terms("B1"), ["T1"], :used_number),
    (terms("B2", basis: :fixed_fee(1_000_000_000_01)), ["T1"], :bad_fee),
    (terms("B2"), [], :no_work),
    (terms("B2"), ["T1", "T6"], :wrong_work),
    (terms("B2"), ["T1", "T9"], :wrong_work),
    (terms("B2"), ["T1", "T1"], :wrong_work),
    (terms("B2"), ["T1", "T5"], :wrong_work),
    (Terms { ..terms("B2"), issued: day("2026-05-30") }, ["T3", "T4"], :wrong_work),
  ]

  (asked, ids, expected) = cases[each(0..cases.size)]
  var books = read_books(waiting_firm), found: Obstacle? = none
  raise(edit books, asked, ids) catch obstacle { found = obstacle }
  expect found == expected and books == read_books(waiting_firm)
}

test "a raised bill makes the same books as that bill in a sheet, whichever number comes first" {
  var books = read_books(waiting_firm)
  raise(edit books, terms("B3", basis: :fixed_fee(0)), ["T3", "T1"])
  raise(edit books, terms("A9"), ["T5"])
  rows = "bill,2026-06-30,B3,,,,,,,,,,,0,Quinn\nbill,2026-06-30,A9,,,,,,,,,,,,Quinn"
  sheet = waiting_firm.replace(",T1,", "B3,T1,").replace(",T3,", "B3,T3,").replace(",T5,", "A9,T5,")
  expect books == read_books("{sheet}\n{rows}")
}

test "any raised bill leaves earlier days as they were, and comes back from the download" (
  firm: Firm,
  fee: Fee?,
  agreed_by: Name,
  holds_back: Bool,
) {
  was = firm.books()
  ids = was.unbilled.filter(entry => not (holds_back and entry.id == "U-0")).map(entry => entry.id)
  if ids.is_empty() { return }
  basis: Basis = if fee is some(cents) { :fixed_fee(cents) } else { :hourly }
  issued = day("2026-01-31")
  var now = copy was
  raise(edit now, Terms { number: "A", issued, basis, agreed_by: agreed_by.name }, ids)
  expect read_books(write_books(now)) == now
  for days in [0, 2, 3, 34] {
    date = after(day("2025-12-27"), days)
    expect now.trails(date) == was.trails(date)
  }
}

test "raising a bill doesn't change which of two tied leads an earlier month shows" {
  // Ann has 40% of the cuts for 10% of the billed work, and Bo has 60% for 30%.
  var books = read_books("""
    record,date,bill,entry,client,matter,partner,person,seniority,task,hours,standard_rate,amount,approver
    time,2026-01-05,B1,T1,Acme,Lease,Pat,Ann,Associate,Advice,1,100,,
    time,2026-01-05,B1,T2,Acme,Lease,Pat,Bo,Associate,Advice,3,100,,
    time,2026-01-05,B1,T3,Acme,Lease,Pat,Cy,Associate,Advice,6,100,,
    time,2026-01-06,,T4,Acme,Lease,Pat,Bo,Associate,Advice,1,100,,
    bill,2026-01-31,B1,,,,,,,,,,,
    entry cut,2026-01-31,B1,T1,,,,,,,,,40,Pat
    entry cut,2026-01-31,B1,T2,,,,,,,,,60,Pat
    """)

  before = findings(books.trails(day("2026-01-31")))
  raise(edit books, terms("B2"), ["T4"])
  expect before.size == 1 and findings(books.trails(day("2026-01-31"))) == before
}
