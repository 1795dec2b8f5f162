import ../quiet_firm { quiet_firm }
import ../sheet/reading { read_books }
import ./bills { Terms }
import ./copies { Copies, Outdated }
import ./helpers { day }

fn write_off(bill: Str, cents: Int) -> Change {
  Change { bill, event: Event { date: day("2026-06-30"), action: :write_off("Pat"), cents } }
}

test "changes that are added together each count, and go on their own bills, raised or not" {
  terms = Terms { number: "B5", issued: day("2026-06-30"), basis: :hourly, agreed_by: "Pat" }
  books = read_books(quiet_firm)
  var saved = Saved {
    changes: [write_off("B1", 1)],
    raised: [Raised { terms, entries: ["T9"] }, Raised { terms, entries: ["T6"] }],
  }

  changes = [write_off("B1", 2), write_off("B5", 3), write_off("B2", 4)]
  saved.carry_out(:add(changes), saved.applied_to(books).places)
  expect saved.changes == [write_off("B1", 1), changes[0], changes[2]]
  expect saved.raised.map(bill => bill.events) == [[], [changes[1].event]]
  expect saved.change_count() == 6 and saved.applied_to(books).misfits == 0
}

test "none of them is added if another tab has changed anything, even on another bill" {
  theirs = Copies.of(Saved { changes: [write_off("B4", 1)] })
  var copies = copy theirs
  request = Request.add([write_off("B1", 2), write_off("B2", 4)])
  expect copies.grant(request, Copies.of(Saved {}), Map()) fails Outdated {}
  expect copies == theirs
}
