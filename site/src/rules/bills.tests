import ../any_firm { Case, Firm, Percent, after }

fn with_events(take bill: Bill, events: [Event]) -> Bill {
  for event in events { bill.record(event) }

  bill
}

test "whichever entries are disputed, it makes no difference that the rest were paid for first" (
  case: Case,
  is_disputed: [Bool; 4],
  first_part: Percent,
) {
  bill = Firm { first: Case { ..case, moves: [] }, others: [], unbilled: [] }.books().bills[0]
  date = after(bill.terms.issued, 1)
  var cuts = List<Event>(), payments = List<Event>(), undisputed = 0
  for i, line in bill.trails(date).filter(it => it.flow.owed > 0) {
    if is_disputed[i] {
      cuts.push(Event { date, action: :aimed_cut(line.entry.id, "Quinn"), cents: line.flow.owed })
    } else {
      undisputed += line.flow.owed
    }
  }

  first = undisputed * first_part / 100
  for cents in [first, undisputed - first] {
    if cents > 0 { payments.push(Event { date, action: :payment, cents }) }
  }

  expect with_events(bill, payments + cuts).trails(date)
    == with_events(bill, cuts + payments).trails(date)
}
