import ../any_firm { Case, Percent, after, bill_for }

fn with_events(take bill: Bill, events: [Event]) -> Bill {
  for event in events { bill.record(event) }

  bill
}

test "whichever entries are disputed, it makes no difference that the rest were paid for first" (
  case: Case,
  is_disputed: [Bool; 4],
  first_part: Percent,
) {
  bill = bill_for(Case { ..case, moves: [] }, "B1")
  date = after(bill.terms.issued, 1)
  var cuts = List<Event>(), payments = List<Event>(), undisputed = 0
  for i, line in bill.trails(date).filter(it => it.flow.owed > 0) {
    if is_disputed[i] {
      cuts.push(Event { date, action: :aimed_cut(line.entry.id, "Quinn"), cents: line.flow.owed })
    } else {
      undisputed += line.flow.owed
    }
  }

  first = undisputed * first_part / 100
  for cents in [first, undisputed - first] {
    if cents > 0 { payments.push(Event { date, action: :payment, cents }) }
  }

  expect with_events(bill, payments + cuts).trails(date)
    == with_events(bill, cuts + payments).trails(date)
}

// A plain account of one entry, kept by the rules in README.md with none of the code's helpers.
data Account { id: Text, owed: Int, cash: Int, cut: Int, other_losses: Int }

fn accounts_of(lines: [Trail]) -> List<Account> {
  lines.map(line => Account {
    id: line.entry.id,
    owed: line.flow.owed,
    cash: line.flow.cash,
    cut: line.flow.lost.aimed_cut,
    other_losses: line.flow.lost.general_cut + line.flow.lost.write_off,
  })
}

// Between them, the accounts up to any point take their exact proportion, rounded down.
fn spread(edit accounts: List<Account>, cents: Int, is_cash: Bool) {
  whole = accounts.sum(account => account.owed)
  var weight = 0, taken = 0
  for edit account in accounts {
    weight += account.owed
    share = Int(i128(cents) * weight / whole) - taken
    taken += share
    account.owed -= share
    if is_cash { account.cash += share } else { account.other_losses += share }
  }
}

// Returns the cash that moved.
fn post(edit accounts: List<Account>, event: Event) -> Int {
  :aimed_cut(id, _) = event.action else {
    spread(edit accounts, event.cents, is_cash: event.action == :payment)
    return 0
  }

  at = accounts.find_where(account => account.id == id) else panic("it's on the bill")
  from_owed = min(event.cents, accounts[at].owed)
  freed = event.cents - from_owed
  accounts[at].cut += event.cents
  accounts[at].owed -= from_owed
  accounts[at].cash -= freed
  if freed > 0 { spread(edit accounts, freed, is_cash: true) }
  freed
}

test "a bill agrees with plain accounts, in its figures, the cash it moves and its limits" (
  case: Case,
) {
  var bill = bill_for(case, "B1")
  var accounts = accounts_of(priced(bill.terms, bill.entries))
  for i, event in bill.events { expect bill.cash_moved()[i] == post(edit accounts, event) }

  date = bill.events.last()?.date else bill.terms.issued
  expect accounts_of(bill.trails(date)) == accounts
  for account in accounts {
    most = min(account.owed + account.cash, accounts.sum(it => it.owed))
    too_much = Event { date, action: :aimed_cut(account.id, "Quinn"), cents: most + 1 }
    bill.record(too_much) catch refusal { expect refusal == Refusal.more_than_can_be_cut(most) }
    expect not bill.events.has(too_much)
  }
}
