// Gives up on one client's bills that have gone unpaid for over 90 days.
import time { Date }
import ./ages { Band, Waiting, days_between, oldest_first, unbilled_work }
import ./audit
import ./bills { Bill }
import ./books { Books }
import ./changes { Change, added_by_you, amend, is_put_back, still_fits }
import ./entries { Matter }
import ./events { Event, follows, total_owed }
import ./figures { largest_amount }
import ./shares { Cents }
import ./totals { total }
import ./trails { Trail }

part proofs/write_offs

spec fn owed_on(bill: Bill, day: Date) -> Int {
  audit.price(bill.entries, bill.terms) - bill.events_by(day).sum(event => event.cents)
}

spec fn is_old(bill: Bill, client: Str, day: Date) -> Bool {
  bill.matter().client == client and ages.age(bill.terms.issued, day) > 90
}

spec fn owing(bills: [Bill], client: Str, day: Date) -> [Bill] {
  bills.filter(bill => is_old(bill, client, day) and owed_on(bill, day) > 0)
}

spec data Facts { bill: Text?, matter: Matter, days: Int, cents: Int }

spec fn facts(it: Waiting) -> Facts {
  Facts { bill: it.bill, matter: it.matter, days: it.days, cents: it.cents }
}

spec fn facts_of(bill: Bill, day: Date) -> Facts {
  Facts {
    bill: bill.terms.number,
    matter: bill.matter(),
    days: ages.age(bill.terms.issued, day),
    cents: owed_on(bill, day),
  }
}

// What's owed on each of the client's old bills, in the panel's order. Unbilled work is never
// counted as lost, so none of it is here, however old it is.
pub fn old_balances(books: Books, client: Str, day: Date) -> List<Waiting> {
  claim is_permutation(
    result.map(it => facts(it)),
    owing(books.bills, client, day).map(it => facts_of(it, day)),
  )
  claim ages.is_oldest_first(result)

  // No unbilled work is listed, and nothing that's younger or is another client's.
  claim every it in result {
    it.bill is not none and it.days > 90 and it.matter.client == client and it.cents > 0
  }

  var found = List<Waiting>()
  for at, bill in books.bills {
    invariant found.map(it => facts(it))
      == owing(books.bills[..at], client, day).map(it => facts_of(it, day))

    if bill.matter().client != client or Band.of(days_old(bill, day)) != :over_90 { continue }
    balance = balance_of(bill, day)
    if balance.cents > 0 { found.push(balance) }
  }

  oldest_first(found)
}

fn days_old(bill: Bill, day: Date) -> Int { days_between(bill.terms.issued, day) }

fn balance_of(bill: Bill, day: Date) -> Waiting {
  claim result.bill == bill.terms.number and result.matter == bill.matter()
  claim result.days == ages.age(bill.terms.issued, day)
  claim if day >= bill.terms.issued { result.cents == owed_on(bill, day) }

  Waiting {
    matter: bill.matter(),
    bill: bill.terms.number,
    days: days_old(bill, day),
    cents: total_owed(bill.trails(day)),
  }
}

// `unpaid` is what would be written off, and `left` is all that the client would still have
// outstanding. `unbilled` is the part of that which is over 90 days old too.
pub data OldMoney { client: Text, day: Date, unpaid: List<Waiting>, left: Cents, unbilled: Cents }

// `trails` are all of the books' trails on that day, with no filter.
pub fn OldMoney.of(books: Books, trails: [Trail], client: Str, day: Date) -> OldMoney {
  claim result.client == client and result.day == day
  claim result.unpaid == old_balances(books, client, day)
  claim result.left + result.unpaid.sum(it => it.cents)
    == trails.sum(trail => if trail.entry.matter.client == client {
      trail.flow.unbilled + trail.flow.owed
    } else {
      0
    })

  own = trails.filter(trail => trail.entry.matter.client == client)
  unpaid = old_balances(books, client, day)
  left = total(own).outstanding() - unpaid.sum(it => it.cents)
  old_work = unbilled_work(own, day).filter(it => Band.of(it.days) == :over_90)
  OldMoney { client, day, unpaid, left, unbilled: old_work.sum(it => it.cents) }
}

spec fn cents_on(changes: [Change], number: Str) -> Int {
  changes.sum(change => if change.bill == number { change.event.cents } else { 0 })
}

spec fn listed_for(balances: [Waiting], number: Str) -> Int {
  balances.sum(it => if it.bill == number { it.cents } else { 0 })
}

pub fn write_offs(balances: [Waiting], date: Date, approver: Str) -> List<Change> {
  // Each is an ordinary write-off, which a sheet can hold, on one of the listed bills.
  claim every change in result {
    change.event.date == date
      and change.event.action == :write_off(approver)
      and change.event.cents <= 1_000_000_000_00
      and any it in balances { it.bill == change.bill }
  }

  // Those on each bill come to just what was listed for it.
  claim every number: Text { cents_on(result, number) == listed_for(balances, number) }

  claim if every it in balances { 0 < it.cents <= 1_000_000_000_00 } {
    result.size == balances.size
  }

  var found = List<Change>()
  for at, balance in balances {
    bill = balance.bill else panic("only a bill can be written off")

    // An hourly bill can come to more than one row of a sheet may, and the download has to open.
    var rest = balance.cents
    while rest > 0 {
      invariant every number: Text {
        cents_on(found, number)
          == listed_for(balances[..at], number)
            + if number == bill { balance.cents - rest } else { 0 }
      }

      cents = min(rest, largest_amount)
      event = Event { date, action: :write_off(approver), cents, note: added_by_you }
      found.push(Change { bill, event })
      rest -= cents
    }
  }

  found
}

spec fn due(bill: Bill, client: Str, day: Date) -> Int {
  if is_old(bill, client, day) { owed_on(bill, day) } else { 0 }
}

// Each of the client's old bills has had its balance written off that day, and nothing else has
// been added to the books or altered.
spec fn is_written_off(was: Books, now: Books, client: Str, day: Date, approver: Str) -> Bool {
  now.unbilled == was.unbilled and now.bills.size == was.bills.size and every i, bill in was.bills {
    has_written_off(bill, now.bills[i], due(bill, client, day), day, approver)
  }
}

spec fn has_written_off(was: Bill, now: Bill, cents: Int, day: Date, approver: Str) -> Bool {
  now.terms == was.terms and now.entries == was.entries and now.events.size >= was.events.size and {
    added = now.events[was.events.size..]
    now.events == was.events + added
      and added.sum(event => event.cents) == cents
      and every event in added { event.date == day and event.action == :write_off(approver) }
  }
}

// Losses have risen by this much, and what's owed has fallen by as much. No cash has moved, and as
// much is unbilled as before.
spec fn has_lost(was: [Trail], now: [Trail], cents: Int) -> Bool {
  now.sum(it => it.flow.lost.sum()) == was.sum(it => it.flow.lost.sum()) + cents
    and now.sum(it => it.flow.owed) == was.sum(it => it.flow.owed) - cents
    and now.sum(it => it.flow.unbilled) == was.sum(it => it.flow.unbilled)
    and now.sum(it => it.flow.cash) == was.sum(it => it.flow.cash)
}

// No two bills share a number, and nothing has happened to any of them since that day.
spec fn can_be_added_to(books: Books, day: Date) -> Bool {
  books.bills.all_distinct(bill => bill.terms.number) and every bill in books.bills {
    every event in bill.events { event.date <= day }
  }
}

spec fn can_be_read(all: [Bill], day: Date) -> Bool {
  every bill in all { bill.trails(day) returns _ }
}

// What confirming does to the books that the question was asked of, if each call returns.
pub proof fn confirming(was: Books, client: Text, day: Date, approver: Text) {
  require can_be_added_to(was, day)
  require old_balances(was, client, day) returns _

  spec listed = old_balances(was, client, day)

  require write_offs(listed, day, approver) returns _

  spec made = write_offs(listed, day, approver)

  require amend(was, made) returns _

  spec done = amend(was, made)

  require can_be_read(was.bills, day) and was.trails(day) returns _
  require can_be_read(done.books.bills, day) and done.books.trails(day) returns _

  claim done.misfits == 0 and is_written_off(was, done.books, client, day, approver)
  claim has_lost(was.trails(day), done.books.trails(day), listed.sum(it => it.cents))

  // No other client's bill changes, and no earlier day gains or loses an event.
  claim every i, bill in was.bills {
    bill.matter().client == client or done.books.bills[i] == bill
  }

  claim every earlier: Date {
    every i, bill in was.bills {
      earlier >= day or done.books.bills[i].events_by(earlier) == bill.events_by(earlier)
    }
  }

  each_bill_is_listed_once(was, listed, client, day)

  // This is why `amend` leaves none of them out.
  prove are_owed(was, made, day)
  none_is_left_out(was, done.books, made, made.size, done.misfits, day)
  all_are_taken(was, done.books, made, client, day, approver)
  earlier_days_stand(was, done.books, client, day, approver)
  bills_lose_it(was.bills, done.books.bills, client, day, approver)
  order_is_no_matter(
    was.trails(day),
    done.books.trails(day),
    bills.unbilled_trails(was.unbilled, day),
    was.bills.flat_map(bill => bill.trails(day)),
    done.books.bills.flat_map(bill => bill.trails(day)),
    listed.sum(it => it.cents),
  )
}
