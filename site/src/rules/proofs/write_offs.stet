part of write_offs

proof fn each_bill_is_listed_once(books: Books, listed: [Waiting], client: Text, day: Date) {
  require can_be_added_to(books, day)
  require is_permutation(
    listed.map(it => facts(it)),
    owing(books.bills, client, day).map(it => facts_of(it, day)),
  )
  claim every bill in books.bills {
    listed_for(listed, bill.terms.number) == due(bill, client, day)
  }

  claim every it in listed {
    any bill in books.bills { it.bill == bill.terms.number and bill.terms.issued <= day }
  }

  claim listed.sum(it => it.cents) == books.bills.sum(bill => due(bill, client, day))

  spec found = listed.map(it => facts(it))
  spec wanted = owing(books.bills, client, day).map(it => facts_of(it, day))
  prove every bill in books.bills { owed_on(bill, day) >= 0 }
  permutation_sum(found, wanted, it => it.cents)
  owing_adds_up(books.bills, client, day, "")
  prove every i, bill in books.bills {
    listed_for(listed, bill.terms.number) == due(bill, client, day)
  } by {
    permutation_sum(found, wanted, it => if it.bill == bill.terms.number { it.cents } else { 0 })
    owing_adds_up(books.bills, client, day, bill.terms.number)
    only_one_has_the_number(books.bills, i, client, day)
  }

  prove every it in listed { wanted.has(facts(it)) }
}

spec fn due_on(all: [Bill], number: Str, client: Str, day: Date) -> Int {
  all.sum(bill => if bill.terms.number == number { due(bill, client, day) } else { 0 })
}

proof fn owing_adds_up(all: [Bill], client: Text, day: Date, number: Text) {
  require every bill in all { owed_on(bill, day) >= 0 }

  spec wanted = owing(all, client, day).map(it => facts_of(it, day))

  claim wanted.sum(it => it.cents) == all.sum(bill => due(bill, client, day))
  claim wanted.sum(it => if it.bill == number { it.cents } else { 0 })
    == due_on(all, number, client, day)

  decreases all.size

  if all.size > 0 { owing_adds_up(all[..all.size - 1], client, day, number) }
}

proof fn only_one_has_the_number(all: [Bill], at: Int, client: Text, day: Date) {
  require 0 <= at < all.size and all.all_distinct(bill => bill.terms.number)
  claim due_on(all, all[at].terms.number, client, day) == due(all[at], client, day)
}

// They're that day's write-offs, on bills that had been issued, and within what's owed on each.
spec fn are_owed(books: Books, changes: [Change], day: Date) -> Bool {
  can_be_added_to(books, day)
    and (every change in changes {
      change.event.date == day
        and change.event.action is :write_off(_)
        and any bill in books.bills {
          bill.terms.number == change.bill and bill.terms.issued <= day
        }
    })
    and every bill in books.bills {
      bill.events.sum(event => event.cents) + cents_on(changes, bill.terms.number)
        <= audit.price(bill.entries, bill.terms)
    }
}

spec fn has_taken(was: Books, now: Books, changes: [Change]) -> Bool {
  now.unbilled == was.unbilled and now.bills.size == was.bills.size and every i, bill in was.bills {
    now.bills[i].terms == bill.terms
      and now.bills[i].entries == bill.entries
      and now.bills[i].events == bill.events + events_for(changes, bill.terms.number)
      and (now.bills[i].events.size > bill.events.size or now.bills[i] == bill)
  }
}

spec fn events_for(changes: [Change], number: Str) -> [Event] {
  changes.filter(change => change.bill == number).map(change => change.event)
}

// Write-offs of money that's owed are never left out. `now` has had the first `done` put back.
proof fn none_is_left_out(
  was: Books,
  now: Books,
  changes: [Change],
  done: Int,
  misfits: Int,
  day: Date,
) {
  require 0 <= done <= changes.size and are_owed(was, changes, day)
  require is_put_back(was, changes[..done], now, misfits)
  claim misfits == 0 and has_taken(was, now, changes[..done])
  decreases done

  if done > 0 {
    earlier = changes[..done - 1]
    if is_put_back(was, earlier, now, misfits - 1) {
      none_is_left_out(was, now, changes, done - 1, misfits - 1, day)
      next_one_fits(was, now, changes, done - 1, day)
    }

    prove every before: Books {
      if is_put_back(was, earlier, before, misfits) {
        misfits == 0 and has_taken(was, before, earlier)
      }
    } by {
      none_is_left_out(was, before, changes, done - 1, misfits, day)
    }
  }
}

proof fn next_one_fits(was: Books, now: Books, changes: [Change], done: Int, day: Date) {
  require 0 <= done < changes.size
  require are_owed(was, changes, day) and has_taken(was, now, changes[..done])
  claim still_fits(now, changes[done])

  spec change = changes[done]
  prove any bill in now.bills { bill.terms.number == change.bill }
  if now.bills.find_where(bill => bill.terms.number == change.bill) is some(at) {
    spec bill = now.bills[at]
    prove every event in bill.events { event.date <= day }
    prove cents_on(changes[..done], change.bill) + change.event.cents
      <= cents_on(changes, change.bill)
    bills.room_is_enough(bill, change.event)
  }
}

proof fn all_are_taken(
  was: Books,
  now: Books,
  made: [Change],
  client: Text,
  day: Date,
  approver: Text,
) {
  require has_taken(was, now, made)
  require every change in made {
    change.event.date == day and change.event.action == :write_off(approver)
  }

  require every bill in was.bills { cents_on(made, bill.terms.number) == due(bill, client, day) }

  claim is_written_off(was, now, client, day, approver)

  prove every i, bill in was.bills {
    has_written_off(bill, now.bills[i], due(bill, client, day), day, approver)
  } by {
    spec added = events_for(made, bill.terms.number)
    prove now.bills[i].events[bill.events.size..] == added
  }
}

proof fn earlier_days_stand(was: Books, now: Books, client: Text, day: Date, approver: Text) {
  require is_written_off(was, now, client, day, approver)
  claim every earlier: Date {
    every i, bill in was.bills {
      earlier >= day or now.bills[i].events_by(earlier) == bill.events_by(earlier)
    }
  }
}

// A bill's gain is settled by its terms, and no event alters it.
proof fn gain_is_fixed(lines: [Trail], bill: Bill, events: [Event]) {
  require bill.is_work_of(lines) and bills.is_settled(lines, bill.terms, events)
  claim lines.sum(line => line.flow.gain) == gain_on(bill)
  decreases events.size

  if events.last() is some(last) {
    earlier = events[..events.size - 1]
    prove every was: List<Trail> {
      if bills.is_settled(was, bill.terms, earlier) and follows(was, lines, last) {
        lines.sum(line => line.flow.gain) == gain_on(bill)
      }
    } by {
      gain_is_fixed(was, bill, earlier)
      prove every i, line in was { lines[i].flow.gain == line.flow.gain }
    }
  } else {
    priced_gain(lines, bill)
  }
}

spec fn gain_on(bill: Bill) -> Int {
  max(audit.price(bill.entries, bill.terms) - bill.entries.sum(entry => entry.standard_value()), 0)
}

proof fn priced_gain(lines: [Trail], bill: Bill) {
  require bill.is_work_of(lines) and bills.is_priced(lines, bill.terms)
  claim lines.sum(line => line.flow.gain) == gain_on(bill)

  spec whole = lines.sum(line => line.flow.standard)
  prove whole == bill.entries.sum(entry => entry.standard_value())
  if bill.terms.basis is :fixed_fee(fee) {
    if fee >= whole {
      prove every line in lines { line.flow.gain == line.flow.owed - line.flow.standard }
    }
  }
}

proof fn bill_loses_it(
  was: Bill,
  now: Bill,
  before: [Trail],
  after: [Trail],
  cents: Int,
  day: Date,
  approver: Text,
) {
  require has_written_off(was, now, cents, day, approver)
  require was.is_work_of(before) and bills.is_settled(before, was.terms, was.events_by(day))
  require now.is_work_of(after) and bills.is_settled(after, now.terms, now.events_by(day))
  claim has_lost(before, after, cents)

  spec added = now.events[was.events.size..]
  prove now.events_by(day) == was.events_by(day) + added
  prove audit.paid(added) == 0
  audit.settled_lines_pass(before, was, was.events_by(day))
  audit.settled_lines_pass(after, now, now.events_by(day))
  gain_is_fixed(before, was, was.events_by(day))
  gain_is_fixed(after, now, now.events_by(day))
  lines_reconcile(before, was)
  lines_reconcile(after, now)
}

proof fn lines_reconcile(lines: [Trail], bill: Bill) {
  require bill.is_work_of(lines)
  claim lines.sum(it => it.flow.unbilled) == 0
  claim bill.entries.sum(entry => entry.standard_value()) + lines.sum(it => it.flow.gain)
    == lines.sum(it => it.flow.lost.sum())
      + lines.sum(it => it.flow.owed)
      + lines.sum(it => it.flow.cash)

  prove lines.sum(it => it.flow.standard) == bill.entries.sum(entry => entry.standard_value())
}

proof fn bills_lose_it(was: [Bill], now: [Bill], client: Text, day: Date, approver: Text) {
  require now.size == was.size and can_be_read(was, day) and can_be_read(now, day)
  require every i, bill in was {
    has_written_off(bill, now[i], due(bill, client, day), day, approver)
  }

  claim has_lost(
    was.flat_map(bill => bill.trails(day)),
    now.flat_map(bill => bill.trails(day)),
    was.sum(bill => due(bill, client, day)),
  )
  decreases was.size

  if was.size > 0 {
    spec last = was.size - 1
    bills_lose_it(was[..last], now[..last], client, day, approver)
    if day >= was[last].terms.issued {
      bill_loses_it(
        was[last],
        now[last],
        was[last].trails(day),
        now[last].trails(day),
        due(was[last], client, day),
        day,
        approver,
      )
    }

    prove has_lost(was[last].trails(day), now[last].trails(day), due(was[last], client, day))
    prove was.flat_map(bill => bill.trails(day))
      == was[..last].flat_map(bill => bill.trails(day)) + was[last].trails(day)
    prove now.flat_map(bill => bill.trails(day))
      == now[..last].flat_map(bill => bill.trails(day)) + now[last].trails(day)
  }
}

proof fn order_is_no_matter(
  before: [Trail],
  after: [Trail],
  unbilled: [Trail],
  was: [Trail],
  now: [Trail],
  cents: Int,
) {
  require is_permutation(before, unbilled + was) and is_permutation(after, unbilled + now)
  require has_lost(was, now, cents)
  claim has_lost(before, after, cents)
}
