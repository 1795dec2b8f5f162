// The cuts and payments that a reader tries out on top of the books.
import json { Json }
import time { Date }
import ./audit
import ./books { Books }
import ./events { Event }

part proofs/trials

pub const added_by_you = "Added by you"

pub data Trial is Json { bill: Text, event: Event }

pub data Amended { books: Books, misfits: Int = 0 }

spec fn is_added_to(was: Books, now: Books) -> Bool {
  now.unbilled == was.unbilled and now.bills.size == was.bills.size and every i, bill in was.bills {
    now.bills[i].terms == bill.terms
      and now.bills[i].entries == bill.entries
      and now.bills[i].events.size >= bill.events.size
      and now.bills[i].events[..bill.events.size] == bill.events
  }
}

spec fn event_count(books: Books) -> Int { books.bills.sum(bill => bill.events.size) }

pub spec fn tried_on(trials: [Trial], number: Str) -> [Event] {
  trials.filter(trial => trial.bill == number).map(trial => trial.event)
}

pub spec fn cents_on(trials: [Trial], number: Str) -> Int {
  trials.sum(trial => if trial.bill == number { trial.event.cents } else { 0 })
}

// No two bills share a number, and nothing has happened to any of them since that day.
pub spec fn can_be_added_to(books: Books, day: Date) -> Bool {
  books.bills.all_distinct(bill => bill.terms.number) and every bill in books.bills {
    every event in bill.events { event.date <= day }
  }
}

// They're that day's write-offs, on bills that had been issued, and within what's owed on each.
pub spec fn are_owed(books: Books, trials: [Trial], day: Date) -> Bool {
  can_be_added_to(books, day)
    and (every trial in trials {
      trial.event.date == day
        and trial.event.action is :write_off(_)
        and any bill in books.bills { bill.terms.number == trial.bill and bill.terms.issued <= day }
    })
    and every bill in books.bills {
      bill.events.sum(event => event.cents) + cents_on(trials, bill.terms.number)
        <= audit.price(bill.entries, bill.terms)
    }
}

pub spec fn has_taken(was: Books, now: Books, trials: [Trial]) -> Bool {
  now.unbilled == was.unbilled and now.bills.size == was.bills.size and every i, bill in was.bills {
    now.bills[i].terms == bill.terms
      and now.bills[i].entries == bill.entries
      and now.bills[i].events == bill.events + tried_on(trials, bill.terms.number)
      and (now.bills[i].events.size > bill.events.size or now.bills[i] == bill)
  }
}

// A saved trial may no longer fit, as when two tabs paid the same balance at the same moment.
pub fn amend(books: Books, trials: [Trial]) -> Amended {
  // Trials only add events. The work, the terms and what had already happened stay as they were.
  claim is_added_to(books, result.books)

  // Each trial is either on its bill, once, or is counted as a misfit.
  claim event_count(result.books) + result.misfits == event_count(books) + trials.size

  // Nothing goes on a bill but what was tried on that bill.
  claim every i, bill in result.books.bills {
    every at in books.bills[i].events.size..bill.events.size {
      trials.has(Trial { bill: bill.terms.number, event: bill.events[at] })
    }
  }

  // Write-offs of money that's owed are never left out.
  claim every day: Date {
    if are_owed(books, trials, day) {
      result.misfits == 0 and has_taken(books, result.books, trials)
    }
  }

  var amended = Amended { books }
  for at, trial in trials {
    invariant every day: Date {
      if are_owed(books, trials, day) {
        amended.misfits == 0 and has_taken(books, amended.books, trials[..at])
      }
    }

    spec before = amended.books
    prove every day: Date {
      if are_owed(books, trials, day) { will_take(before, trial) }
    } by {
      if are_owed(books, trials, day) { next_one_fits(books, before, trials, at, day) }
    }

    amended.books.record(trial.bill, trial.event) catch _ { amended.misfits += 1 }
  }

  amended
}
