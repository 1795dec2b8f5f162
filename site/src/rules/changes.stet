// The changes that a reader has added, and how they're put back on top of the books.
import json { Json }
import ./bills { Bill }
import ./books { Books }
import ./events { Event }
import ./raising { Raised, raise, recorded }

pub const added_by_you = "Added by you"

// A cut, a payment or a write-off. The other kind of change is a bill that's been `Raised`.
pub data Change is Json { bill: Text, event: Event }

// Which of the books' bills the reader raised, by number, and where each is in the saved list. The
// number alone can't say, since a saved bill that was left out may have another bill's.
pub type Places = Map<Text, Int>

// The books with the reader's changes. The saved bills that no longer fit are `left_out`, with all
// that was on them, and `misfits` counts the other changes that no longer do.
pub data Amended {
  books: Books,
  places: Places = Map(),
  left_out: List<Raised> = [],
  misfits: Int = 0,
}

spec fn is_added_to(was: Books, now: Books) -> Bool {
  now.unbilled == was.unbilled and now.bills.size == was.bills.size and every i, bill in was.bills {
    now.bills[i].terms == bill.terms
      and now.bills[i].entries == bill.entries
      and now.bills[i].events.size >= bill.events.size
      and now.bills[i].events[..bill.events.size] == bill.events
  }
}

spec fn event_count(books: Books) -> Int { books.bills.sum(bill => bill.events.size) }

pub spec fn still_fits(books: Books, change: Change) -> Bool {
  books.bills.find_where(bill => bill.terms.number == change.bill) is some(at)
    and books.bills[at].accepts(change.event)
}

// The change has gone on the end of its bill, and nothing else has altered.
pub spec fn is_recorded(was: Books, now: Books, change: Change) -> Bool {
  target = was.bills.find_where(bill => bill.terms.number == change.bill)
  now.unbilled == was.unbilled and now.bills.size == was.bills.size and every i, bill in was.bills {
    now.bills[i].terms == bill.terms
      and now.bills[i].entries == bill.entries
      and if target == i {
        now.bills[i].events == bill.events + [change.event]
      } else {
        now.bills[i] == bill
      }
  }
}

// Each change in turn was recorded if it fitted by then, and was otherwise counted as a misfit.
pub spec fn is_put_back(was: Books, changes: [Change], now: Books, misfits: Int) -> Bool {
  last = changes.last() else return now == was and misfits == 0
  earlier = changes[..changes.size - 1]
  (not still_fits(now, last) and is_put_back(was, earlier, now, misfits - 1)) or any before: Books {
    is_put_back(was, earlier, before, misfits)
      and still_fits(before, last)
      and is_recorded(before, now, last)
  }
}

// A change fitted when it was saved, but may no longer. An earlier version of the page may have
// shared out a cent differently, or the browser's copy may have been edited by hand.
pub fn amend(books: Books, changes: [Change]) -> Amended {
  // Changes only add events. The work, the terms and what had already happened stay as they were.
  claim is_added_to(books, result.books)

  // Each change is either on its bill, once, or is counted as a misfit.
  claim event_count(result.books) + result.misfits == event_count(books) + changes.size

  // Nothing goes on a bill but what was saved for that bill.
  claim every i, bill in result.books.bills {
    every at in books.bills[i].events.size..bill.events.size {
      changes.has(Change { bill: bill.terms.number, event: bill.events[at] })
    }
  }

  // None that still fits is left out.
  claim is_put_back(books, changes, result.books, result.misfits)

  var amended = Amended { books }
  for change in changes {
    amended.books.record(change.bill, change.event) catch _ { amended.misfits += 1 }
  }

  amended
}

spec fn is_made_from(bill: Bill, raised: Raised) -> Bool {
  raised.terms == bill.terms and every event in bill.events { raised.events.has(event) }
}

spec fn is_saved(bill: Bill, saved: [Raised]) -> Bool {
  any raised in saved { is_made_from(bill, raised) }
}

pub fn Amended.raise_all(edit self, saved: [Raised]) {
  spec was = old @books

  // Whatever was saved, no entry is dropped or billed twice, and the books' own bills are
  // untouched.
  claim is_permutation(recorded(@books), recorded(was))
  claim every bill in was.bills { @books.bills.has(bill) }

  // A new bill has no changes but those that were saved with it.
  claim every bill in @books.bills { was.bills.has(bill) or is_saved(bill, saved) }

  // Each saved bill is either in the books or is reported.
  claim @books.bills.size + @left_out.size == was.bills.size + old @left_out.size + saved.size

  for at, raised in saved {
    invariant every bill in was.bills { @books.bills.has(bill) }
    invariant every bill in @books.bills { was.bills.has(bill) or is_saved(bill, saved) }

    raise(edit @books, raised.terms, raised.entries) catch _ {
      @left_out.push(raised)
      continue
    }

    @places[raised.terms.number] = at
    for event in raised.events {
      invariant every bill in was.bills {
        @books.bills.has(bill) and bill.terms.number != raised.terms.number
      }

      invariant every bill in @books.bills {
        if bill.terms.number == raised.terms.number {
          is_made_from(bill, raised)
        } else {
          was.bills.has(bill) or is_saved(bill, saved)
        }
      }

      @books.record(raised.terms.number, event) catch _ { @misfits += 1 }
    }
  }
}
