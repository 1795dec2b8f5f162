// The cuts and payments that a reader tries out on top of the books.
import json { Json }
import time { Date }
import ./bills { Bill }
import ./books { Books }
import ./events { Action, Event, cash_to_move }
import ./figures { read_hundredths }
import ./shares { Cents }
import ./trails { Trail }

part proofs/trials

pub const added_by_you = "Added by you"

pub data Trial is Json { bill: Text, event: Event }

pub data Amended { books: Books, misfits: Int = 0 }

spec fn is_added_to(was: Books, now: Books) -> Bool {
  now.unbilled == was.unbilled and now.bills.size == was.bills.size and every i, bill in was.bills {
    now.bills[i].terms == bill.terms
      and now.bills[i].entries == bill.entries
      and now.bills[i].events.size >= bill.events.size
      and now.bills[i].events[..bill.events.size] == bill.events
  }
}

spec fn event_count(books: Books) -> Int { books.bills.sum(bill => bill.events.size) }

// A saved trial may no longer fit, as when two tabs paid the same balance at the same moment.
pub fn amend(books: Books, trials: [Trial]) -> Amended {
  // Trials only add events. The work, the terms and what had already happened stay as they were.
  claim is_added_to(books, result.books)

  // Each trial is either on its bill, once, or is counted as a misfit.
  claim event_count(result.books) + result.misfits == event_count(books) + trials.size

  // Nothing goes on a bill but what was tried on that bill.
  claim every i, bill in result.books.bills {
    every at in books.bills[i].events.size..bill.events.size {
      trials.has(Trial { bill: bill.terms.number, event: bill.events[at] })
    }
  }

  var amended = Amended { books }
  for trial in trials {
    amended.books.record(trial.bill, trial.event) catch _ { amended.misfits += 1 }
  }

  amended
}

// `shares` has what each of the bill's entries would take of the event, and `moved` is the cash
// that would go from one of them to the others.
pub type Preview =
  | blank
  | refused(reason: Text)
  | ready(event: Event, shares: List<Int>, moved: Cents)

pub fn preview(bill: Bill, date: Date, action: Action, amount: Str) -> Preview {
  // What's offered is the change that was asked for, and the bill will take it.
  claim if result is :ready(event, shares, _) {
    event.date == date
      and event.action == action
      and read_hundredths(amount) == event.cents
      and bill.accepts(event)
      and shares.size == bill.entries.size
      and shares.sum() == event.cents
  }

  // An entry cut is shown whole on its entry, and the cash that it moves isn't shown as a cut.
  claim if result is :ready(event, shares, _) and action is :aimed_cut(id, _) {
    every i, entry in bill.entries {
      shares[i] == if entry.id == id { event.cents } else { 0 }
    }
  }

  // An amount that the bill would take is never turned down.
  claim if not amount.is_blank() and read_hundredths(amount) is some(typed) and typed > 0 {
    (result is :ready(_, _, _)) == bill.accepts(Event { date, action, cents: typed })
  }

  if amount.is_blank() { return :blank }
  cents = read_hundredths(amount) else return :refused("Write an amount such as 1,250.50.")
  if cents == 0 { return :refused("The amount has to be more than zero.") }

  event = Event { date, action, cents, note: added_by_you }
  var changed = copy bill
  changed.record(event) catch refusal { return :refused("That won't fit: {refusal.reason()}.") }
  (was, now) = (bill.trails(date), changed.trails(date))
  shares = List.filled_by(was.size, i => share_of(action, was[i], now[i]))
  proof shares_add_up(bill, was, now, bill.events_by(date), event, shares)
  :ready(event, shares, cash_to_move(was, event))
}

// The cash that an entry cut moves also lowers what's owed, so that can't measure the cut.
fn share_of(action: Action, was: Trail, now: Trail) -> Int {
  match action {
    :aimed_cut(_, _) => now.flow.lost.aimed_cut - was.flow.lost.aimed_cut
    else => was.flow.owed - now.flow.owed
  }
}

// Everyone who leads a matter, records time as a partner, or has approved anything.
pub fn partners(books: Books) -> List<Text> {
  var names = Set<Text>()
  for entry in books.entries() {
    names.add(entry.matter.partner)
    if entry.seniority == :partner { names.add(entry.person) }
  }

  for bill in books.bills {
    names.add(bill.terms.agreed_by)
    for event in bill.events {
      if event.action is :aimed_cut(_, name) | :general_cut(name) | :write_off(name) {
        names.add(name)
      }
    }
  }

  names.keys().sorted()
}
