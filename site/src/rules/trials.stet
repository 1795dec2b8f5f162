// The cuts and payments that a reader tries out on top of the books.
import json { Json }
import time { Date }
import ./bills { Bill }
import ./books { Books }
import ./events { Action, Event }
import ./figures { read_hundredths }

pub data Trial is Json { bill: Text, event: Event }

pub data Amended { books: Books, misfits: Int = 0 }

// A saved trial may no longer fit, as when two tabs paid the same balance at the same moment.
pub fn amend(books: Books, trials: [Trial]) -> Amended {
  var amended = Amended { books }
  for trial in trials {
    amended.books.record(trial.bill, trial.event) catch _ { amended.misfits += 1 }
  }

  amended
}

// `shares` has what each of the bill's entries would take of the event.
pub type Preview = blank | refused(reason: Text) | ready(event: Event, shares: List<Int>)

pub fn preview(bill: Bill, date: Date, action: Action, amount: Str) -> Preview {
  if amount.is_blank() { return :blank }
  cents = read_hundredths(amount) else return :refused("Write an amount such as 1,250.50.")
  if cents == 0 { return :refused("The amount has to be more than zero.") }

  event = Event { date, action, cents, note: "Added by you" }
  var changed = copy bill
  changed.record(event) catch refusal { return :refused("That won't fit: {refusal.reason()}.") }
  (was, now) = (bill.trails(date), changed.trails(date))
  :ready(event, List.filled_by(was.size, i => was[i].flow.owed - now[i].flow.owed))
}

pub fn partners(books: Books) -> List<Text> {
  var names = Set<Text>()
  for entry in books.entries() {
    names.add(entry.matter.partner)
    if entry.seniority == :partner { names.add(entry.person) }
  }

  names.keys().sorted()
}
