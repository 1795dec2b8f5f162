// What a cut, a payment or a write-off would do to a bill, while its amount is being typed.
import time { Date }
import ./audit
import ./bills { Bill }
import ./changes { added_by_you }
import ./events { Action, Event, cash_to_move }
import ./figures { read_hundredths }
import ./shares { Cents }
import ./trails { Trail }

part proofs/previews

// `shares` has what each of the bill's entries would take of the event, and `moved` is the cash
// that would go from one of them to the others.
pub type Preview =
  | blank
  | refused(reason: Text)
  | ready(event: Event, shares: List<Int>, moved: Cents)

pub fn preview(bill: Bill, date: Date, action: Action, amount: Str) -> Preview {
  // What's offered is the change that was asked for, and the bill will take it.
  claim if result is :ready(event, shares, _) {
    event.date == date
      and event.action == action
      and read_hundredths(amount) == event.cents
      and bill.accepts(event)
      and shares.size == bill.entries.size
      and shares.sum() == event.cents
  }

  // An entry cut is shown whole on its entry, and the cash that it moves isn't shown as a cut.
  claim if result is :ready(event, shares, _) and action is :aimed_cut(id, _) {
    every i, entry in bill.entries {
      shares[i] == if entry.id == id { event.cents } else { 0 }
    }
  }

  // An amount that the bill would take is never turned down.
  claim if not amount.is_blank() and read_hundredths(amount) is some(typed) and typed > 0 {
    (result is :ready(_, _, _)) == bill.accepts(Event { date, action, cents: typed })
  }

  if amount.is_blank() { return :blank }
  cents = read_hundredths(amount) else return :refused("Write an amount such as 1,250.50.")
  if cents == 0 { return :refused("The amount has to be more than zero.") }

  event = Event { date, action, cents, note: added_by_you }
  var changed = copy bill
  changed.record(event) catch refusal { return :refused("That won't fit: {refusal.reason()}.") }
  (was, now) = (bill.trails(date), changed.trails(date))
  shares = List.filled_by(was.size, i => share_of(action, was[i], now[i]))
  proof shares_add_up(bill, was, now, bill.events_by(date), event, shares)
  :ready(event, shares, cash_to_move(was, event))
}

// The cash that an entry cut moves also lowers what's owed, so that can't measure the cut.
fn share_of(action: Action, was: Trail, now: Trail) -> Int {
  match action {
    :aimed_cut(_, _) => now.flow.lost.aimed_cut - was.flow.lost.aimed_cut
    else => was.flow.owed - now.flow.owed
  }
}
