part of changes

spec fn will_take(books: Books, change: Change) -> Bool {
  books.bills.find_where(bill => bill.terms.number == change.bill) is some(at)
    and books.bills[at].has_room_for(change.event)
}

proof fn next_one_fits(was: Books, now: Books, changes: [Change], done: Int, day: Date) {
  require 0 <= done < changes.size
  require are_owed(was, changes, day) and has_taken(was, now, changes[..done])
  claim will_take(now, changes[done])

  spec change = changes[done]
  prove any bill in now.bills { bill.terms.number == change.bill }
  if now.bills.find_where(bill => bill.terms.number == change.bill) is some(at) {
    spec bill = now.bills[at]
    prove every event in bill.events { event.date <= day }
    prove cents_on(changes[..done], change.bill) + change.event.cents
      <= cents_on(changes, change.bill)
  }
}
