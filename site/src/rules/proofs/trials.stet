part of trials

spec fn will_take(books: Books, trial: Trial) -> Bool {
  books.bills.find_where(bill => bill.terms.number == trial.bill) is some(at)
    and books.bills[at].has_room_for(trial.event)
}

proof fn next_one_fits(was: Books, now: Books, trials: [Trial], done: Int, day: Date) {
  require 0 <= done < trials.size
  require are_owed(was, trials, day) and has_taken(was, now, trials[..done])
  claim will_take(now, trials[done])

  spec trial = trials[done]
  prove any bill in now.bills { bill.terms.number == trial.bill }
  if now.bills.find_where(bill => bill.terms.number == trial.bill) is some(at) {
    spec bill = now.bills[at]
    prove every event in bill.events { event.date <= day }
    prove cents_on(trials[..done], trial.bill) + trial.event.cents <= cents_on(trials, trial.bill)
  }
}
