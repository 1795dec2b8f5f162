// Gives up on one client's bills that have gone unpaid for over 90 days.
import time { Date }
import ./ages { Band, Waiting, days_between, oldest_first, unbilled_work }
import ./bills { Bill }
import ./books { Books }
import ./events { Event, total_owed }
import ./figures { largest_amount }
import ./shares { Cents }
import ./totals { total }
import ./trails { Trail }
import ./trials { Trial, added_by_you }

// What's owed on each of the client's old bills, in the panel's order. Unbilled work is never
// counted as lost, so none of it is here, however old it is.
pub fn old_balances(books: Books, client: Str, day: Date) -> List<Waiting> {
  old_bills = books.bills.filter(
    bill => bill.matter().client == client and Band.of(days_old(bill, day)) == :over_90
  )
  oldest_first(old_bills.map(bill => balance_of(bill, day)).filter(it => it.cents > 0))
}

fn days_old(bill: Bill, day: Date) -> Int { days_between(bill.terms.issued, day) }

fn balance_of(bill: Bill, day: Date) -> Waiting {
  Waiting {
    matter: bill.matter(),
    bill: bill.terms.number,
    days: days_old(bill, day),
    cents: total_owed(bill.trails(day)),
  }
}

// `unpaid` is what would be written off, and `left` is all that the client would still have
// outstanding. `unbilled` is the part of that which is over 90 days old too.
pub data OldMoney { client: Text, day: Date, unpaid: List<Waiting>, left: Cents, unbilled: Cents }

// `trails` are all of the books' trails on that day, with no filter.
pub fn OldMoney.of(books: Books, trails: [Trail], client: Str, day: Date) -> OldMoney {
  own = trails.filter(trail => trail.entry.matter.client == client)
  unpaid = old_balances(books, client, day)
  left = total(own).outstanding() - unpaid.sum(it => it.cents)
  old_work = unbilled_work(own, day).filter(it => Band.of(it.days) == :over_90)
  OldMoney { client, day, unpaid, left, unbilled: old_work.sum(it => it.cents) }
}

pub fn write_offs(balances: [Waiting], date: Date, approver: Str) -> List<Trial> {
  var found = List<Trial>()
  for balance in balances {
    bill = balance.bill else panic("only a bill can be written off")

    // An hourly bill can come to more than one row of a sheet may, and the download has to open.
    var rest = balance.cents
    while rest > 0 {
      cents = min(rest, largest_amount)
      event = Event { date, action: :write_off(approver), cents, note: added_by_you }
      found.push(Trial { bill, event })
      rest -= cents
    }
  }

  found
}
