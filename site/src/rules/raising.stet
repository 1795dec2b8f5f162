// Moves some of a matter's unbilled work onto a new bill.
import json { Json }
import ./bills { Bill, Terms }
import ./books { Books }
import ./events { Event }
import ./figures { largest_amount }

// A bill that a reader raised, with its entries' ids. It holds its own changes, so that if it's
// ever left out, they can't land on another bill that has its number.
pub data Raised is Json { terms: Terms, entries: List<Text>, events: List<Event> = [] }

pub fn Raised.change_count(self) -> Int { 1 + @events.size }

pub table Obstacle | reason: Str {
  blank_number     | "The bill needs a number."
  used_number      | "Another bill already has that number."
  bad_fee          | "Write a fee such as 1,250.50, of up to a billion dollars."
  no_work          | "Tick at least one entry."
  wrong_work       | "That isn't all unbilled work on one matter, done by the bill's date."
}

// The bill that would be raised for the entries with these ids.
pub fn bill_for(books: Books, terms: Terms, ids: [Text]) -> Bill fails Obstacle {
  if terms.number.is_empty() { fail Obstacle.blank_number }
  if books.bills.any(bill => bill.terms.number == terms.number) { fail Obstacle.used_number }
  if terms.basis is :fixed_fee(fee) and fee > largest_amount { fail Obstacle.bad_fee }
  if ids.is_empty() { fail Obstacle.no_work }

  wanted = Set.of(ids)
  work = books.unbilled.filter(entry => wanted.has(entry.id))
  if work.size != ids.size or work.any(entry => entry.matter != work[0].matter) {
    fail Obstacle.wrong_work
  }

  Bill.of(terms, work) else fail Obstacle.wrong_work
}

pub fn raise(edit books: Books, terms: Terms, ids: [Text]) fails Obstacle {
  bill = bill_for(books, terms, ids)
  billed = Set.of(ids)
  books.unbilled.retain(entry => not billed.has(entry.id))

  // It goes where a sheet would put it, since the books' order decides between leads that tie.
  at = books.bills.count(
    other => (other.terms.issued, other.terms.number[..]) < (terms.issued, terms.number[..])
  )
  books.bills.insert(at, bill)
}

// `places` says where each bill that was raised is in the saved list, by its number. The others are
// `left_out`, and `misfits` counts the changes that no longer fit a bill which still does.
pub data Outcome { places: Map<Text, Int> = Map(), left_out: List<Raised> = [], misfits: Int = 0 }

pub fn raise_all(edit books: Books, saved: [Raised]) -> Outcome {
  var outcome = Outcome {}
  for at, raised in saved {
    raise(edit books, raised.terms, raised.entries) catch _ {
      outcome.left_out.push(raised)
      continue
    }

    outcome.places[raised.terms.number] = at
    for event in raised.events {
      books.record(raised.terms.number, event) catch _ { outcome.misfits += 1 }
    }
  }

  outcome
}
