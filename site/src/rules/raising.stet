// Moves some of a matter's unbilled work onto a new bill.
import json { Json }
import time { Date }
import ./audit
import ./bills { Bill, Terms, unbilled_trails }
import ./books { Books }
import ./entries { Entry }
import ./events { Event }
import ./figures { largest_amount }
import ./trails { Trail }

part proofs/raising

// A bill that a reader raised, with its entries' ids. It holds its own changes, so that if it's
// ever left out, they can't land on another bill that has its number.
pub data Raised is Json { terms: Terms, entries: List<Text>, events: List<Event> = [] }

pub fn Raised.change_count(self) -> Int { 1 + @events.size }

pub table Obstacle | reason: Str {
  blank_number     | "The bill needs a number."
  used_number      | "Another bill already has that number."
  bad_fee          | "Write a fee such as 1,250.50, of up to a billion dollars."
  no_work          | "Tick at least one entry."
  wrong_work       | "That isn't all unbilled work on one matter, done by the bill's date."
}

pub spec fn named(books: Books, ids: [Text]) -> [Entry] {
  books.unbilled.filter(entry => ids.has(entry.id))
}

// The number is new and the fee is one that a sheet could hold. There's one unbilled entry for each
// id, and they're all on one matter and no later than the bill.
pub spec fn can_raise(books: Books, terms: Terms, ids: [Text]) -> Bool {
  work = named(books, ids)
  terms.number != ""
    and (every bill in books.bills { bill.terms.number != terms.number })
    and (if terms.basis is :fixed_fee(fee) { fee <= 1_000_000_000_00 } else { true })
    and work.size == ids.size
    and work.size > 0
    and work.all_distinct(entry => entry.id)
    and every entry in work {
      entry.matter == work[0].matter and entry.date <= terms.issued
    }
}

spec fn is_bill_for(bill: Bill, books: Books, terms: Terms, ids: [Text]) -> Bool {
  bill.terms == terms and is_permutation(bill.entries, named(books, ids)) and bill.events.is_empty()
}

// The bill that would be raised for the entries with these ids.
pub fn bill_for(books: Books, terms: Terms, ids: [Text]) -> Bill fails Obstacle {
  claim succeeds == can_raise(books, terms, ids)
  claim if succeeds { is_bill_for(result, books, terms, ids) }

  if terms.number.is_empty() { fail Obstacle.blank_number }
  if books.bills.any(bill => bill.terms.number == terms.number) { fail Obstacle.used_number }
  if terms.basis is :fixed_fee(fee) and fee > largest_amount { fail Obstacle.bad_fee }
  if ids.is_empty() { fail Obstacle.no_work }

  wanted = Set.of(ids)
  work = books.unbilled.filter(entry => wanted.has(entry.id))
  if work.size != ids.size or work.any(entry => entry.matter != work[0].matter) {
    fail Obstacle.wrong_work
  }

  Bill.of(terms, work) else fail Obstacle.wrong_work
}

// Just that work has left the unbilled time, for one new bill, and the other bills are as they
// were.
spec fn is_raised(was: Books, now: Books, terms: Terms, ids: [Text]) -> Bool {
  now.unbilled == was.unbilled.filter(entry => not ids.has(entry.id))
    and any at in 0..=was.bills.size {
      at < now.bills.size
        and now.bills == was.bills[..at] + [now.bills[at]] + was.bills[at..]
        and is_bill_for(now.bills[at], was, terms, ids)
    }
}

pub spec fn recorded(books: Books) -> [Entry] {
  books.unbilled + books.bills.flat_map(bill => bill.entries)
}

// These are what `Books.trails` puts in order.
spec fn standing(books: Books, day: Date) -> [Trail] {
  unbilled_trails(books.unbilled, day) + books.bills.flat_map(bill => bill.trails(day))
}

pub fn raise(edit books: Books, terms: Terms, ids: [Text]) fails Obstacle {
  claim succeeds == can_raise(old books, terms, ids)
  claim if fails { books == old books } else { is_raised(old books, books, terms, ids) }

  // No entry is dropped, or billed twice.
  claim is_permutation(recorded(books), recorded(old books))

  // No day's cash changes, and before the bill's date, all of the work stands as it did.
  claim every day: Date {
    books.bills.sum(bill => audit.paid(bill.events_by(day)))
      == (old books).bills.sum(bill => audit.paid(bill.events_by(day)))
  }

  claim every day: Date {
    if day < terms.issued {
      is_permutation(standing(books, day), standing(old books, day))
    }
  }

  bill = bill_for(books, terms, ids)
  billed = Set.of(ids)
  books.unbilled.retain(entry => not billed.has(entry.id))

  // It goes where a sheet would put it, since the books' order decides between leads that tie.
  at = books.bills.count(other => other.terms.sort_key() < terms.sort_key())
  books.bills.insert(at, bill)
  prove every day: Date {
    if day < terms.issued {
      is_permutation(standing(books, day), standing(old books, day))
    }
  } by {
    earlier_day_stands(old books, books, at, ids, day)
  }
}
