// Moves some of a matter's unbilled work onto a new bill.
import ./bills { Bill, Terms }
import ./books { Books }
import ./figures { largest_amount }

pub table Obstacle | reason: Str {
  blank_number     | "The bill needs a number."
  used_number      | "Another bill already has that number."
  bad_fee          | "Write a fee such as 1,250.50, of up to a billion dollars."
  no_work          | "Tick at least one entry."
  wrong_work       | "That isn't all unbilled work on one matter, done by the bill's date."
}

// The bill that would be raised for the entries with these ids.
pub fn bill_for(books: Books, terms: Terms, ids: [Text]) -> Bill fails Obstacle {
  if terms.number.is_empty() { fail Obstacle.blank_number }
  if books.bills.any(bill => bill.terms.number == terms.number) { fail Obstacle.used_number }
  if terms.basis is :fixed_fee(fee) and fee > largest_amount { fail Obstacle.bad_fee }
  if ids.is_empty() { fail Obstacle.no_work }

  wanted = Set.of(ids)
  work = books.unbilled.filter(entry => wanted.has(entry.id))
  if work.size != ids.size or work.any(entry => entry.matter != work[0].matter) {
    fail Obstacle.wrong_work
  }

  Bill.of(terms, work) else fail Obstacle.wrong_work
}

pub fn raise(edit books: Books, terms: Terms, ids: [Text]) fails Obstacle {
  bill = bill_for(books, terms, ids)
  billed = Set.of(ids)
  books.unbilled.retain(entry => not billed.has(entry.id))

  // It goes where a sheet would put it, since the books' order decides between leads that tie.
  at = books.bills.count(
    other => (other.terms.issued, other.terms.number[..]) < (terms.issued, terms.number[..])
  )
  books.bills.insert(at, bill)
}
