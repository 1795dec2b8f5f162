// A bill that's being drawn up for one matter. Nothing here changes the books.
import time { Date }
import unicode
import ./bills { Basis, Bill, Terms }
import ./books { Books }
import ./entries { Entry, Matter }
import ./figures { read_hundredths }
import ./raising { Obstacle, Raised, bill_for }
import ./trails { Trail }

pub table Pricing | label: Str {
  hourly          | "Hourly"
  fixed_fee       | "Fixed fee"
}

// `work` is the matter's unbilled work, as the reader saw it. `number` and `fee` are as typed.
pub data Draft {
  matter: Matter,
  work: List<Entry>,
  held_back: Set<Text> = Set(),
  number: Text,
  pricing: Pricing = :hourly,
  fee: Text = "",
  agreed_by: Text,
}

pub fn Draft.of(books: Books, matter: Matter) -> Draft {
  Draft {
    matter,
    work: unbilled_on(books, matter),
    number: unused_number(books),
    agreed_by: matter.partner,
  }
}

fn unbilled_on(books: Books, matter: Matter) -> List<Entry> {
  books.unbilled.filter(entry => entry.matter == matter)
}

// It counts on from the latest number that ends in a digit, so B-099 leads to B-100.
fn unused_number(books: Books) -> Text {
  numbers = books.bills.map(bill => bill.terms.number)
  latest = numbers.last_where(number => counter_size(number) > 0) else "B0"
  width = counter_size(latest)
  (prefix, used) = (latest[..latest.size - width], Set.of(numbers))
  var count = latest[prefix.size..].to_int() else panic("those are digits")
  loop {
    count += 1
    number = "{prefix}{count.zero_pad(width)}"
    if not used.has(number) { return number }
  }
}

// Any digits before the last nine are left as they are, so that counting can't overflow.
fn counter_size(number: Str) -> Int {
  var size = 0
  while size < min(number.size, 9) and number[number.size - 1 - size].is_digit() { size += 1 }

  size
}

pub fn Draft.tick(edit self, id: Str, is_ticked: Bool) {
  if is_ticked { _ = @held_back.swap_remove(id) } else { @held_back.add(id) }
}

pub fn Draft.tick_all(edit self, is_ticked: Bool) {
  @held_back = if is_ticked { Set() } else { Set.of(@work.map(entry => entry.id)) }
}

pub fn Draft.ticked(self) -> List<Entry> { @work.filter(entry => not @held_back.has(entry.id)) }

// Returns none if the fee can't be read.
fn Draft.terms(self, issued: Date) -> Terms? {
  basis: Basis = match @pricing {
    :hourly => :hourly
    :fixed_fee => :fixed_fee(try read_hundredths(unicode.trim(@fee)))
  }

  // A sheet's cell is trimmed in the same way, so the download has the same number.
  Terms { number: unicode.trim(@number), issued, basis, agreed_by: @agreed_by }
}

// The ticked entries as the bill would price them, whatever its number. It's empty if the fee is
// bad.
pub fn Draft.priced(self, issued: Date) -> List<Trail> {
  terms = @terms(issued) else return []
  bill = Bill.of(terms, @ticked()) else return []
  bill.trails(issued)
}

// Takes in what another tab has billed or freed, and keeps the reader's answers.
pub fn Draft.update(edit self, books: Books) { @work = unbilled_on(books, @matter) }

// A draft is outdated if the matter's unbilled work isn't what the reader saw.
pub type Verdict = outdated(has_work_left: Bool) | refused(Obstacle) | ready(Raised)

pub fn Draft.verdict(self, books: Books, issued: Date) -> Verdict {
  // What's offered is just the ticked work, on the terms that were chosen, and the books will take
  // it.
  claim if result is :ready(bill) {
    @work == books.unbilled.filter(entry => entry.matter == @matter)
      and bill.entries == @work.filter(entry => not @held_back.has(entry.id)).map(entry => entry.id)
      and bill.terms.issued == issued
      and bill.terms.agreed_by == @agreed_by
      and (bill.terms.basis == :hourly) == (@pricing == :hourly)
      and bill.events.is_empty()
      and raising.can_raise(books, bill.terms, bill.entries)
  }

  waiting = unbilled_on(books, @matter)
  if waiting != @work { return :outdated(not waiting.is_empty()) }
  terms = @terms(issued) else return :refused(:bad_fee)
  entries = @ticked().map(entry => entry.id)
  _ = bill_for(books, terms, entries) catch obstacle { return :refused(obstacle) }
  :ready(Raised { terms, entries })
}
