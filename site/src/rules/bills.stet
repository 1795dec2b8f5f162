// A bill, with the work that's on it and all that has happened to it since.
import time { Date }
import ./entries { Entry, Matter }
import ./events { Event, Refusal, apply, is_same_work }
import ./pricing
import ./shares { Cents }
import ./trails { Trail }

pub type Basis = hourly | fixed_fee(Cents)

// `agreed_by` is the partner who agreed the rates or the fee.
pub data Terms { number: Text, issued: Date, basis: Basis, agreed_by: Text }

pub type Bill {
  pub readonly terms: Terms,
  pub readonly entries: List<Entry>,
  pub readonly events: List<Event> = [],
}
  claim not @entries.is_empty()
  claim every entry in @entries { entry.date <= @terms.issued }

// Returns none if there's no work, or if some of it is dated after the bill.
pub fn Bill.of(terms: Terms, entries: [Entry]) -> Bill? {
  if entries.is_empty() or entries.any(entry => entry.date > terms.issued) { return none }
  Bill { terms, entries }
}

pub fn Bill.matter(self) -> Matter { @entries[0].matter }

// An event goes after all the others, so it can't change what an earlier day showed.
pub fn Bill.record(edit self, event: Event) fails Refusal {
  claim @terms == old @terms and @entries == old @entries
  claim @events == if fails { old @events } else { old @events + [event] }

  latest = @events.last()?.date else @terms.issued
  if event.date < latest { fail Refusal.out_of_order }
  var lines = @settle(event.date)
  apply(edit lines, event)
  @events.push(event)
}

// Where the bill's work stood at the end of `day`.
pub fn Bill.trails(self, day: Date) -> List<Trail> {
  claim result.map(trail => trail.entry) == @entries.filter(entry => entry.date <= day)
  claim every trail in result { (trail.bill is none) == (day < @terms.issued) }

  if day < @terms.issued { unbilled_trails(@entries, day) } else { @settle(day) }
}

pub fn unbilled_trails(entries: [Entry], day: Date) -> List<Trail> {
  claim result.map(trail => trail.entry) == entries.filter(entry => entry.date <= day)
  claim every trail in result { trail.bill is none }

  entries.filter(entry => entry.date <= day).map(entry => Trail.unbilled(entry))
}

fn Bill.settle(self, day: Date) -> List<Trail> {
  claim result.size == @entries.size
  claim every i, line in result { line.entry == @entries[i] and line.bill == @terms.number }

  var lines = match @terms.basis {
    :hourly => pricing.by_the_hour(@terms.number, @entries, @terms.agreed_by)
    :fixed_fee(fee) => pricing.under_fixed_fee(@terms.number, @entries, fee, @terms.agreed_by)
  }

  for event in @events {
    if event.date > day { break }
    apply(edit lines, event) catch _ { panic("each event was checked when it was recorded") }
  }

  lines
}
