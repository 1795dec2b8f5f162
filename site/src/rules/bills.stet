// A bill, with the work that's on it and all that has happened to it since.
import json { Json }
import time { Date }
import ./audit { passes_audit }
import ./entries { Entry, Matter, in_order, is_in_order }
import ./events { Event, Refusal, apply, cash_to_move, fits, follows }
import ./pricing
import ./shares { Cents }
import ./trails { Trail }

part proofs/bills

pub type Basis = hourly | fixed_fee(Cents)

// `agreed_by` is the partner who agreed the rates or the fee.
pub data Terms { number: Text, issued: Date, basis: Basis, agreed_by: Text }

pub Basis is Json
pub Terms is Json

// In the books, bills go by date, and then by number as text, so B10 comes before B9.
pub fn Terms.sort_key(self) -> (Date, Str) { (@issued, @number[..]) }

// The lines are as the terms price them, before anything has been cut or paid.
pub spec fn is_priced(lines: [Trail], terms: Terms) -> Bool {
  match terms.basis {
    :hourly => pricing.is_by_the_hour(lines, terms.agreed_by)
    :fixed_fee(fee) => pricing.is_under_fixed_fee(lines, fee, terms.agreed_by)
  }
}

// The lines were priced by the terms, and then took each of the events in turn, by its rule.
pub spec fn is_settled(lines: [Trail], terms: Terms, events: [Event]) -> Bool {
  last = events.last() else return is_priced(lines, terms)
  any was: List<Trail> {
    is_settled(was, terms, events[..events.size - 1]) and follows(was, lines, last)
  }
}

// `lines` is where its work stands after all of its events, so that the next needn't replay them.
pub type Bill {
  pub readonly terms: Terms,
  pub readonly entries: List<Entry>,
  pub readonly events: List<Event> = [],
  lines: List<Trail>,
}
  claim not @entries.is_empty()
  claim every entry in @entries { entry.date <= @terms.issued }
  // A cut names its entry by id, so no two may share one.
  claim @entries.all_distinct(entry => entry.id)
  // Odd cents fall by the entries' order, so that depends on nothing but the entries themselves.
  claim is_in_order(@entries)
  // Its events are in order of date, and none is earlier than the bill.
  claim every event in @events { event.date >= @terms.issued }
  claim every later in 0..@events.size {
    every earlier in 0..later { @events[earlier].date <= @events[later].date }
  }
  // No more is ever cut, paid or written off than the bill came to.
  claim @events.sum(event => event.cents) <= audit.price(@entries, @terms)
  claim @is_work_of(@lines) and is_settled(@lines, @terms, @events)

// There's a line for each of the bill's entries, in order.
pub spec fn Bill.is_work_of(self, lines: [Trail]) -> Bool {
  lines.size == @entries.size
    and every i, line in lines { line.entry == @entries[i] and line.bill == @terms.number }
}

pub spec fn Bill.events_by(self, day: Date) -> [Event] {
  @events.filter(event => event.date <= day)
}

// Returns none if there's no work, if some of it is dated after the bill, or if an id is repeated.
pub fn Bill.of(terms: Terms, entries: [Entry]) -> Bill? {
  spec is_earlier = every entry in entries { entry.date <= terms.issued }
  claim (result is not none)
    == (not entries.is_empty() and is_earlier and entries.all_distinct(entry => entry.id))
  claim if result is some(bill) {
    bill.terms == terms and is_permutation(bill.entries, entries) and bill.events.is_empty()
  }

  if entries.is_empty() or entries.any(entry => entry.date > terms.issued) { return none }
  var ids = Set<Text>()
  for at, entry in entries {
    invariant every id: Text { ids.has(id) == entries[..at].any(it => it.id == id) }

    if ids.has(entry.id) { return none }
    ids.add(entry.id)
  }

  work = in_order(entries)
  lines = priced(terms, work)
  Bill { terms, entries: work, lines }
}

pub fn Bill.matter(self) -> Matter { @entries[0].matter }

// An event is accepted if it's no earlier than the bill or its other events, and its amount fits.
pub spec fn Bill.accepts(self, event: Event) -> Bool {
  event.date >= @terms.issued
    and (every earlier in @events { earlier.date <= event.date })
    and fits(@lines, event)
}

// The same rule for a write-off, from the bill's records alone.
pub spec fn Bill.has_room_for(self, event: Event) -> Bool {
  event.action is :write_off(_)
    and event.date >= @terms.issued
    and (every earlier in @events { earlier.date <= event.date })
    and @events.sum(it => it.cents) + event.cents <= audit.price(@entries, @terms)
}

// An event goes after all the others, so it can't change what an earlier day showed.
pub fn Bill.record(edit self, event: Event) fails Refusal {
  claim succeeds == (old self).accepts(event)
  claim if (old self).has_room_for(event) { succeeds }
  claim @terms == old @terms and @entries == old @entries
  claim @events == if fails { old @events } else { old @events + [event] }

  // It takes one pass over the entries, however long the bill's history is.
  claim apply.calls.size <= 1

  if event.date < @latest_date() { fail Refusal.out_of_order }
  proof audit.settled_lines_pass(@lines, self, @events)
  apply(edit @lines, event)
  @events.push(event)
}

fn Bill.latest_date(self) -> Date { @events.last()?.date else @terms.issued }

// Where the bill's work stood at the end of `day`.
pub fn Bill.trails(self, day: Date) -> List<Trail> {
  claim result.map(trail => trail.entry) == @entries.filter(entry => entry.date <= day)
  claim every trail in result { (trail.bill is none) == (day < @terms.issued) }
  claim if day >= @terms.issued {
    @is_work_of(result) and is_settled(result, @terms, @events_by(day))
  }

  claim if day >= @terms.issued { passes_audit(result, self, @events_by(day)) }
  claim audit.has_right_cash(result, @events_by(day))

  if day < @terms.issued { unbilled_trails(@entries, day) } else { @settle(day) }
}

pub fn unbilled_trails(entries: [Entry], day: Date) -> List<Trail> {
  claim result.map(trail => trail.entry) == entries.filter(entry => entry.date <= day)
  claim every trail in result { trail.bill is none }

  entries.filter(entry => entry.date <= day).map(entry => Trail.unbilled(entry))
}

// How much cash each of the events moved from one entry to the others.
pub fn Bill.cash_moved(self) -> List<Cents> {
  var lines = priced(@terms, @entries), moved = List<Cents>()
  for event in @events {
    moved.push(cash_to_move(lines, event))
    replay(edit lines, event)
  }

  moved
}

fn Bill.settle(self, day: Date) -> List<Trail> {
  claim @is_work_of(result) and is_settled(result, @terms, @events_by(day))
  claim passes_audit(result, self, @events_by(day))

  if day >= @latest_date() {
    // The kept lines were settled by the rules, so they pass the audit too.
    proof audit.settled_lines_pass(@lines, self, @events)
    return @lines
  }

  var lines = priced(@terms, @entries)
  for at, event in @events {
    invariant @events[..at].filter(it => it.date <= day) == @events[..at]
    invariant is_settled(lines, @terms, @events[..at])

    if event.date > day { break }
    replay(edit lines, event)
  }

  proof audit.settled_lines_pass(lines, self, @events_by(day))
  lines
}

fn priced(terms: Terms, entries: [Entry]) -> List<Trail> {
  match terms.basis {
    :hourly => pricing.by_the_hour(terms.number, entries, terms.agreed_by)
    :fixed_fee(fee) => pricing.under_fixed_fee(terms.number, entries, fee, terms.agreed_by)
  }
}

fn replay(edit lines: List<Trail>, event: Event) {
  proved require every line in lines { line.bill is not none }

  apply(edit lines, event) catch _ { panic("each event was checked when it was recorded") }
}
